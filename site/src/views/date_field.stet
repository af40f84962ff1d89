// A date that takes effect as it's typed. The field has a var of its own, since a date passes
// through values such as the year 0002 on the way, and those mustn't be saved or wiped. It passes
// through good dates too, so one that's refused brings back the date from before the typing began.
import time { Date }
import ../words

pub view DateField(label: Str, date: Date, earliest: Date, latest: Date, on.pick: Date) {
  var typed: Date? = date
  var before_typing = date
  live accepted = if @typed is some(entry) and earliest <= entry <= latest { @typed } else { none }
  live picked = @accepted else @before_typing

  fn settle() { (@typed, @before_typing) = (date, date) }

  task follow_date {
    restart on date

    if date != @picked { settle() }
  }

  <div class="date-field">
    <label>
      {label}
      <input
        type="date"
        min="{earliest}"
        max="{latest}"
        value={edit @typed}
        on.input={on.pick(@picked)}
        on.blur={settle()}
      />
    </label>
    if @accepted is none {
      <small class="danger" role="alert">
        "Choose a date from {words.date(earliest)} to {words.date(latest)}."
      </small>
    } else {
      <small class="muted">{words.long_date(date)}</small>
    }
  </div>
}

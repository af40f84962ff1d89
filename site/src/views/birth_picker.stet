// Chooses a date of birth to try.
import time { Date }
import ../rules/calendar { add_days, days_between }
import ../state
import ../words
import ./date_field { DateField }

const usual_shifts = [-56, -21, -7, 0, 7]

pub view BirthPicker(born: Date, on.pick: Date) {
  live due = state.current.due
  live limits = state.current.birth_limits()
  live shift = days_between(@due, born)

  <div class="picker">
    <DateField
      key="tried"
      label="Birth date to try"
      date={born}
      earliest={@limits.0}
      latest={@limits.1}
      on.pick={on.pick(value)}
    />
    <div class="scale">
      <div class="presets">
        for usual in usual_shifts {
          <button
            class="small"
            aria-pressed={@shift == usual}
            on.click={on.pick(add_days(@due, usual))}
          >
            {words.birth_shift(usual)}
          </button>
        }
      </div>
      <input
        type="range"
        aria-label="Days from the due date"
        aria-valuetext={words.birth_shift(@shift)}
        min="{days_between(@due, @limits.0)}"
        max="{days_between(@due, @limits.1)}"
        value={@shift}
        on.input={on.pick(add_days(@due, value))}
      />
    </div>
  </div>
}

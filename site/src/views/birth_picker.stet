// Chooses a date of birth to try.
import time { Date }
import ../rules/calendar { add_days, days_between }
import ../rules/changes { Outlook, Verdict, outlook }
import ../state
import ../words
import ./date_field { DateField }

const usual_shifts = [-56, -21, -7, 0, 7]

pub view BirthPicker(born: Date, on.pick: Date) {
  live due = state.current.due
  live limits = state.current.birth_limits()
  live shift = days_between(@due, born)
  live runs = outlook(state.current)

  <div class="picker">
    <DateField
      key="tried"
      label="Birth date to try"
      date={born}
      earliest={@limits.0}
      latest={@limits.1}
      on.pick={on.pick(value)}
    />
    <div class="scale">
      <div class="presets">
        for usual in usual_shifts {
          <button
            class="small"
            aria-pressed={@shift == usual}
            on.click={on.pick(add_days(@due, usual))}
          >
            {words.birth_shift(usual)}
          </button>
        }
      </div>
      <div class="slider">
        <Strip runs={@runs}/>
        <input
          type="range"
          aria-label="Days from the due date"
          aria-valuetext={words.birth_shift(@shift)}
          min="{days_between(@due, @limits.0)}"
          max="{days_between(@due, @limits.1)}"
          value={@shift}
          on.input={on.pick(add_days(@due, value))}
        />
      </div>
      <StripLegend runs={@runs}/>
    </div>
  </div>
}

// The slider's track, which is colored by how the plan fares with each date.
view Strip(runs: [Outlook]) {
  <div class="strip" aria-hidden="true">
    for run in runs key run.first {
      <i class={run.verdict.name} style.flex-grow="{days_between(run.first, run.last) + 1}"></i>
    }
  </div>
}

view StripLegend(runs: [Outlook]) {
  <ul class="outlook" aria-label="How the plan fares with each date of birth">
    for run in runs key run.first {
      <li>
        <i class={run.verdict.name}></i>
        "{words.date_range(run.first, run.last)}: {meaning(run.verdict)}"
      </li>
    }
  </ul>
}

table meaning(verdict: Verdict) -> Str {
  :holds        => "no new warnings"
  :needs_a_look => "something new to look at"
  :needs_fixing => "something to fix"
}

// The step where the parents try another date of birth. Trying one doesn't change their plan.
import time { Date }
import ../chart { Axis }
import ../rules/calendar { add_days, days_between }
import ../rules/outcome { work_out }
import ../state
import ../words
import ./allowances { Allowances }
import ./birth_picker { BirthPicker }
import ./consequences { PeriodChanges, Rechecks }
import ./steps { NextStep }
import ./timeline { Legend, Timeline }

// These are days from the due date. The axis has room for any birth in the usual range, so that it
// stays still while the date is dragged, and fixed periods are seen to stay put.
const first_trial = -14
const usual_range = [-56, 21]

var chosen_shift: Int? = none

live tried_date = tried_date_for(@chosen_shift)

fn tried_date_for(shift: Int?) -> Date {
  if shift is none and state.current.born is some(born) { return born }
  (earliest, latest) = state.current.birth_limits()
  min(max(add_days(state.current.due, shift else first_trial), earliest), latest)
}

pub view BirthStep() {
  live due = state.current.due
  live tried = work_out(state.current, @tried_date)
  live extremes = usual_range.map(shift => work_out(state.current, add_days(@due, shift)))
  live axis = Axis.around(@extremes + [state.planned, @tried])

  <section class="panel">
    <header>
      <h2>"What if the baby comes {words.birth_shift(days_between(@due, @tried_date))}?"</h2>
      <Legend has_outlines={true}/>
    </header>
    <BirthPicker born={@tried_date} on.pick={@chosen_shift = days_between(@due, value)}/>
    <Timeline worked={@tried} axis={@axis} outlines={state.planned.placed}/>
    <Allowances worked={@tried}/>
  </section>
  <div class="consequences">
    <PeriodChanges tried={@tried}/>
    <Rechecks tried={@tried}/>
  </div>
  <NextStep step={:papers}/>
}

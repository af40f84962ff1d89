// The plan, which is saved in the browser. Other files change it only through the functions here.
import storage
import time
import ./rules/calendar { PlanDate, add_days }
import ./rules/outcome { work_out }
import ./rules/plan { Plan, example }

var first_plan = example(suggested_due_date())
live store = storage.slot("plan", @first_plan)

pub live current = @store.value

// How the plan works out for the date that the application goes by.
pub live planned = work_out(@current, @current.birth())

fn suggested_due_date() -> PlanDate { add_days(time.date(Clock.now()).monday(), 22 * 7) }

pub fn change(make_change: pure fn(edit Plan)) { @store.change(make_change) }

// The plan, which is saved in the browser. Other files change it only through the functions here.
import storage
import time
import extra/undo { History }
import widgets/toasts
import ./rules/calendar { PlanDate, add_days }
import ./rules/outcome { work_out }
import ./rules/plan { Plan, example }

var first_plan = example(suggested_due_date())
live store = storage.slot("plan", @first_plan, on.outside_change: forget_history())

var history = History<Plan>.new()

// The field that the latest change was typed in, if it was typed.
var last_field = ""

pub live current = @store.value
pub live is_saved = @store.found is not none
pub live is_unreadable = @store.is_unreadable
pub live can_undo = @history.can_undo()
pub live can_redo = @history.can_redo()

// How the plan works out for the date that the application goes by.
pub live planned = work_out(@current, @current.birth())

fn suggested_due_date() -> PlanDate { add_days(time.date(Clock.now()).monday(), 22 * 7) }

// Changes in a row that name the same `field` are undone together.
pub fn change(make_change: pure fn(edit Plan), field: Str = "") {
  before = copy @current
  @store.change(make_change)
  if @current == before { return }

  if field.is_empty() or field != @last_field { @history.record(before) }
  end_step()
  @last_field = field
}

pub fn clear() { replace_with(Plan(suggested_due_date())) }
pub fn replace_with(other: Plan) { change(plan => plan = other) }

pub fn undo() {
  var plan = copy @current
  if @history.undo(edit plan) { @store.set(plan) }
  end_step()
}

pub fn redo() {
  var plan = copy @current
  if @history.redo(edit plan) { @store.set(plan) }
  end_step()
}

// Call this just after a change that loses something.
pub action offer_undo(message: Text) {
  restart if running

  if await toasts.show_with_button(message, "Bring it back") { undo() }
}

// The offer is withdrawn, since its button would now undo some other change.
fn end_step() {
  @last_field = ""
  offer_undo.stop()
}

// Undo mustn't erase what another tab has done.
fn forget_history() {
  @history.clear()
  end_step()
}

// The plan, which is saved in the browser. Other files change it only through the functions here.
import storage
import time
import extra/undo { History }
import widgets/toasts
import ./rules/calendar { PlanDate, add_days, first_plan_date, last_plan_date }
import ./rules/outcome { work_out }
import ./rules/plan { Plan, example, read_plan }

var first_plan = example(suggested_due_date())

live store =
  storage.slot("plan", @first_plan, from_text: read_plan, on.outside_change: forget_history())

var history = History<Plan>.new()

// A run of changes in one field. It goes into the history when it ends, unless it changed nothing.
data Typing { field: Text, before: Plan }

var typing: Typing? = none
live has_typed = @typing is some(run) and run.before != @current

pub live current = @store.value
pub live is_unreadable = @store.is_unreadable
pub live can_undo = @has_typed or @history.can_undo()
pub live can_redo = not @has_typed and @history.can_redo()

// The example isn't saved until it's changed, so ask before replacing anything that is.
pub live is_saved = @store.found is not none or @is_unreadable

// How the plan works out for the date that the application goes by.
pub live planned = work_out(@current, @current.birth())

// A device's clock can be far out, and the example needs a year of dates after its due date.
fn suggested_due_date() -> PlanDate {
  ahead = add_days(time.date(Clock.now()).monday(), 22 * 7)
  min(max(ahead, first_plan_date), add_days(last_plan_date, -365))
}

// Changes in a row that name the same `field` are undone together, until the focus leaves it.
pub fn change(make_change: pure fn(edit Plan), field: Str = "") {
  if @typing?.field != field { end_typing() }
  before = copy @current
  @store.change(make_change)
  if @current == before { return }

  withdraw_offer()
  if field.is_empty() {
    @history.record(before)
  } else if @typing is none {
    @typing = Typing { field, before }
  }
}

// The page calls this whenever the focus moves.
pub fn end_typing() {
  if @has_typed and @typing is some(run) { @history.record(run.before) }
  @typing = none
}

pub fn clear() { replace_with(Plan(suggested_due_date())) }
pub fn replace_with(other: Plan) { change(plan => plan = other) }

pub fn undo() {
  end_typing()
  var plan = copy @current
  if @history.undo(edit plan) { @store.set(plan) }
  withdraw_offer()
}

pub fn redo() {
  end_typing()
  var plan = copy @current
  if @history.redo(edit plan) { @store.set(plan) }
  withdraw_offer()
}

// Call this just after a change that loses something.
pub action offer_undo(message: Text) {
  restart if running

  if await toasts.show_with_button(message, "Bring it back") { undo() }
}

// After any other change, the offer's button would undo that one.
fn withdraw_offer() { offer_undo.stop() }

// Undo mustn't erase what another tab has done.
fn forget_history() {
  @history.clear()
  @typing = none
  withdraw_offer()
}

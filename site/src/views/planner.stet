// The timeline with bars that can be dragged. The plan only changes at the drop, and until then the
// timeline and the allowances show what the drop would do.
import page
import extra/sortable/dragging
import ../chart { Axis }
import ../grips { Grip }
import ../rules/outcome { Outcome, work_out_with }
import ../rules/periods { Period }
import ../state
import ../words
import ./allowances { Allowances }
import ./editor
import ./timeline { Timeline }

data Hold { id: Int, grip: Grip, from_x: F64, days: Int = 0 }

pub view Planner() {
  var held: Hold? = none

  // The click that ends a drag mustn't open the form.
  var was_dragged = false

  live axis = Axis.around([state.planned])
  live dragged = if @held is some(hold) { hold.period() } else { none }
  live shown = if @dragged is some(period) {
    work_out_with(state.current, period).0
  } else {
    state.planned
  }

  live drag = dragging.drag<Hold>(
    on.lift: lift(value),
    on.follow: follow(),
    on.drop: drop(),
    on.cancel: @held = none,
  )

  task give_up_on_escape {
    run while @held is not none

    await Window.wait_for_key("Escape")
    @drag.stop()
    @held = none
  }

  fn press(id: Int, grip: Grip, pointer: PointerEvent) {
    @was_dragged = false
    @drag.begin(Hold { id, grip, from_x: pointer.client_x }, pointer.handle)
  }

  fn lift(hold: Hold) { (@held, @was_dragged) = (hold, true) }

  fn follow() {
    hold = @held else return
    track = page.rect(".track") else return
    days = (@drag.pointer.x - hold.from_x) / track.width * F64(@axis.days.length())
    @held = Hold {
      ..hold,
      days: hold.grip.snap(
        state.current,
        state.planned,
        hold.id,
        days.round().to_int() else return,
      ),
    }
  }

  fn drop() {
    period = copy @dragged
    @held = none
    if period is some(changed) { state.change(plan => plan.put_period(changed)) }
  }

  fn click(id: Int, pointer: PointerEvent) {
    is_by_key = pointer.click_count == 0
    if is_by_key or not @was_dragged { editor.open(state.current.period(id) else return) }
  }

  <div
    class.dragging={@held is not none}
    on.touchmove={if @drag.is_lifted { event.prevent_default() }}
  >
    <Timeline worked={@shown} axis={@axis}>
      view controls(period) {
        <button
          class="plain grip"
          aria-label={describe(period, state.planned)}
          aria-describedby="planner-hint"
          data-tip={describe(period, state.planned)}
          on.pointerdown={press(period.id, :body, event)}
          on.click={click(period.id, event)}
          on.keydown={nudge(period, event)}
        ></button>
        if period.timing.can_stretch() and not state.planned.span_of(period.id).is_empty() {
          <div class="end-grip" on.pointerdown={press(period.id, :end, event)}></div>
        }
      }
    </Timeline>
    <p id="planner-hint">
      if @dragged is some(period) {
        <strong>{describe(period, @shown)}</strong>
      } else if state.current.periods.is_empty() {
        "Add your first period below, and it will appear here."
      } else {
        "Click a period to change it, drag it to move it, or drag its end. "
        <span class="wide-only">"The arrow keys move it by a day, or its end with Shift."</span>
      }
    </p>
  </div>
  <Allowances worked={@shown}/>
}

// It's none if the period has gone in the middle of the drag.
fn Hold.period(self) -> Period? {
  @grip.pull(try state.current.period(@id), @grip.reach(state.planned, @id, @days))
}

fn nudge(period: Period, key: KeyEvent) {
  if key.alt or key.ctrl or key.meta { return }
  days = match key.key {
    "ArrowLeft" => -1
    "ArrowRight" => 1
    else => return
  }

  key.prevent_default()
  grip: Grip = if key.shift { :end } else { :body }
  changed = grip.pull(period, grip.reach(state.planned, period.id, days))
  state.change(plan => plan.put_period(changed), field: "period {period.id}")
}

fn describe(period: Period, worked: Outcome) -> Text {
  summary = words.summary(state.current, period, worked.span_of(period.id))
  is_plain =
    period.timing.link() is none and not period.timing.lasts_while_paid() and period.ends_by is none
  if is_plain { return summary }
  "{summary}. {words.timing(state.current, worked.placed, period)}"
}

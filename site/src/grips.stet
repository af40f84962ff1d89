// What dragging a bar does to its period.
import ./rules/outcome { Outcome }
import ./rules/periods { Period }
import ./rules/plan { Plan }

// An edge that's dragged to within this many weekdays of another one lines up with it.
const snap_days = 2

// The part of a bar that's held.
pub type Grip = body | end

pub fn Grip.pull(self, period: Period, days: Int) -> Period {
  claim days == 0
    or result == if self == :body { period.moved(days) } else { period.stretched(days) }

  // Even a fixed date that's on a weekend stays as it was typed.
  claim if days == 0 { result == period }

  if days == 0 { return period }
  match self {
    :body => period.moved(days)
    :end => period.stretched(days)
  }
}

// The end of a bar that's been cut short is pulled back from where it's drawn, so the days that
// were cut off go too.
pub fn Grip.reach(self, worked: Outcome, id: Int, days: Int) -> Int {
  held = worked.placed.first_where(it => it.id == id) else return days
  if self == :end and days < 0 and not held.span.is_empty() {
    days - held.days_cut_off()
  } else {
    days
  }
}

// Adjusts a pull so that it meets the birth or another period, if one is near. The period's
// followers move along with it, so it can't meet them.
pub fn Grip.snap(self, plan: Plan, worked: Outcome, id: Int, days: Int) -> Int {
  held = worked.placed.first_where(it => it.id == id) else return days
  moving = plan.moving_with(id)
  var targets: List<Int> = [worked.terms.birth]
  for other in worked.placed {
    if not moving.has(other.id) and not other.span.is_empty() {
      targets.extend([other.span.start, other.span.end])
    }
  }

  // The end of a paid-days period, or of one that's cut short, doesn't keep step with its start.
  var pulls: List<Int> = if held.lasts_while_paid() or (self == :body and held.days_cut_off() > 0) {
    []
  } else {
    targets.map(target => target - held.span.end)
  }

  if self == :body {
    pulls.append(targets.map(target => target - held.span.start))
  }

  pulls.filter(pull => (pull - days).abs() <= snap_days).min_by(pull => (pull - days).abs())
    else days
}

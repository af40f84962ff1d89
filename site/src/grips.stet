// What dragging a bar does to its period.
import ./rules/outcome { Outcome }
import ./rules/periods { Period }

// An edge that's dragged to within this many weekdays of another one lines up with it.
const snap_days = 2

// The part of a bar that's held.
pub type Grip = body | end

pub fn Grip.pull(self, period: Period, days: Int) -> Period {
  claim days == 0
    or result == if self == :body { period.moved(days) } else { period.stretched(days) }

  // Even a fixed date that's on a weekend stays as it was typed.
  claim if days == 0 { result == period }

  if days == 0 { return period }
  match self {
    :body => period.moved(days)
    :end => period.stretched(days)
  }
}

// Adjusts a pull so that it meets the birth or another period, if one is near.
pub fn Grip.snap(self, worked: Outcome, id: Int, days: Int) -> Int {
  held = worked.placed.first_where(it => it.id == id) else return days
  var targets: List<Int> = [worked.terms.birth]
  for other in worked.placed {
    if other.id != id and not other.span.is_empty() {
      targets.extend([other.span.start, other.span.end])
    }
  }

  var pulls = targets.map(target => target - held.span.end)
  if self == :body {
    pulls.append(targets.map(target => target - held.span.start))
  }

  pulls.filter(pull => (pull - days).abs() <= snap_days).min_by(pull => (pull - days).abs())
    else days
}

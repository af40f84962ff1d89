// Periods that the page offers, so that parents needn't count days themselves.
import ./calendar { Span, days_a_week }
import ./checks { Finding }
import ./leave_days { extent }
import ./outcome { Outcome }
import ./periods { Link, Period, Timing, max_days }
import ./plan { Plan, unsaved_id }
import ./scheme { Parent, before_birth_weeks, whole_day }

// This is offered when no allowance has a whole day left.
const usual_length = 20

// Full leave that follows the period that ends last, and uses up the parent's reserved days or else
// the pool. But a mother's first period is the one before the birth, whose days she'd otherwise
// lose.
pub fn next_period(plan: Plan, worked: Outcome, parent: Parent) -> Period {
  is_first = not worked.placed.any(it => it.parent == parent)
  if parent == :mother and is_first and not worked.terms.last_weeks.is_empty() {
    timing = Timing.until_birth(before_birth_weeks * days_a_week)
    return Period(unsaved_id, parent, timing, whole_day)
  }

  left = worked.ledger.left
  reserved = if parent == :mother { left.mother } else { left.partner }
  length =
    [reserved / whole_day, left.shared / whole_day].first_where(days => days > 0) else usual_length
  end = extent(worked.placed).end
  last = plan.leaders_for(unsaved_id, worked.placed)
    .last_where(it => worked.span_of(it.id).end == end and not worked.span_of(it.id).is_empty())
  if last is some(leader) and end >= worked.terms.window(parent).start {
    link = Link { leader: leader.id, wait: 0 }
    return Period(unsaved_id, parent, :from(:after_period(link), :length(length)), whole_day)
  }

  start = max(end, worked.terms.birth)
  tied_period(worked, parent, Span { start, end: start + length })
}

fn tied_period(worked: Outcome, parent: Parent, span: Span) -> Period {
  offset = (span.start - worked.terms.birth).clamp(0, max_days)
  length = span.length().clamp(1, max_days)
  Period(unsaved_id, parent, :from(:after_birth(offset), :length(length)), whole_day)
}

// A period that would close this gap, if it's one that a new period can close.
pub fn gap_filler(worked: Outcome, finding: Finding) -> Period? {
  parent: Parent = match finding.issue {
    :short_recovery => :mother
    :nobody_home => :partner
    else => return none
  }

  is_taken = worked.placed.any(it => it.parent == parent and it.span.meets(finding.span))
  if is_taken { none } else { tied_period(worked, parent, finding.span) }
}

// Periods that the page offers, so that parents needn't count days themselves.
import ./calendar { Span, days_a_week }
import ./checks { Finding }
import ./leave_days { extent }
import ./outcome { Outcome, work_out }
import ./periods { Period, Timing, max_days }
import ./plan { Plan, unsaved_id }
import ./scheme { Parent, before_birth_weeks, whole_day }

// This is offered when no allowance has a whole day left.
const usual_length = 20

// Full leave that follows all the rest, and uses up the parent's reserved days or else the pool.
// But a mother's first period is the one before the birth, whose days she'd otherwise lose.
pub fn next_period(worked: Outcome, parent: Parent) -> Period {
  is_first = not worked.placed.any(it => it.parent == parent)
  if parent == :mother and is_first and not worked.terms.last_weeks.is_empty() {
    timing = Timing.until_birth(before_birth_weeks * days_a_week)
    return Period(unsaved_id, parent, timing, whole_day)
  }

  left = worked.ledger.left
  reserved = if parent == :mother { left.mother } else { left.partner }
  length =
    [reserved / whole_day, left.shared / whole_day].first_where(days => days > 0) else usual_length
  start = max(extent(worked.placed).end, worked.terms.birth)
  tied_period(worked, parent, Span { start, end: start + length })
}

fn tied_period(worked: Outcome, parent: Parent, span: Span) -> Period {
  offset = (span.start - worked.terms.birth).clamp(0, max_days)
  Period(unsaved_id, parent, :after_birth(offset, span.length().clamp(1, max_days)), whole_day)
}

// A period that would close this gap, if it's one that a new period can close.
pub fn gap_filler(worked: Outcome, finding: Finding) -> Period? {
  parent: Parent = match finding.issue {
    :short_recovery => :mother
    :nobody_home => :partner
    else => return none
  }

  is_taken =
    worked.placed.any(it => it.parent == parent and not it.span.within(finding.span).is_empty())
  if is_taken { none } else { tied_period(worked, parent, finding.span) }
}

// Gives the period as many days as it can have without anyone losing pay by it, up to the parent's
// next period. It's none if not even one day would be paid.
pub fn longest_paid(plan: Plan, period: Period) -> Period? {
  var others = copy plan
  others.remove_period(period.id)
  without = work_out(others, plan.birth())
  span = plan.span_with(period)
  later = without.placed.filter(
    it => it.parent == period.parent and not it.span.is_empty() and it.span.end > span.start
  )
  room = (later.map(it => it.span.start - span.start).min() else max_days).clamp(0, max_days)

  // A longer period never leaves less unpaid, so a binary search finds the last one that fits.
  candidates = List.filled_by(room, index => period.stretched(index + 1 - span.length()))

  fitting = candidates.partition_point(
    it => unpaid(work_out(others.with_period(it).0, plan.birth())) <= unpaid(without)
  )
  candidates[..fitting].last()
}

fn unpaid(worked: Outcome) -> Int { worked.ledger.charges.sum(charge => charge.unpaid) }

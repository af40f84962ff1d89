// Periods that the page offers, so that parents needn't count days themselves.
import ./calendar { Span, days_a_week }
import ./changes { days_with, pay_lost }
import ./checks { Finding, keeps_to_the_scheme }
import ./leave_days { extent }
import ./outcome { Outcome, work_out }
import ./periods { Link, Period, Timing, max_days }
import ./plan { Plan, unsaved_id }
import ./scheme { Parent, before_birth_weeks, whole_day }

// This is offered when no allowance has a whole day left.
const usual_length = 20

// Full leave that follows the period that ends last, and uses up the parent's reserved days or else
// the pool. But a mother's first period is the one before the birth, whose days she'd otherwise
// lose.
pub fn next_period(plan: Plan, worked: Outcome, parent: Parent) -> Period {
  is_first = not worked.placed.any(it => it.parent == parent)
  if parent == :mother and is_first and not worked.terms.last_weeks.is_empty() {
    timing = Timing.until_birth(before_birth_weeks * days_a_week)
    return Period(unsaved_id, parent, timing, whole_day)
  }

  left = worked.ledger.left
  reserved = if parent == :mother { left.mother } else { left.partner }
  length =
    [reserved / whole_day, left.shared / whole_day].first_where(days => days > 0) else usual_length
  end = extent(worked.placed).end
  last = plan.leaders_for(unsaved_id, worked.placed)
    .last_where(it => worked.span_of(it.id).end == end and not worked.span_of(it.id).is_empty())
  if last is some(leader) and end >= worked.terms.window(parent).start {
    return Period(
      unsaved_id,
      parent,
      :after_period(Link { leader: leader.id, wait: 0 }, length),
      whole_day,
    )
  }

  start = max(end, worked.terms.birth)
  tied_period(worked, parent, Span { start, end: start + length })
}

fn tied_period(worked: Outcome, parent: Parent, span: Span) -> Period {
  offset = (span.start - worked.terms.birth).clamp(0, max_days)
  Period(unsaved_id, parent, :after_birth(offset, span.length().clamp(1, max_days)), whole_day)
}

// A period that would close this gap, if it's one that a new period can close.
pub fn gap_filler(worked: Outcome, finding: Finding) -> Period? {
  parent: Parent = match finding.issue {
    :short_recovery => :mother
    :nobody_home => :partner
    else => return none
  }

  is_taken =
    worked.placed.any(it => it.parent == parent and not it.span.within(finding.span).is_empty())
  if is_taken { none } else { tied_period(worked, parent, finding.span) }
}

// Going from `was` to `now` costs neither parent pay, takes all the days from no period, and adds
// no days to any kind of thing to fix.
spec fn harms_nobody(was: Outcome, now: Outcome) -> Bool {
  (every parent: Parent { pay_lost(now, parent) <= pay_lost(was, parent) })
    and (every period in was.placed {
      period.span.is_empty() or not now.span_of(period.id).is_empty()
    })
    and (every finding in now.findings {
      if finding.issue.must_be_fixed() {
        days_with(now, finding.issue) <= days_with(was, finding.issue)
      }
    })
    and if keeps_to_the_scheme(was.placed, was.terms) { keeps_to_the_scheme(now.placed, now.terms) }
}

// Gives the period as many days as it can have without anyone losing pay by it, up to the parent's
// next period or its own latest last day. Its own followers and paid-days periods make way, as long
// as that leaves no more overlaps or periods with no days. It's none if not even one day would be
// paid.
pub fn longest_paid(plan: Plan, period: Period) -> Period? {
  claim if result is some(fitted) {
    harms_nobody(work_out(plan, plan.birth()), work_out(plan.with_period(fitted).0, plan.birth()))
  }

  (changed, id) = plan.with_period(period)
  (placed, moving) = (changed.placed(), changed.moving_with(id))
  own = placed.first_where(it => it.id == id) else panic("it's just been put in")
  span = own.span
  later = placed.filter(
    it => it.parent == period.parent
      and not moving.has(it.id)
      and not it.lasts_while_paid()
      and not it.span.is_empty()
      and it.span.end > span.start
  )
  var limits = later.map(it => it.span.start)
  if own.cutoff is some(cutoff) { limits.push(cutoff) }
  room = (limits.map(day => day - span.start).min() else max_days).clamp(0, max_days)
  var others = changed
  others.remove_period(id)
  without = work_out(others, plan.birth())

  // A longer period seldom does less harm, so a binary search finds the last one that fits. Where a
  // follower can jump over another period, it still finds one that fits, but maybe not the longest.
  candidates = List.filled_by(room, index => period.stretched(index + 1 - own.full_length))

  fitting = candidates.partition_point(it => {
    now = work_out(plan.with_period(it).0, plan.birth())
    now.ledger.cost_of_period(id).unpaid == 0
      and unpaid(now) <= unpaid(without)
      and clashes(now) <= clashes(without)
  })

  candidates[..fitting].last()
}

fn unpaid(worked: Outcome) -> Int { worked.ledger.charges.sum(charge => charge.unpaid) }

fn clashes(worked: Outcome) -> Int {
  worked.findings.filter(it => it.issue is :asked_twice(_)).sum(it => it.span.length())
    + worked.placed.count(it => it.gets_no_days())
}

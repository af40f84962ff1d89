// Periods that the page offers, so that parents needn't count days themselves.
import ./calendar { Span, days_a_week, plan_days, weekday_from }
import ./changes { days_with, has_grown, loses_more_pay, pay_lost }
import ./checks { Finding, keeps_to_the_scheme }
import ./leave_days { extent }
import ./outcome { Outcome, work_out, work_out_with }
import ./periods { Link, Period, Timing, max_days }
import ./plan { Plan, unsaved_id }
import ./scheme { Parent, before_birth_weeks, whole_day }

// This is offered when no allowance has a whole day left.
const usual_length = 20

// Full leave that follows the period that ends last, and uses up the parent's reserved days or else
// the pool. But a mother's first period is the one before the birth, whose days she'd otherwise
// lose.
pub fn next_period(plan: Plan, worked: Outcome, parent: Parent) -> Period {
  is_first = not worked.placed.any(it => it.parent == parent)
  if parent == :mother and is_first and not worked.terms.last_weeks.is_empty() {
    timing = Timing.until_birth(before_birth_weeks * days_a_week)
    return Period(unsaved_id, parent, timing, whole_day)
  }

  left = worked.ledger.left
  reserved = if parent == :mother { left.mother } else { left.partner }
  length =
    [reserved / whole_day, left.shared / whole_day].first_where(days => days > 0) else usual_length
  end = extent(worked.placed).end
  last = plan.leaders_for(unsaved_id, worked.placed)
    .last_where(it => worked.span_of(it.id).end == end and not worked.span_of(it.id).is_empty())
  if last is some(leader) and end >= worked.terms.window(parent).start {
    link = Link { leader: leader.id, wait: 0 }
    return Period(unsaved_id, parent, :from(:after_period(link), :length(length)), whole_day)
  }

  start = max(end, worked.terms.birth)
  tied_period(worked, parent, Span { start, end: start + length })
}

fn tied_period(worked: Outcome, parent: Parent, span: Span) -> Period {
  offset = (span.start - worked.terms.birth).clamp(0, max_days)
  length = span.length().clamp(1, max_days)
  Period(unsaved_id, parent, :from(:after_birth(offset), :length(length)), whole_day)
}

// A period that would close this gap, if it's one that a new period can close.
pub fn gap_filler(worked: Outcome, finding: Finding) -> Period? {
  parent: Parent = match finding.issue {
    :short_recovery => :mother
    :nobody_home => :partner
    else => return none
  }

  is_taken = worked.placed.any(it => it.parent == parent and it.span.meets(finding.span))
  if is_taken { none } else { tied_period(worked, parent, finding.span) }
}

// Going from `was` to `now` costs neither parent pay, takes all the days from no period, and adds
// no days to any kind of thing to fix.
spec fn harms_nobody(was: Outcome, now: Outcome) -> Bool {
  (every parent: Parent { pay_lost(now, parent) <= pay_lost(was, parent) })
    and (every period in was.placed {
      period.span.is_empty() or not now.span_of(period.id).is_empty()
    })
    and (every finding in now.findings {
      if finding.issue.must_be_fixed() {
        days_with(now, finding.issue) <= days_with(was, finding.issue)
      }
    })
    and if keeps_to_the_scheme(was.placed, was.terms) { keeps_to_the_scheme(now.placed, now.terms) }
}

// The longest length that leaves nothing unpaid and nothing to fix, or else the harmless one with
// the least unpaid leave. A follower can pass over another period, so a length that does harm says
// nothing of the longer ones.
pub fn longest_paid(plan: Plan, period: Period) -> Period? {
  claim if result is some(fitted) {
    harms_nobody(work_out(plan, plan.birth()), work_out(plan.with_period(fitted).0, plan.birth()))
  }

  saved = work_out(plan, plan.birth())
  var best: Period? = none, least_unpaid = 0
  for candidate in paid_lengths(plan, period) {
    invariant if best is some(fitted) {
      harms_nobody(saved, work_out(plan.with_period(fitted).0, plan.birth()))
    }

    now = harmless_outcome(plan, saved, candidate) else continue
    unpaid = now.ledger.charges.sum(charge => charge.unpaid)
    if unpaid == 0 and now.problem_count() == 0 { return candidate }
    if best is none or unpaid < least_unpaid { (best, least_unpaid) = (candidate, unpaid) }
  }

  best
}

// The period at each length that keeps to Fit's limits and is paid in full, the longest first. No
// day depends on those after it, so trying it at its longest shows where it has to stop. Its
// followers and paid-days periods have made way by then.
pub fn paid_lengths(plan: Plan, period: Period) -> List<Period> {
  shortest = period.stretched(-max_days)
  most = if period.timing is :from(:fixed(first), _) {
    min(plan_days.end - weekday_from(first), max_days)
  } else {
    max_days
  }

  (worked, id) = work_out_with(plan, shortest.stretched(most - 1))
  span = worked.span_of(id)
  in_the_way =
    worked.placed.filter(it => it.parent == period.parent and it.id != id and it.span.meets(span))
  unpaid = worked.ledger.charges.filter(it => it.leave.period_id == id and it.unpaid > 0)
  stops = in_the_way.map(it => max(it.span.start, span.start)) + unpaid.map(it => it.leave.day)
  end = stops.min() else span.end
  List.filled_by(end - span.start, days => shortest.stretched(days)).reversed()
}

// How the plan works out with this period in it, unless that's worse for anyone than `saved`.
pub fn harmless_outcome(plan: Plan, saved: Outcome, period: Period) -> Outcome? {
  claim if result is some(worked) {
    worked == work_out(plan.with_period(period).0, plan.birth()) and harms_nobody(saved, worked)
  }

  (now, _) = work_out_with(plan, period)
  if saved.placed.any(it => not it.span.is_empty() and now.span_of(it.id).is_empty()) {
    return none
  }

  if Parent.all.any(parent => loses_more_pay(parent, now, saved)) { return none }
  if now.findings.any(it => it.issue.must_be_fixed() and is_worse(it, now, saved)) { return none }
  prove every finding in now.findings {
    if finding.issue.must_be_fixed() { saved.findings.any(it => it.issue == finding.issue) }
  }

  prove now.problem_count() == 0 or saved.problem_count() > 0
  now
}

// Whether it's new or has more days. An overlap is one of the saved plan's if it has some of the
// same days, or is between the same periods.
fn is_worse(finding: Finding, now: Outcome, saved: Outcome) -> Bool {
  known = saved.findings.filter(it => it.issue == finding.issue)
  if known.is_empty() or has_grown(finding.issue, now, saved) { return true }
  :asked_twice(parent) = finding.issue else return false
  periods = now.placed.filter(it => it.parent == parent and it.span.meets(finding.span))
  not known.any(
    was => was.span.length() >= finding.span.length()
      and (was.span.meets(finding.span) or periods.all(it => saved.span_of(it.id).meets(was.span)))
  )
}

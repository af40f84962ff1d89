// "Fit to the paid days left", which chooses a period's length.
import ./calendar { plan_days, weekday_from }
import ./changes { days_with, has_grown, loses_more_pay, pay_lost }
import ./checks { Finding, keeps_to_the_scheme }
import ./outcome { Outcome, work_out, work_out_with }
import ./periods { Period, max_days }
import ./plan { Plan }
import ./scheme { Parent }

// Going from `was` to `now` costs neither parent pay, takes all the days from no period, and adds
// no days to any kind of thing to fix.
spec fn harms_nobody(was: Outcome, now: Outcome) -> Bool {
  (every parent: Parent { pay_lost(now, parent) <= pay_lost(was, parent) })
    and (every period in was.placed {
      period.span.is_empty() or not now.span_of(period.id).is_empty()
    })
    and (every finding in now.findings {
      if finding.issue.must_be_fixed() {
        days_with(now, finding.issue) <= days_with(was, finding.issue)
      }
    })
    and if keeps_to_the_scheme(was.placed, was.terms) { keeps_to_the_scheme(now.placed, now.terms) }
}

// The period at the longest length that leaves nothing unpaid and nothing to fix, or else at the
// harmless one with the least unpaid leave. The length that it comes with makes no difference.
pub fn fitted_period(plan: Plan, period: Period) -> Period? {
  claim if result is some(fitted) {
    harms_nobody(work_out(plan, plan.birth()), work_out(plan.with_period(fitted).0, plan.birth()))
  }

  var search = FitSearch(plan, work_out(plan, plan.birth()), period)
  while not search.is_over() { search.try_next() }
  search.best
}

// Tries one length at a time, the longest first, so that a caller can pause between them. A
// follower can pass over another period, so a length that does harm says nothing of the others.
pub type FitSearch {
  plan: Plan,
  // How the plan works out as it stands.
  saved: Outcome,
  period: Period,
  // This is 0 once there's nothing more to try.
  next_length: Int,
  // A later length may take its place, but it never goes back to none.
  pub readonly best: Period? = none,
  least_unpaid: Int = 0,
}
  claim if @best is some(fitted) {
    harms_nobody(@saved, work_out(@plan.with_period(fitted).0, @plan.birth()))
  }

pub fn FitSearch.new(take plan: Plan, take saved: Outcome, period: Period) -> FitSearch {
  require period.timing.can_stretch()

  next_length = most_paid_days(plan, period)
  FitSearch { plan, saved, period, next_length }
}

pub fn FitSearch.is_over(self) -> Bool { @next_length == 0 }

pub fn FitSearch.try_next(edit self) {
  require not @is_over()

  candidate = at_length(@period, @next_length)
  @next_length -= 1
  (now, _) = work_out_with(@plan, candidate)
  if does_harm(@saved, now) { return }

  unpaid = now.ledger.charges.sum(charge => charge.unpaid)
  is_faultless = unpaid == 0 and now.problem_count() == 0
  if is_faultless or @best is none or unpaid < @least_unpaid {
    (@best, @least_unpaid) = (candidate, unpaid)
  }

  if is_faultless { @next_length = 0 }
}

// The longest that the period can be while it keeps to Fit's limits and is paid in full. No day
// depends on those after it, so trying it at its longest shows where it has to stop. Its followers
// and paid-days periods have made way by then.
fn most_paid_days(plan: Plan, period: Period) -> Int {
  longest = if period.timing is :from(:fixed(first), _) {
    min(plan_days.end - weekday_from(first), max_days)
  } else {
    max_days
  }

  (worked, id) = work_out_with(plan, at_length(period, longest))
  span = worked.span_of(id)
  in_the_way =
    worked.placed.filter(it => it.parent == period.parent and it.id != id and it.span.meets(span))
  unpaid = worked.ledger.charges.filter(it => it.leave.period_id == id and it.unpaid > 0)
  stops = in_the_way.map(it => max(it.span.start, span.start)) + unpaid.map(it => it.leave.day)
  (stops.min() else span.end) - span.start
}

fn at_length(period: Period, length: Int) -> Period {
  period.with_length(length) else panic("Fit tries no length that would end after 2099")
}

fn does_harm(saved: Outcome, now: Outcome) -> Bool {
  claim result or harms_nobody(saved, now)

  if saved.placed.any(it => not it.span.is_empty() and now.span_of(it.id).is_empty()) {
    return true
  }

  if Parent.all.any(parent => loses_more_pay(parent, now, saved)) { return true }
  if now.findings.any(it => it.issue.must_be_fixed() and is_worse(it, now, saved)) { return true }
  prove every finding in now.findings {
    if finding.issue.must_be_fixed() { saved.findings.any(it => it.issue == finding.issue) }
  }

  prove now.problem_count() == 0 or saved.problem_count() > 0
  false
}

// Whether it's new or has more days. An overlap is one of the saved plan's if it has some of the
// same days, or is between the same periods.
fn is_worse(finding: Finding, now: Outcome, saved: Outcome) -> Bool {
  known = saved.findings.filter(it => it.issue == finding.issue)
  if known.is_empty() or has_grown(finding.issue, now, saved) { return true }
  :asked_twice(parent) = finding.issue else return false
  periods = now.placed.filter(it => it.parent == parent and it.span.meets(finding.span))
  not known.any(
    was => was.span.length() >= finding.span.length()
      and (was.span.meets(finding.span) or periods.all(it => saved.span_of(it.id).meets(was.span)))
  )
}

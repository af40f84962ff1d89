// Works a plan out for one date of birth. Every figure on the page comes from an Outcome.
import time { Date }
import ./calendar { Span, falls_on }
import ./checks {
  Finding, check, flags_every_break, flags_lost_pay, flags_overlaps_and_gaps, flags_why_pay_is_lost,
}
import ./following { followers_keep_their_wait }
import ./ledger {
  Ledger, accounts_for_the_grant, charge_all, charges_each_day_once, keeps_to_open_allowances,
  pays_earlier_days_first, pays_from_whats_left, spares_the_other_parent, wastes_nothing,
}
import ./paid_days { are_paid_in_full, keeps_the_requests, last_just_while_paid }
import ./periods { Period, Placed, span_in }
import ./plan { Plan, a_latest_last_day_cuts_just_the_days_after_it }
import ./scheme { Terms }

// `placed` is in the order of the plan's periods.
pub type Outcome {
  pub readonly born: Date,
  pub readonly terms: Terms,
  pub readonly placed: List<Placed>,
  pub readonly ledger: Ledger,
  pub readonly findings: List<Finding>,
}
  claim accounts_for_the_grant(@ledger, @terms.granted)
  claim flags_lost_pay(@findings, @ledger)
  claim checks.are_whole_runs(@findings)
  claim (@findings.count(it => it.issue.must_be_fixed()) == 0)
    == checks.keeps_to_the_scheme(@placed, @terms)

// Nothing is carried over from another date, so fixed periods are charged and checked afresh too.
pub fn work_out(plan: Plan, born: Date) -> Outcome {
  claim result.born == born
  claim result.terms == scheme.terms(plan.rate, plan.due, born)
  claim result.placed == plan.place(born)
  claim keeps_the_requests(plan.periods.map(period => period.place(plan.due, born)), result.placed)
  claim followers_keep_their_wait(result.placed)
  claim last_just_while_paid(result.placed, result.terms)
  claim pays_from_whats_left(result.ledger.charges, result.placed, result.terms)
  claim are_paid_in_full(result.ledger.charges, result.placed)
  claim charges_each_day_once(result.ledger, result.placed)
  claim every charge in result.ledger.charges { spares_the_other_parent(charge) }
  claim every charge in result.ledger.charges { keeps_to_open_allowances(charge, result.terms) }
  claim every charge in result.ledger.charges {
    wastes_nothing(charge, result.terms, result.ledger.left)
  }

  claim pays_earlier_days_first(result.ledger.charges, result.terms)
  claim flags_overlaps_and_gaps(result.findings, result.placed, result.terms)
  claim flags_why_pay_is_lost(result.findings, result.placed, result.terms, result.ledger)
  claim checks.flags_starved_periods(result.findings, result.placed)
  claim flags_every_break(result.findings, result.placed, result.terms)
  claim every finding in result.findings { not finding.span.is_empty() }

  terms = scheme.terms(plan.rate, plan.due, born)
  placed = plan.place(born)
  ledger = charge_all(placed, terms)
  proof paid_days.paid_days_are_paid(ledger.charges, placed, terms)
  findings = check(placed, terms, ledger)
  proof checks.only_breaches_must_be_fixed(findings, placed, terms, ledger)
  Outcome { born, terms, placed, ledger, findings }
}

// How the plan would work out with this period put in, and the id that the period would have.
pub fn work_out_with(plan: Plan, period: Period) -> (Outcome, Int) {
  claim result.0 == work_out(plan.with_period(period).0, plan.birth())
  claim result.1 == plan.with_period(period).1

  (changed, id) = plan.with_period(period)
  (work_out(changed, plan.birth()), id)
}

// Whenever the baby comes, no day is charged for a period after its latest last day.
pub proof fn nothing_is_charged_after_a_latest_last_day(plan: Plan, at: Int, born: Date) {
  require 0 <= at < plan.periods.size and work_out(plan, born) returns _

  spec period = plan.periods[at]
  claim every charge in work_out(plan, born).ledger.charges {
    if charge.leave.period_id == period.id and period.ends_by is some(latest) {
      falls_on(charge.leave.day) <= latest.day_number()
    }
  }

  placed = work_out(plan, born).placed
  prove placed[at].id == period.id and span_in(placed, period.id) == placed[at].span
  prove every day: Int {
    if placed[at].span.has(day) and period.ends_by is some(latest) {
      falls_on(day) <= latest.day_number()
    }
  } by {
    a_latest_last_day_cuts_just_the_days_after_it(plan, at, born, day)
  }
}

pub fn Outcome.span_of(self, id: Int) -> Span { span_in(@placed, id) }
pub fn Outcome.problem_count(self) -> Int { @findings.count(it => it.issue.must_be_fixed()) }

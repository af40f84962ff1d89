// Works a plan out for one date of birth. Every figure on the page comes from an Outcome.
import time { Date }
import ./calendar { Span }
import ./checks {
  Finding, check, flags_every_break, flags_lost_pay, flags_overlaps_and_gaps, flags_why_pay_is_lost,
}
import ./ledger {
  Ledger, balances, charge_all, charges_each_day_once, keeps_to_open_allowances,
  pays_earlier_days_first, spares_the_other_parent, wastes_nothing,
}
import ./periods { Placed, span_in }
import ./plan { Plan }
import ./scheme { Terms }

// `placed` is in the order of the plan's periods.
pub type Outcome {
  pub readonly born: Date,
  pub readonly terms: Terms,
  pub readonly placed: List<Placed>,
  pub readonly ledger: Ledger,
  pub readonly findings: List<Finding>,
}
  claim balances(@ledger, @terms.granted)
  claim flags_lost_pay(@findings, @ledger)
  claim checks.are_whole_runs(@findings)
  claim (@findings.count(it => it.issue.must_be_fixed()) == 0)
    == checks.keeps_to_the_scheme(@placed, @terms)

// Nothing is carried over from another date, so fixed periods are charged and checked afresh too.
pub fn work_out(plan: Plan, born: Date) -> Outcome {
  claim result.born == born
  claim result.terms == scheme.terms(plan.rate, plan.due, born)
  claim result.placed == plan.place(born)
  claim charges_each_day_once(result.ledger, result.placed)
  claim every charge in result.ledger.charges { spares_the_other_parent(charge) }
  claim every charge in result.ledger.charges { keeps_to_open_allowances(charge, result.terms) }
  claim every charge in result.ledger.charges {
    wastes_nothing(charge, result.terms, result.ledger.left)
  }

  claim pays_earlier_days_first(result.ledger.charges, result.terms)
  claim flags_overlaps_and_gaps(result.findings, result.placed, result.terms)
  claim flags_why_pay_is_lost(result.findings, result.placed, result.terms, result.ledger)
  claim flags_every_break(result.findings, result.placed, result.terms)
  claim every finding in result.findings { not finding.span.is_empty() }

  terms = scheme.terms(plan.rate, plan.due, born)
  placed = plan.place(born)
  ledger = charge_all(placed, terms)
  findings = check(placed, terms, ledger)
  proof checks.only_breaches_must_be_fixed(findings, placed, terms, ledger)
  Outcome { born, terms, placed, ledger, findings }
}

pub fn Outcome.span_of(self, id: Int) -> Span { span_in(@placed, id) }
pub fn Outcome.problem_count(self) -> Int { @findings.count(it => it.issue.must_be_fixed()) }

// Compares a plan as it stands with the same plan for another date of birth.
import time { Date }
import ./calendar { Span }
import ./checks { Finding, Issue, is_flagged, keeps_to_the_scheme }
import ./outcome { Outcome, work_out }
import ./plan { Plan }
import ./scheme { Parent }

// The numbers are weekdays, and are negative for earlier or shorter.
pub type Movement =
  | stays
  | moves(Int)
  | resizes(Int)
  | moves_and_resizes(start: Int, length: Int)
  | drops_out

pub fn movement(was: Span, now: Span) -> Movement {
  spec has_same_days = was == now or (was.end <= was.start and now.end <= now.start)
  claim (result == :stays) == has_same_days
  claim match result {
    :stays => true
    :moves(days) => now.start == was.start + days and now.end == was.end + days
    :resizes(days) =>
      days != 0 and now.start == was.start and now.end - now.start == was.length() + days > 0
    :moves_and_resizes(start, length) => start != 0
      and length != 0
      and now.start == was.start + start
      and now.end - now.start == was.length() + length > 0
    :drops_out => now.end <= now.start
  }

  if now.is_empty() {
    return if was.is_empty() { :stays } else { :drops_out }
  }

  match (now.start - was.start, now.length() - was.length()) {
    (0, 0) => :stays
    (start, 0) => :moves(start)
    (0, length) => :resizes(length)
    (start, length) => :moves_and_resizes(start, length)
  }
}

// The same days can be flagged for a lack of pay, and yet lose more of it.
pub fn costs_more_in(finding: Finding, worked: Outcome, other: Outcome) -> Bool {
  :out_of_days(parent) = finding.issue else return false
  loses_more_pay(parent, worked, other)
}

pub fn loses_more_pay(parent: Parent, worked: Outcome, other: Outcome) -> Bool {
  claim result == (pay_lost(worked, parent) > pay_lost(other, parent))

  worked.ledger.cost_of_parent(parent).unpaid > other.ledger.cost_of_parent(parent).unpaid
}

// Whether `other` has this finding of `worked`'s too, on the same dates or moved with the birth.
// Part of a longer gap or overlap on the same dates always counts. Any other part counts unless
// `worked` has more such days in all. A starved period counts wherever it would start.
pub fn is_also_in(finding: Finding, worked: Outcome, other: Outcome) -> Bool {
  claim if result and finding.issue is :out_of_days(parent) {
    pay_lost(worked, parent) <= pay_lost(other, parent)
  }

  spec has_every_day = every day in finding.span.start..finding.span.end {
    is_flagged(other.findings, finding.issue, day)
  }

  claim if finding.issue.is_gap_or_overlap() and not finding.span.is_empty() and has_every_day {
    result
  }

  if finding.issue is :starved(_, _) { return other.findings.any(it => it.issue == finding.issue) }
  if costs_more_in(finding, worked, other) { return false }
  moved = Finding { ..finding, span: finding.span.shifted(other.terms.birth - worked.terms.birth) }
  if other.findings.has(finding) or other.findings.has(moved) { return true }

  same_issue = other.findings.filter(it => it.issue == finding.issue)
  is_on_known_days = same_issue.any(it => it.span.holds(finding.span))
  if is_on_known_days and finding.issue.is_gap_or_overlap() { return true }
  (is_on_known_days or same_issue.any(it => it.span.holds(moved.span)))
    and not has_grown(finding.issue, worked, other)
}

pub fn has_grown(issue: Issue, worked: Outcome, other: Outcome) -> Bool {
  days_with(worked, issue) > days_with(other, issue)
}

pub fn days_with(worked: Outcome, issue: Issue) -> Int {
  worked.findings.filter(it => it.issue == issue).sum(it => it.span.length())
}

pub type Verdict = holds | needs_a_look | needs_fixing

pub spec fn pay_lost(worked: Outcome, parent: Parent) -> Int {
  worked.ledger.charges.filter(it => it.leave.parent == parent).sum(it => it.unpaid)
}

pub fn verdict(planned: Outcome, tried: Outcome) -> Verdict {
  claim (result == :needs_fixing) == not keeps_to_the_scheme(tried.placed, tried.terms)

  // Nobody is told that there's nothing new about a date that costs them pay.
  claim every parent: Parent {
    result != :holds or pay_lost(tried, parent) <= pay_lost(planned, parent)
  }

  // Nor about one that brings more days of any kind of gap or overlap.
  claim every issue: Issue {
    if result == :holds and issue.is_gap_or_overlap() {
      days_with(tried, issue) <= days_with(planned, issue)
    }
  }

  if tried.problem_count() > 0 { return :needs_fixing }
  proof lost_pay_has_a_finding(tried, :mother)
  proof lost_pay_has_a_finding(tried, :partner)

  // A gap that both stays and moves with the birth is known in each place, and yet has doubled.
  if tried.findings.any(
    it => it.issue.is_gap_or_overlap() and has_grown(it.issue, tried, planned)
  ) {
    return :needs_a_look
  }

  if tried.findings.all(it => is_also_in(it, tried, planned)) { :holds } else { :needs_a_look }
}

proof fn lost_pay_has_a_finding(worked: Outcome, parent: Parent) {
  require worked.problem_count() == 0
  claim pay_lost(worked, parent) == 0 or worked.findings.any(it => it.issue == :out_of_days(parent))
}

// A run of birth dates that have the same verdict.
pub data Outlook { first: Date, last: Date, verdict: Verdict }

// Tries the plan with each date on which the baby could be born.
pub fn outlook(plan: Plan) -> List<Outlook> {
  planned = work_out(plan, plan.birth())
  (earliest, latest) = plan.birth_limits()
  var runs = List<Outlook>()
  for born in earliest.through(latest) {
    found = verdict(planned, work_out(plan, born))
    if edit runs.last() is some(run) and run.verdict == found {
      run.last = born
    } else {
      runs.push(Outlook { first: born, last: born, verdict: found })
    }
  }

  runs
}

import ../advice
import ./calendar { add_days }
import ./fixtures { Sketch, date, due_date, plan_with, tied }
import ./plan { example }

test "each way that a period can change has its name" {
  was = Span { start: 10, end: 20 }
  expect movement(was, was) == :stays
  expect movement(was, Span { start: 7, end: 17 }) == :moves(-3)
  expect movement(was, Span { start: 10, end: 22 }) == :resizes(2)
  expect movement(was, Span { start: 15, end: 22 }) == :moves_and_resizes(5, -3)
  expect movement(was, Span { start: 10, end: 4 }) == :drops_out
  expect movement(Span { start: 10, end: 4 }, was) == :resizes(10)
  expect movement(Span { start: 10, end: 4 }, Span { start: 10, end: 5 }) == :stays
}

test "a fixed handover only holds for a birth on the due Monday or the weekend before it" {
  expect outlook(example(due_date)) == [
    Outlook { first: date("2027-02-01"), last: date("2027-06-04"), verdict: :needs_a_look },
    Outlook { first: date("2027-06-05"), last: date("2027-06-07"), verdict: :holds },
    Outlook { first: date("2027-06-08"), last: date("2027-06-28"), verdict: :needs_fixing },
  ]
}

test "a plan that's all tied to the birth holds for any date, with the overlap that it chose" {
  tied = plan_with([(:mother, tied(0, 100), 100), (:partner, tied(90, 50), 100)])
  expect outlook(tied).map(run => run.verdict) == [:holds]
}

fn flagged_days(worked: Outcome, issue: Issue) -> List<Int> {
  worked.findings
    .filter(it => it.issue == issue)
    .flat_map(it => List.filled_by(it.span.length(), at => it.span.start + at))
}

fn unpaid(worked: Outcome, parent: Parent) -> Int {
  worked.ledger.charges.filter(it => it.leave.parent == parent).sum(it => it.unpaid)
}

test "a date isn't blamed for what the plan has on those days, or as long after the birth" (
  sketch: Sketch,
) {
  made = sketch.plan()
  planned = work_out(made, made.birth())
  for shift in [-60, -9, -1, 3, 14] {
    tried = work_out(made, add_days(made.birth(), shift))
    for finding in tried.findings {
      if finding.issue is :out_of_days(parent) and unpaid(tried, parent) > unpaid(planned, parent) {
        continue
      }

      had = Set.of(flagged_days(planned, finding.issue))
      has = flagged_days(tried, finding.issue)
      moved_by = tried.terms.birth - planned.terms.birth
      if has.all(day => had.has(day)) or has.all(day => had.has(day - moved_by)) {
        expect is_also_in(finding, tried, planned)
      }

      // What happens to the others makes no difference to a gap or an overlap on the plan's days.
      days = has.filter(day => finding.span.has(day))
      if advice.headline(made, finding.issue).cut(':').0 is "Gap" | "Overlap" {
        if days.all(day => had.has(day)) { expect is_also_in(finding, tried, planned) }
        if has.size > had.size { expect verdict(planned, tried) != :holds }
      }

      // It is blamed for a finding with a day that's new, whichever way that's counted.
      if days.any(day => not had.has(day)) and days.any(day => not had.has(day - moved_by)) {
        expect not is_also_in(finding, tried, planned)
      }
    }
  }
}

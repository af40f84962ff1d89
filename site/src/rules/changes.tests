import ./fixtures { date, due_date, plan_with }
import ./plan { example }

test "each way that a period can change has its name" {
  was = Span { start: 10, end: 20 }
  expect movement(was, was) == :stays
  expect movement(was, Span { start: 7, end: 17 }) == :moves(-3)
  expect movement(was, Span { start: 10, end: 22 }) == :resizes(2)
  expect movement(was, Span { start: 10, end: 4 }) == :drops_out
  expect movement(Span { start: 10, end: 4 }, was) == :resizes(10)
  expect movement(Span { start: 10, end: 4 }, Span { start: 10, end: 5 }) == :stays
}

test "a fixed handover only holds for a birth on the due Monday or the weekend before it" {
  expect outlook(example(due_date)) == [
    Outlook { first: date("2027-02-01"), last: date("2027-06-04"), verdict: :needs_a_look },
    Outlook { first: date("2027-06-05"), last: date("2027-06-07"), verdict: :holds },
    Outlook { first: date("2027-06-08"), last: date("2027-06-28"), verdict: :needs_fixing },
  ]
}

test "a plan that's all tied to the birth holds for any date, with the overlap that it chose" {
  tied = plan_with([(:mother, :after_birth(0, 100), 100), (:partner, :after_birth(90, 50), 100)])
  expect outlook(tied).map(run => run.verdict) == [:holds]
}

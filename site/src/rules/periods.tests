import json
import ./fixtures {
  after, date, dates, daycare_plan, daycare_plan_with_rest, due_date, ending_by, fixed,
  fixed_daycare_plan, handover_plan, paid_after, paid_from, planned, rows, tied,
}
import ./outcome { work_out }
import ./plan { read_plan }

test "a period tied to the birth follows it, and keeps its length" {
  timing = tied(5, 10)
  expect timing.span(due_date, due_date) == dates("2027-06-14", "2027-06-25")
  expect timing.span(due_date, date("2027-05-26")) == dates("2027-06-02", "2027-06-15")
}

test "after a birth on a weekend, leave starts on the Monday" {
  born = date(each("2027-05-29", "2027-05-30"))
  expect tied(0, 5).span(due_date, born) == dates("2027-05-31", "2027-06-04")
}

test "fixed dates stay put" {
  born = date(each("2027-03-01", "2027-06-07", "2027-06-25"))
  expect fixed("2027-12-01", "2027-12-24").span(due_date, born) == dates("2027-12-01", "2027-12-24")
}

test "leave until the birth is cut short, drawn out or dropped" {
  timing = Timing.until_birth(15)
  expect timing.span(due_date, due_date) == dates("2027-05-17", "2027-06-04")
  expect timing.span(due_date, date("2027-05-19")) == dates("2027-05-17", "2027-05-18")
  expect timing.span(due_date, date("2027-06-10")) == dates("2027-05-17", "2027-06-09")
  expect timing.span(due_date, date("2027-05-03")).length() == 0
}

test "a latest last day cuts off the days that a late birth pushes past it, and they cost nothing" {
  var made = daycare_plan()
  expect rows(planned(made)) == [
    "15 Sep 2027 – 28 Mar 2028, 75 reserved days, 65 shared days",
    "29 Mar – 25 Jul 2028, 75 reserved days, 10 shared days",
  ]
  late = work_out(made, date("2027-09-29"))
  expect rows(late)[1] == "12 Apr – 31 Jul 2028, 75 reserved days, 4 shared days"
  expect late.findings == [] and late.ledger.left.shared == 100
  made.put_period(Period(3, :partner, after(2, 85), 100))
  expect rows(work_out(made, date("2027-09-29")))[1]
    == "12 Apr – 8 Aug 2028, 75 reserved days, 5 shared days, 5 unpaid days"
}

test "a latest last day on a weekend cuts to the Friday, and an early birth gives the length back" {
  made = daycare_plan(last: each("2028-07-14", "2028-07-15", "2028-07-16"))
  expect rows(planned(made))[1] == "29 Mar – 14 Jul 2028, 75 reserved days, 3 shared days"
  expect planned(made).ledger.left.shared == 1200
  expect work_out(made, date("2027-09-01")).span_of(3) == dates("2028-03-15", "2028-07-11")
}

test "a latest last day stops a paid-days period, whose follower starts there and uses the days" {
  made = ending_by(handover_plan(), 2, "2028-02-29")
  expect rows(planned(made)) == [
    "15 Sep 2027 – 29 Feb 2028, 75 reserved days, 45 shared days",
    "1 Mar – 1 Aug 2028, 75 reserved days, 35 shared days",
  ]
  both = planned(ending_by(made, 3, "2028-06-30"))
  expect rows(both)[1] == "1 Mar – 30 Jun 2028, 75 reserved days, 13 shared days"
  expect both.ledger.left.shared == 2200
}

test "a period that would start after its latest last day has no days, and that's nothing to fix" {
  var made = daycare_plan_with_rest()
  expect rows(planned(made))[2] == "26 – 31 Jul 2028, 4 shared days"
  late = work_out(made, date("2027-09-29"))
  expect rows(late)[2] == "No days" and late.findings == []

  // Its follower counts from where it would have started, and not from the date.
  made.add_period(:partner, after(4, 1, wait: 1), 100)
  expect ending_by(made, 4, "2028-01-01").span_of(5) == dates("2028-07-27", "2028-07-27")
}

test "a paid-days period that starts in time and can't be paid is still something to fix" {
  (last, problems) = each(("2028-08-01", 0), ("2028-08-02", 1))
  var made = handover_plan()
  made.add_period(:mother, paid_after(3), 100, ends_by: date(last))
  expect made.span_of(4).is_empty() and planned(made).problem_count() == problems
}

test "days that a latest last day cuts off one period don't stop a paid-days period" {
  var made = handover_plan()
  timing = each(fixed("2028-03-06", "2028-03-17"), paid_from("2028-03-06"))
  made.add_period(:mother, timing, 100, ends_by: date("2028-03-05"))
  expect rows(planned(made)) == rows(planned(handover_plan())) + ["No days"]
}

test "a follower keeps its latest last day and its typed length when its leader is removed" {
  var moving = daycare_plan(), pinned = fixed_daycare_plan("2027-12-31")
  moving.remove_period(2)
  expect moving.period(3) == Period(3, :partner, tied(0, 85), 100, ends_by: date("2028-07-31"))
  pinned.remove_period(2)
  expect pinned.period(3)?.timing == fixed("2027-09-15", "2028-01-11")
  expect pinned.span_of(3) == dates("2027-09-15", "2027-12-31")
}

test "a saved latest last day is read, unless it's out of range or on leave until the birth" {
  text = json.encode(daycare_plan())
  expect read_plan(text) == daycare_plan()
  expect read_plan(text.replace(`"next_id":4`, `"next_id":9000000000`)) == daycare_plan()
  for last in ["2000-01-01", "2099-12-31"] {
    expect read_plan(text.replace("2028-07-31", last)) == daycare_plan(last: last)
  }

  for last in ["1999-12-31", "2100-01-01"] {
    expect read_plan(text.replace("2028-07-31", last)) is none
  }

  expect read_plan(text.replace(`"id":1,`, `"id":1,"ends_by":"2028-07-31",`)) is none
}

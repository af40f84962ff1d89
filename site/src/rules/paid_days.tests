import ./checks { Finding }
import ./fixtures {
  after, date, dates, fixed, handover_plan, paid_after, paid_from, paid_from_birth, planned,
  pregnancy_leave_and, rows, tied,
}
import ./outcome { work_out }
import ./periods { Period }

const partners_quota = "19 Apr – 1 Aug 2028, 75 reserved days"

test "the mother stays home until her days are used, and then the partner takes over" {
  var made = handover_plan()
  expect rows(planned(made))
    == ["15 Sep 2027 – 18 Apr 2028, 75 reserved days, 80 shared days", partners_quota]
  expect planned(made).findings == []
  made.rate = :reduced
  expect [2, 3].map(id => made.span_of(id))
    == [dates("2027-09-15", "2028-06-14"), dates("2028-06-15", "2028-10-25")]
}

test "the ends of paid-days periods are worked out afresh for each birth" {
  made = handover_plan()
  late = work_out(made, date("2027-09-22"))
  expect late.ledger.cost_of_period(1).paid.shared == 500
  expect rows(late)
    == ["22 Sep 2027 – 18 Apr 2028, 75 reserved days, 75 shared days", partners_quota]
  expect rows(work_out(made, date("2027-09-01"))) == [
    "1 Sep 2027 – 4 Apr 2028, 75 reserved days, 80 shared days",
    "5 Apr – 18 Jul 2028, 75 reserved days",
  ]
  expect rows(work_out(made, date("2027-07-21")))
    == ["21 Jul 2027 – 18 Apr 2028, 75 reserved days, 120 shared days", partners_quota]
}

test "days that are kept back go to a later period, and never hold back a parent's own" {
  worked = planned(handover_plan(kept_back: 20, partners_share: 60))
  expect rows(worked) == [
    "15 Sep 2027 – 21 Mar 2028, 75 reserved days, 60 shared days",
    "22 Mar – 27 Oct 2028, 75 reserved days, 19.8 shared days",
  ]
  expect worked.ledger.left.shared == 20
  expect rows(planned(handover_plan(kept_back: 200))) == [
    "15 Sep – 28 Dec 2027, 75 reserved days",
    "29 Dec 2027 – 1 Aug 2028, 75 reserved days, 80 shared days",
  ]
}

test "when both draw on the pool, the mother is first on its last day" {
  worked = planned(pregnancy_leave_and([
    (:mother, tied(0, 75), 100), (:mother, paid_after(2), 70),
    (:partner, paid_after(2), 70),
  ]))
  expect rows(worked)[1..] == [
    "29 Dec 2027 – 31 May 2028, 77.7 shared days",
    "29 Dec 2027 – 30 May 2028, 75 reserved days, 2 shared days",
  ]
  expect worked.ledger.left.shared == 30
}

test "a paid-days period ends for good at another of the parent's periods" {
  var made = handover_plan()
  made.add_period(:mother, fixed("2028-03-06", "2028-03-17"), 100)
  expect rows(planned(made)) == [
    "15 Sep 2027 – 3 Mar 2028, 75 reserved days, 48 shared days",
    "6 Mar – 18 Jul 2028, 75 reserved days, 22 shared days",
    "6 – 17 Mar 2028, 10 shared days",
  ]
  expect planned(made).findings
    == [Finding { issue: :both_home, span: dates("2028-03-06", "2028-03-17") }]
}

test "a paid-days period with no days has to be fixed, by keeping days back all the way to it" {
  var made = handover_plan()
  made.add_period(:mother, paid_after(3), 100)
  starved = Finding { issue: :starved(:mother, 4), span: dates("2028-08-02", "2028-08-02") }
  expect planned(made).findings == [starved] and planned(made).problem_count() == 1
  made.put_period(Period(2, :mother, paid_from_birth(kept_back: 10), 100))
  expect rows(planned(made)) == [
    "15 Sep 2027 – 4 Apr 2028, 75 reserved days, 70 shared days",
    "5 Apr – 1 Aug 2028, 75 reserved days, 10 shared days",
    "No days",
  ]
  made.put_period(Period(3, :partner, paid_after(2, kept_back: 10), 100))
  expect rows(planned(made))[1..]
    == ["5 Apr – 18 Jul 2028, 75 reserved days", "19 Jul – 1 Aug 2028, 10 shared days"]
  expect planned(made).findings == []
}

test "the followers of a period with no days count from where it would have started" {
  made = pregnancy_leave_and([
    (:mother, paid_from_birth(), 100),
    (:mother, paid_after(2, wait: 5), 100),
    (:partner, after(3, 5, wait: 1), 100),
  ])
  expect rows(planned(made))[1..] == ["No days", "27 Apr – 3 May 2028, 5 reserved days"]
}

test "paid days end at 785 weekdays or the third birthday, and a start that's too early gets none" {
  var made =
    pregnancy_leave_and([(:mother, paid_from("2027-07-01"), 1), (:partner, paid_from_birth(), 1)])
  made.remove_period(1)
  expect made.span_of(2).length() == 785 and made.span_of(3) == dates("2027-09-15", "2030-09-13")
  made.put_period(Period(3, :partner, paid_from("2027-09-14"), 1))
  expect made.span_of(3).is_empty()
}

test "of two paid-days periods, the later takes over, and on the same start the first added wins" {
  later = (Parent.mother, paid_from("2028-01-03"), 50)
  worked = planned(pregnancy_leave_and([
    later,
    (:mother, paid_from_birth(), 100),
    (:mother, paid_from_birth(), 80),
  ]))
  expect rows(worked) == [
    "3 Jan – 3 Aug 2028, 77 shared days",
    "15 Sep – 31 Dec 2027, 75 reserved days, 3 shared days",
    "No days",
  ]
}

test "a paid-days period doesn't give way to one that can't be paid, or that its follower stops" {
  first = (Parent.mother, paid_from_birth(), 100)
  whole: List<Text> = ["15 Sep 2027 – 18 Apr 2028, 75 reserved days, 80 shared days", "No days"]
  expect rows(planned(pregnancy_leave_and([
    first,
    (:mother, paid_from("2028-01-03", kept_back: 77), 100),
  ]))) == whole
  worked = planned(pregnancy_leave_and([
    first,
    (:mother, paid_from("2028-01-03"), 100),
    (:mother, after(2, 1), 100),
  ]))
  expect rows(worked)[..2] == whole
}

test "the partner doesn't give way if the mother, in following, would take the day's pay" {
  // On February 10, the pool has just one day more than the partner's second period keeps back.
  worked = planned(pregnancy_leave_and([
    (:mother, tied(0, 30), 100),
    (:partner, paid_from_birth(offset: 30), 100),
    (:partner, paid_from("2028-02-10", kept_back: 78), 100),
    (:mother, after(3, 50), 100),
    (:mother, tied(30, 45), 100),
  ]))
  expect rows(worked)[1..3]
    == ["27 Oct 2027 – 30 May 2028, 75 reserved days, 80 shared days", "No days"]
}

test "a paid-days period stays ended, even if the follower that starts leaves enough for its day" {
  // If the partner went on, so would the mother's 70%, and the pool couldn't pay for both.
  worked = planned(pregnancy_leave_and([
    (:mother, tied(0, 75), 100), (:mother, paid_after(2), 70),
    (:partner, paid_after(2), 70), (:mother, after(4, 1), 10),
  ]))
  expect rows(worked)[1..] == [
    "29 Dec 2027 – 30 May 2028, 77 shared days",
    "29 Dec 2027 – 30 May 2028, 75 reserved days, 2 shared days",
    "31 May 2028, 0.1 shared days",
  ]
  expect worked.ledger.left.shared == 90
}

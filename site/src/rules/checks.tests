import ./fixtures { date, dates, fixed, plan_with, tied }
import ./outcome { work_out }
import ./periods { Timing }
import ./scheme { Share }

const recovery: (Parent, Timing, Share) = (:mother, tied(0, 30), 100)

fn found(requests: [(Parent, Timing, Share)], born: Str = "2027-06-07") -> List<(Issue, Span)> {
  work_out(plan_with(requests), date(born)).findings.map(it => (it.issue, it.span))
}

test "with no leave, only the mother's recovery is missing" {
  expect found([]) == [(:short_recovery, dates("2027-06-07", "2027-07-16"))]
}

test "a handover on fixed dates is checked again for each birth" {
  requests = [recovery, (:partner, fixed("2027-07-19", "2027-07-30"), 100)]
  expect found(requests) == []
  expect found(requests, born: "2027-06-02") == [(:nobody_home, dates("2027-07-14", "2027-07-16"))]
  expect found(requests, born: "2027-06-09") == [(:both_home, dates("2027-07-19", "2027-07-20"))]
}

test "part-time leave is an overlap or a gap unless the shares make a whole day" {
  requests = [
    recovery,
    (:mother, tied(30, 15), 60),
    (:partner, tied(30, 5), 39),
    (:partner, tied(35, 5), 40),
    (:partner, tied(40, 5), 41),
  ]
  expect found(requests) == [
    (:partly_covered, dates("2027-07-19", "2027-07-23")),
    (:both_home, dates("2027-08-02", "2027-08-06")),
  ]
}

test "what must be fixed is listed before an earlier warning" {
  expect found([recovery, (:partner, tied(0, 1), 100), (:mother, tied(28, 2), 50)]) == [
    (:asked_twice(:mother), dates("2027-07-15", "2027-07-16")),
    (:both_home, dates("2027-06-07", "2027-06-07")),
  ]
}

test "leave outside the scheme's dates is flagged as that, and not as a lack of days" {
  expect found([
    recovery,
    (:mother, fixed("2027-03-12", "2027-03-15"), 100),
    (:partner, fixed("2027-06-04", "2027-06-04"), 100),
    (:partner, fixed("2030-06-06", "2030-06-07"), 100),
  ])
    == [
      (:too_early(:mother), dates("2027-03-12", "2027-03-12")),
      (:too_early(:partner), dates("2027-06-04", "2027-06-04")),
      (:too_late(:partner), dates("2030-06-07", "2030-06-07")),
      (:stops_before_birth, dates("2027-03-16", "2027-06-04")),
      (:nobody_home, dates("2027-07-19", "2030-06-05")),
    ]
}

test "the days past the end of the allowances are flagged" {
  expect found([(:mother, tied(0, 157), 100)])
    == [(:out_of_days(:mother), dates("2028-01-10", "2028-01-11"))]
}

test "either parent's leave is too late from the third birthday, even with no paid days left" {
  parent = each(Parent.mother, Parent.partner)
  issues = found([recovery, (parent, tied(30, 756), 100)])
  ran_out = if parent == :mother { "2028-01-10" } else { "2028-02-21" }
  expect issues == [
    (:too_late(parent), dates("2030-06-07", "2030-06-10")),
    (:out_of_days(parent), dates(ran_out, "2030-06-06")),
  ]
}

import ./fixtures {
  date, daycare_plan, daycare_plan_with_rest, due_date, ending_by, fixed, overdue_leave_plan,
  plan_with, tied,
}
import ./obstacles { obstacles }
import ./plan { example }

const today = date("2027-07-01")

test "each employer hears of its own employee's periods, and no others" {
  all = notices(Listing(example(due_date)))
  expect all.map(it => it.job.employer)
    == ["Fjordvik Sykehus", "Nordlys Arkitekter", "Bryggen Fagskole"]
  expect all.map(it => it.entries.map(entry => entry.period.id))
    == [[1, 2, 3], [4, 5, 6], [4, 5, 6]]
  expect (all[0].hand_in_by(), all[0].back_on()) == (date("2027-04-19"), date("2028-01-31"))
}

expect hours_at_work(Job { hours: 37.5 }, 60) == 15
expect hours_at_work(Job { hours: 37.5 }, 33) == 25.13

test "a notice runs to the parent's last day, even if that's in a period that starts earlier" {
  plan = plan_with([(:partner, tied(10, 5), 100), (:partner, tied(5, 20), 50)])
  expect notices(Listing(plan)).map(it => (it.parent, it.hand_in_by(), it.back_on()))
    == [(Parent.partner, date("2027-05-17"), date("2027-07-12"))]
}

test "leave that has no days yet sets no deadline or day of return, and makes no notice alone" {
  var plan = overdue_leave_plan()
  plan.remove_period(3)
  plan.remove_period(1)
  expect notices(Listing(plan)) == [] and obstacles(Listing(plan), today) == [:problems(1)]

  var earlier = copy plan, later = plan
  earlier.add_period(:mother, fixed("2027-08-25", "2027-08-27"), 100)
  later.add_period(:mother, tied(5, 5), 100)
  expect (notices(Listing(earlier)) + notices(Listing(later))).map(
    it => (it.hand_in_by(), it.back_on())
  ) == [(date("2027-07-28"), date("2027-08-30")), (date("2027-08-25"), date("2027-09-29"))]
}

test "a standby period alone makes a notice, which needs an employer, until the birth is entered" {
  var plan = daycare_plan(last: "2028-03-26")
  expect obstacles(Listing(plan), today) == []
  expect notices(Listing(plan))[1..].map(it => (it.job.employer, it.hand_in_by(), it.back_on()))
    == [("Biblioteket", date("2028-02-25"), date("2028-03-27"))]
  plan.partner.jobs[0].employer = ""
  expect obstacles(Listing(plan), today) == [:no_employer(:partner)]
  plan.set_dates(date("2027-09-15"), date("2027-09-15"))
  expect Listing(plan).entries.map(it => it.period.id) == [1, 2]
    and obstacles(Listing(plan), date("2027-10-01")) == []
}

test "beside other leave, a standby period sets no deadline or day of return" {
  plan = ending_by(daycare_plan_with_rest(), 4, "2028-07-25")
  hers = notices(Listing(plan))[0]
  expect hers.entries.map(entry => entry.period.id) == [1, 2, 4]
  expect (hers.hand_in_by(), hers.back_on()) == (date("2027-07-28"), date("2028-03-29"))
}

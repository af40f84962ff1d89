import ./fixtures {
  after, date, daycare_plan, due_date, ending_by, fixed, fixed_daycare_plan, paid_from, plan_with,
  pregnancy_leave_and, tied,
}
import ./notices { notices }
import ./plan { example }
import ./scheme { Parent }

fn listed(plan: Plan) -> List<Int> { Listing(plan).entries.map(it => it.period.id) }

test "leave that an early birth has dropped isn't applied for" {
  var plan = example(due_date)
  plan.set_dates(due_date, date("2027-05-03"))
  expect listed(plan) == [2, 4, 3, 5, 6]
}

test "leave that has no days yet goes before either parent's leave that starts on its day" {
  plan = plan_with([
    (:partner, tied(0, 10), 100),
    (:mother, fixed("2027-06-05", "2027-06-07"), 100),
    (:mother, :until_birth(0), 100),
    (:mother, fixed("2027-06-04", "2027-06-04"), 100),
  ])
  expect listed(plan) == [4, 3, 2, 1]
}

test "a period with no days by the due date is listed just if some birth would give it one" {
  // The earliest birth is on May 12, and then the partner would start on November 24.
  expect listed(daycare_plan(last: "2027-11-24")) == [1, 2, 3]
  for plan in [daycare_plan(last: "2027-11-23"), fixed_daycare_plan("2028-03-28")] {
    expect listed(plan) == [1, 2] and notices(Listing(plan)).map(it => it.parent) == [Parent.mother]
  }
}

test "a period is on standby if only a late birth makes room for it" {
  // The partner's paid days last until May 10, and each day of waiting for the baby takes one.
  var plan =
    pregnancy_leave_and([(:mother, tied(0, 30), 100), (:partner, paid_from("2027-10-07"), 100)])
  plan.add_period(:mother, after(3, 5), 100, ends_by: date(each("2028-05-10", "2028-04-20")))
  expect plan.span_of(4).is_empty() and listed(plan) == [1, 2, 3, 4]
  expect listed(ending_by(plan, 4, "2028-04-19")) == [1, 2, 3]
}

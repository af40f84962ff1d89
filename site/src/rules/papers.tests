import ./fixtures {
  after, date, daycare_plan, daycare_plan_with_rest, due_date, ending_by, fixed, fixed_daycare_plan,
  overdue_leave_plan, paid_from, plan_with, pregnancy_leave_and, tied,
}
import ./periods { Timing }
import ./plan { example }

const today = date("2027-07-01")

test "each employer hears of its own employee's periods, and no others" {
  all = notices(example(due_date))
  expect all.map(it => it.job.employer)
    == ["Fjordvik Sykehus", "Nordlys Arkitekter", "Bryggen Fagskole"]
  expect all.map(it => it.periods.map(period => period.id)) == [[1, 2, 3], [4, 5, 6], [4, 5, 6]]
  expect (all[0].hand_in_by(), all[0].back_on()) == (date("2027-04-19"), date("2028-01-31"))
}

test "leave that an early birth has dropped isn't applied for" {
  var plan = example(due_date)
  plan.set_dates(due_date, date("2027-05-03"))
  expect applied_for(plan).map(period => period.id) == [2, 4, 3, 5, 6]
}

test "leave that has no days yet goes before either parent's leave that starts on its day" {
  plan = plan_with([
    (:partner, tied(0, 10), 100),
    (:mother, fixed("2027-06-05", "2027-06-07"), 100),
    (:mother, :until_birth(0), 100),
    (:mother, fixed("2027-06-04", "2027-06-04"), 100),
  ])
  expect applied_for(plan).map(period => period.id) == [4, 3, 2, 1]
}

test "leave that has no days yet sets no deadline or day of return, and makes no notice alone" {
  var plan = overdue_leave_plan()
  plan.remove_period(3)
  plan.remove_period(1)
  expect notices(plan) == [] and obstacles(plan, today) == [:problems(1)]

  var earlier = copy plan, later = plan
  earlier.add_period(:mother, fixed("2027-08-25", "2027-08-27"), 100)
  later.add_period(:mother, tied(5, 5), 100)
  expect (notices(earlier) + notices(later)).map(it => (it.hand_in_by(), it.back_on()))
    == [(date("2027-07-28"), date("2027-08-30")), (date("2027-08-25"), date("2027-09-29"))]
}

expect hours_at_work(Job { hours: 37.5 }, 60) == 15
expect hours_at_work(Job { hours: 37.5 }, 33) == 25.13

test "only a parent who takes leave has to name an employer" {
  plan = plan_with([(:mother, tied(0, 29), 100)])
  expect obstacles(plan, today)
    == [:no_name(:mother), :no_employer(:mother), :no_name(:partner), :problems(1)]
}

fn obstacles_after_adding(parent: Parent, timing: Timing, share: Share) -> List<Obstacle> {
  var plan = example(due_date)
  plan.add_period(parent, timing, share)
  obstacles(plan, today)
}

test obstacles_after_adding {
  // One day that breaks the scheme holds the papers back.
  :mother, tied(169, 1), 1                        => [:problems(1)]
  :partner, tied(9, 1), 1                         => [:problems(1)]
  :mother, fixed("2027-03-12", "2027-03-12"), 1   => [:problems(1)]
  :partner, fixed("2027-06-04", "2027-06-04"), 1  => [:problems(1)]
  :mother, fixed("2030-06-07", "2030-06-07"), 1   => [:problems(1)]
  :partner, fixed("2030-06-07", "2030-06-07"), 1  => [:problems(1)]

  // The first and last days of the scheme don't, and nor do gaps, both at home or unpaid days.
  :mother, fixed("2027-03-15", "2027-03-15"), 100 => []
  :mother, fixed("2030-06-06", "2030-06-06"), 50  => []
  :mother, tied(170, 100), 100                    => []
}

test "papers that were ready are drafts again if the real birth makes periods overlap" {
  var plan = example(due_date)
  expect obstacles(plan, today) == []
  plan.set_dates(due_date, date("2027-06-08"))
  expect obstacles(plan, today) == [:problems(1)]
}

test "a birth holds the papers back until its day, and a due date never does" {
  var plan = example(due_date)
  expect obstacles(plan, date("2027-06-04")) == []
  plan.set_dates(due_date, date("2027-06-06"))
  for day in ["1970-01-01", "2027-06-05"] { expect obstacles(plan, date(day)) == [:future_birth] }
  for day in ["2027-06-06", "2400-01-01"] { expect obstacles(plan, date(day)) == [] }
}

test "spaces aren't a name, and a second job needs its employer too" {
  var plan = example(due_date)
  plan.partner.name = "  "
  plan.partner.jobs[1].employer = " "
  expect obstacles(plan, today) == [:no_name(:partner), :no_employer(:partner)]
}

test "a notice runs to the parent's last day, even if that's in a period that starts earlier" {
  plan = plan_with([(:partner, tied(10, 5), 100), (:partner, tied(5, 20), 50)])
  expect notices(plan).map(it => (it.parent, it.hand_in_by(), it.back_on()))
    == [(Parent.partner, date("2027-05-17"), date("2027-07-12"))]
}

// The marks of the three periods, and of a fourth that follows the third.
fn marks(take plan: Plan) -> List<Certainty> {
  plan.add_period(:mother, after(3, 5), 100)
  plan.periods.map(period => certainty(plan, period))
}

test "a latest last day may change its period and the followers, unless the dates are fixed" {
  expect marks(daycare_plan()) == [Certainty.ends_at_birth, :moves, :may_change, :may_change]
  pinned = ending_by(fixed_daycare_plan("2028-06-30"), 2, "2028-03-01")
  expect marks(pinned)[1..] == [Certainty.fixed, :fixed, :fixed]
  paid = Period(3, :partner, paid_from("2028-03-29"), 100, ends_by: date("2028-06-30"))
  expect marks(pinned.with_period(paid).0)[1..] == [Certainty.fixed, :may_change, :may_change]
}

fn listed(plan: Plan) -> List<Int> { applied_for(plan).map(period => period.id) }

test "a period with no days by the due date is listed just if some birth would give it one" {
  // The earliest birth is on May 12, and then the partner would start on November 24.
  expect listed(daycare_plan(last: "2027-11-24")) == [1, 2, 3]
  for plan in [daycare_plan(last: "2027-11-23"), fixed_daycare_plan("2028-03-28")] {
    expect listed(plan) == [1, 2] and notices(plan).map(it => it.parent) == [Parent.mother]
  }
}

test "a period is on standby if only a late birth makes room for it" {
  // The partner's paid days last until May 10, and each day of waiting for the baby takes one.
  var plan =
    pregnancy_leave_and([(:mother, tied(0, 30), 100), (:partner, paid_from("2027-10-07"), 100)])
  plan.add_period(:mother, after(3, 5), 100, ends_by: date(each("2028-05-10", "2028-04-20")))
  expect plan.span_of(4).is_empty() and listed(plan) == [1, 2, 3, 4]
  expect listed(ending_by(plan, 4, "2028-04-19")) == [1, 2, 3]
}

test "a standby period alone makes a notice, which needs an employer, until the birth is entered" {
  var plan = daycare_plan(last: "2028-03-26")
  expect obstacles(plan, today) == []
  expect notices(plan)[1..].map(it => (it.job.employer, it.hand_in_by(), it.back_on()))
    == [("Biblioteket", date("2028-02-25"), date("2028-03-27"))]
  plan.partner.jobs[0].employer = ""
  expect obstacles(plan, today) == [:no_employer(:partner)]
  plan.set_dates(date("2027-09-15"), date("2027-09-15"))
  expect listed(plan) == [1, 2] and obstacles(plan, date("2027-10-01")) == []
}

test "beside other leave, a standby period sets no deadline or day of return" {
  plan = ending_by(daycare_plan_with_rest(), 4, "2028-07-25")
  hers = notices(plan)[0]
  expect hers.periods.map(period => period.id) == [1, 2, 4]
  expect (hers.hand_in_by(), hers.back_on()) == (date("2027-07-28"), date("2028-03-29"))
}

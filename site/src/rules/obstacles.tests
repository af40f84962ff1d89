import ./fixtures { date, due_date, fixed, plan_with, tied }
import ./periods { Timing }
import ./plan { example }
import ./scheme { Share }

const today = date("2027-07-01")

test "only a parent who takes leave has to name an employer" {
  plan = plan_with([(:mother, tied(0, 29), 100)])
  expect obstacles(Listing(plan), today)
    == [:no_name(:mother), :no_employer(:mother), :no_name(:partner), :problems(1)]
}

fn obstacles_after_adding(parent: Parent, timing: Timing, share: Share) -> List<Obstacle> {
  var plan = example(due_date)
  plan.add_period(parent, timing, share)
  obstacles(Listing(plan), today)
}

test obstacles_after_adding {
  // One day that breaks the scheme holds the papers back.
  :mother, tied(169, 1), 1                        => [:problems(1)]
  :partner, tied(9, 1), 1                         => [:problems(1)]
  :mother, fixed("2027-03-12", "2027-03-12"), 1   => [:problems(1)]
  :partner, fixed("2027-06-04", "2027-06-04"), 1  => [:problems(1)]
  :mother, fixed("2030-06-07", "2030-06-07"), 1   => [:problems(1)]
  :partner, fixed("2030-06-07", "2030-06-07"), 1  => [:problems(1)]

  // The first and last days of the scheme don't, and nor do gaps, both at home or unpaid days.
  :mother, fixed("2027-03-15", "2027-03-15"), 100 => []
  :mother, fixed("2030-06-06", "2030-06-06"), 50  => []
  :mother, tied(170, 100), 100                    => []
}

test "papers that were ready are drafts again if the real birth makes periods overlap" {
  var plan = example(due_date)
  expect obstacles(Listing(plan), today) == []
  plan.set_dates(due_date, date("2027-06-08"))
  expect obstacles(Listing(plan), today) == [:problems(1)]
}

test "a birth holds the papers back until its day, and a due date never does" {
  var plan = example(due_date)
  expect obstacles(Listing(plan), date("2027-06-04")) == []
  plan.set_dates(due_date, date("2027-06-06"))
  for day in ["1970-01-01", "2027-06-05"] {
    expect obstacles(Listing(plan), date(day)) == [:future_birth]
  }

  for day in ["2027-06-06", "2400-01-01"] { expect obstacles(Listing(plan), date(day)) == [] }
}

test "spaces aren't a name, and a second job needs its employer too" {
  var plan = example(due_date)
  plan.partner.name = "  "
  plan.partner.jobs[1].employer = " "
  expect obstacles(Listing(plan), today) == [:no_name(:partner), :no_employer(:partner)]
}

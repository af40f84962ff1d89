import ./fixtures { date, due_date, plan_with }
import ./outcome { work_out }
import ./plan { example }

test "each employer hears of its own employee's periods, and no others" {
  all = notices(example(due_date))
  expect all.map(it => it.job.employer)
    == ["Fjordvik Sykehus", "Nordlys Arkitekter", "Bryggen Fagskole"]
  expect all.map(it => it.periods.map(period => period.id)) == [[1, 2, 3], [4, 5, 6], [4, 5, 6]]
  expect (all[0].hand_in_by(), all[0].back_on()) == (date("2027-04-19"), date("2028-01-31"))
}

test "leave that an early birth has dropped isn't applied for" {
  var plan = example(due_date)
  plan.set_dates(due_date, date("2027-05-03"))
  expect applied_for(plan).map(period => period.id) == [2, 4, 3, 5, 6]
}

expect hours_at_work(Job { hours: 37.5 }, 60) == 15
expect hours_at_work(Job { hours: 37.5 }, 33) == 25.13

test "only a parent who takes leave has to name an employer" {
  plan = plan_with([(:mother, :after_birth(0, 29), 100)])
  expect obstacles(plan, work_out(plan, due_date))
    == [:no_name(:mother), :no_employer(:mother), :no_name(:partner), :problems(1)]
}

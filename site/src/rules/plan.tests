import ./fixtures { date, due_date }

test "a plan reads back as it was saved" {
  plan = example(due_date)
  expect json.decode<Plan>(json.encode(plan)) == plan
}

test "saved text that breaks a rule isn't read" {
  text = json.encode(example(due_date))
  (good, bad) =
    each((`"id":2`, `"id":1`), (`"share":60`, `"share":160`), (`"next_id":7`, `"next_id":3`))
  expect text.contains(good)
  expect json.try_decode<Plan>(text.replace(good, bad)) is none
}

test "a period that has been removed comes back under a new id" {
  var plan = example(due_date)
  period = plan.period(6) else panic("the example has six periods")
  expect plan.put_period(Period { ..period, share: 50 }) == 6
  expect plan.periods.size == 6 and plan.period(6)?.share == 50
  plan.remove_period(6)
  expect plan.put_period(period) == 7
}

test "a birth has to be near the due date" {
  var plan = Plan(due_date)
  plan.set_dates(due_date, date("2027-06-29"))
  plan.set_dates(due_date, date("2027-01-31"))
  expect plan.birth() == due_date
  born = date(each("2027-06-28", "2027-02-01"))
  plan.set_dates(due_date, born)
  expect plan.birth() == born
}

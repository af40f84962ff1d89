import ./fixtures {
  after, date, dates, due_date, every_timing_plan, every_timing_text, fixed, paid_after, planned,
  rows, saved_with_dates, saved_with_next_id,
}

test "a plan reads back as it was saved" {
  plan = example(due_date)
  expect json.decode<Plan>(json.encode(plan)) == plan
}

test "each kind of timing is saved as the text that it always has been" {
  expect json.encode(every_timing_plan()) == every_timing_text
  expect read_plan(every_timing_text) == every_timing_plan()
}

test "a plan that was saved before periods could follow each other still opens" {
  text = `{"due":"2027-06-07","rate":"full","mother":{},"partner":{},"periods":[`
    + `{"id":1,"parent":"mother","timing":{"until_birth":15},"share":100},`
    + `{"id":2,"parent":"mother","timing":{"after_birth":[0,120]},"share":60},`
    + `{"id":6,"parent":"partner","timing":{"fixed":["2028-01-31","2028-03-24"]},"share":100}`
    + `],"is_example":false,"next_id":7}`
  saved = read_plan(text) else panic("it wasn't read")
  expect saved.placed().map(it => it.span) == [
    dates("2027-05-17", "2027-06-04"), dates("2027-06-07", "2027-11-19"),
    dates("2028-01-31", "2028-03-24"),
  ]
}

test "a plan that was saved before latest last days opens with the same dates and charges" {
  text = `{"due":"2027-09-15","rate":"full","mother":{},"partner":{},"periods":[`
    + `{"id":1,"parent":"mother","timing":{"until_birth":15},"share":100},`
    + `{"id":2,"parent":"mother","timing":{"while_paid":[{"after_birth":0},20]},"share":100},`
    + `{"id":3,"parent":"partner","timing":{"after_period":[{"leader":2,"wait":1},85]},"share":60}`
    + `],"is_example":false,"next_id":4}`
  expect rows(planned(read_plan(text) else panic("it wasn't read"))) == [
    "15 Sep 2027 – 21 Mar 2028, 75 reserved days, 60 shared days",
    "23 Mar – 19 Jul 2028, 51 reserved days",
  ]
}

test "a plan whose ids have run out is numbered afresh, and keeps all else" {
  text = saved_with_next_id(Int.max_value()).replace(`"id":3`, `"id":9000000000`)
  expect text.contains("9000000000")
  expect read_plan(text) == example(due_date)
}

test "saved text that breaks a rule isn't read" {
  text = json.encode(example(due_date))
  (good, bad) = each(
    (`"id":2`, `"id":1`),
    (`"share":60`, `"share":160`),
    (`"next_id":7`, `"next_id":3`),
    (`"id":1,"parent":"mother"`, `"id":1,"parent":"partner"`),
  )
  expect text.contains(good)
  expect json.try_decode<Plan>(text.replace(good, bad)) is none
}

test "saved dates that the form would refuse aren't read" {
  (first, last) = each(
    ("2029-01-01", "2028-12-01"),
    ("2000-01-01", "2099-12-31"),
    ("2028-02-01", "2028-01-31"),
    ("2028-02-05", "2028-02-06"),  // This is a weekend.
    ("2027-06-04", "2030-06-07"),  // This is 786 weekdays.
  )
  expect json.try_decode<Plan>(saved_with_dates(first, last)) is none
}

test "the shortest and the longest dates that the form takes are read" {
  (first, last) =
    each(("2028-02-01", "2028-02-01"), ("2028-02-05", "2028-02-07"), ("2027-06-05", "2030-06-09"))
  expect json.decode<Plan>(saved_with_dates(first, last)).period(6)?.timing == fixed(first, last)
}

test "a period that has been removed comes back under a new id" {
  var plan = example(due_date)
  period = plan.period(6) else panic("the example has six periods")
  expect plan.put_period(Period(6, period.parent, period.timing, 50)) == 6
  expect plan.periods.size == 6 and plan.period(6)?.share == 50
  plan.remove_period(6)
  expect plan.put_period(period) == 7
}

test "a birth has to be near the due date" {
  var plan = Plan(due_date)
  plan.set_dates(due_date, date("2027-06-29"))
  plan.set_dates(due_date, date("2027-01-31"))
  expect plan.birth() == due_date
  born = date(each("2027-06-28", "2027-02-01"))
  plan.set_dates(due_date, born)
  expect plan.birth() == born
}

test "the date fields offer just the dates that a plan takes" {
  var plan = Plan(due_date)
  expect plan.birth_limits() == (date("2027-02-01"), date("2027-06-28"))
  plan.set_dates(due_date, due_date)
  expect plan.due_date_limits() == (date("2027-05-17"), date("2027-10-11"))
  expect Plan(first_plan_date).birth_limits() == (date("2000-01-01"), date("2000-01-22"))
  expect Plan(last_plan_date).birth_limits() == (date("2099-08-27"), date("2099-12-31"))
}

type Id = Int where 1 <= it <= 8

type Edit =
  | move(Id, i16)
  | stretch(Id, i16)
  | repeat(Id)
  | follow(Id, leader: Id, lasts_while_paid: Bool)
  | remove(Id)
  | give_birth(i8)
  | rename(Text)

test "a plan still reads back after any edits" (edits: List<Edit>) {
  var plan = example(due_date)
  for next in edits {
    match next {
      :move(id, days) => plan.put_period((plan.period(id) else continue).moved(days))
      :stretch(id, days) => plan.put_period((plan.period(id) else continue).stretched(days))
      :repeat(id) => plan.add_period(:mother, plan.period(id)?.timing else continue, 50)
      :follow(id, leader, lasts_while_paid) => {
        period = Period(
          id,
          :partner,
          if lasts_while_paid { paid_after(leader) } else { after(leader, 9) },
          100,
        )
        if plan.can_take(period) { plan.put_period(period) }
      }
      :remove(id) => plan.remove_period(id)
      :give_birth(shift) => plan.set_dates(due_date, add_days(due_date, shift))
      :rename(name) => plan.partner.name = name
    }

    expect json.decode<Plan>(json.encode(plan)) == plan
  }
}

import ./fixtures { date }

test "the two rates give 49 weeks, or 61 weeks and a day" {
  due = date("2027-06-07")
  expect terms(:full, due, due).granted.total() == 49 * 5 * 100
  expect terms(:reduced, due, due).granted.total() == (61 * 5 + 1) * 100
}

test "only a birth that's more than seven weeks early adds days" {
  due = date("2027-06-09")
  expect terms(:full, due, date("2027-04-21")).granted.shared == 8000
  expect terms(:full, due, date("2027-04-20")).granted.shared == 8000 + 3600
  expect terms(:full, due, date("2027-06-20")).granted.shared == 8000
}

test "leave may run up to the day before the third birthday" {
  given = terms(:full, date("2027-06-07"), date("2027-06-04"))
  expect given.window(:mother) == Span.between(date("2027-03-15"), date("2030-06-03"))
  expect given.window(:partner) == Span.between(date("2027-06-04"), date("2030-06-03"))
}

test "a mother may take leave from the birth, however early it is" {
  given = terms(:full, date("2027-06-07"), date("2027-02-22"))
  expect given.window(:mother).first_date() == date("2027-02-22")
}

test "a child born on February 29 turns three on February 28" {
  born = date("2028-02-29")
  expect terms(:full, born, born).window(:partner).last_date() == date("2031-02-27")
}

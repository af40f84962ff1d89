import ./fixtures { date, dates, due_date, fixed }

test "a period tied to the birth follows it, and keeps its length" {
  timing = Timing.after_birth(5, 10)
  expect timing.span(due_date, due_date) == dates("2027-06-14", "2027-06-25")
  expect timing.span(due_date, date("2027-05-26")) == dates("2027-06-02", "2027-06-15")
}

test "after a birth on a weekend, leave starts on the Monday" {
  born = date(each("2027-05-29", "2027-05-30"))
  expect Timing.after_birth(0, 5).span(due_date, born) == dates("2027-05-31", "2027-06-04")
}

test "fixed dates stay put" {
  born = date(each("2027-03-01", "2027-06-07", "2027-06-25"))
  expect fixed("2027-12-01", "2027-12-24").span(due_date, born) == dates("2027-12-01", "2027-12-24")
}

test "leave until the birth is cut short, drawn out or dropped" {
  timing = Timing.until_birth(15)
  expect timing.span(due_date, due_date) == dates("2027-05-17", "2027-06-04")
  expect timing.span(due_date, date("2027-05-19")) == dates("2027-05-17", "2027-05-18")
  expect timing.span(due_date, date("2027-06-10")) == dates("2027-05-17", "2027-06-09")
  expect timing.span(due_date, date("2027-05-03")).length() == 0
}

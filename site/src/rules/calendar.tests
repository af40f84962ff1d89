import ./fixtures { date }

test "a weekend belongs to the Monday after it" {
  monday = date("2027-06-07")
  expect date_of(weekday_from(date("2027-06-05"))) == monday
  expect date_of(weekday_from(date("2027-06-06"))) == monday
  expect date_of(weekday_from(monday)) == monday
  expect weekday_after(date("2027-06-04")) == weekday_from(monday)
}

test "a span has the weekdays that a walk through its dates finds" (offset: u16, days: u8) {
  first = add_days(date("1960-01-01"), offset)
  last = add_days(first, days)
  span = Span.between(first, last)
  weekdays = first.through(last).filter(day => day.weekday() <= 5)
  expect List.filled_by(span.length(), i => date_of(span.start + i)) == weekdays
}

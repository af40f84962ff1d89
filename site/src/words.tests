import ./rules/fixtures

expect [0, 5, 50, 100, 7490, 7505].map(days)
  == ["0 days", "0.05 days", "0.5 days", "1 day", "74.9 days", "75.05 days"]

expect [0, 1, 5, 6, 14].map(length)
  == ["0 days", "1 day", "1 week", "1 week 1 day", "2 weeks 4 days"]

expect dates(fixtures.dates("2027-06-05", "2027-06-06")) == "No days"
expect dates(fixtures.dates("2027-06-07", "2027-06-07")) == "7 Jun 2027"
expect dates(fixtures.dates("2027-06-05", "2027-06-13")) == "7 – 11 Jun 2027"
expect dates(fixtures.dates("2027-06-07", "2027-07-01")) == "7 Jun – 1 Jul 2027"
expect dates(fixtures.dates("2027-06-07", "2028-06-07")) == "7 Jun 2027 – 7 Jun 2028"

test "parents who can't be told apart by name go by their roles" {
  var family = Plan(fixtures.due_date)
  family.mother.name = " Kim Berg"
  expect Parent.all.map(parent => name(family, parent)) == ["Kim", "Partner"]
  family.partner.name = "Kim Dahl"
  expect Parent.all.map(parent => name(family, parent)) == ["Mother", "Partner"]
}

test "a name that's the other parent's role doesn't make the two alike" {
  var family = Plan(fixtures.due_date)
  family.partner.name = "Mother 2"
  expect Parent.all.map(parent => name(family, parent)) == ["Mother", "Partner"]
}

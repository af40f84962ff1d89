import ./fixtures { date, dates, due_date, plan_with, tied }
import ./scheme { Amounts }

test "the figures go by the real birth, and include fractions and unpaid days" {
  var made = plan_with([
    (:partner, tied(110, 300), 60),
    (:mother, tied(0, 109), 70),
    (:mother, :until_birth(5), 100),
  ])
  made.set_dates(due_date, date("2027-05-31"))
  applied = figures(Listing(made))
  expect applied.rows.map(row => (row.entry.period.id, row.entry.span))
    == [(2, dates("2027-05-31", "2027-10-28")), (1, dates("2027-11-01", "2028-12-22"))]
  expect applied.rows.map(row => row.cost) == [
    Cost { paid: Amounts { mother: 7500, shared: 130 } },
    Cost { paid: Amounts { partner: 7500, shared: 7870 }, unpaid: 2630 },
  ]
  expect applied.totals.map(it => (it.granted, it.mother, it.partner, it.unused))
    == [(1500, 0, 0, 1500), (7500, 7500, 0, 0), (7500, 0, 7500, 0), (8000, 130, 7870, 0)]
}

test "a day that two periods ask for is in just one of their rows" {
  made = plan_with([(:mother, tied(0, 10), 50), (:mother, tied(5, 10), 80)])
  expect figures(Listing(made)).rows.map(row => row.cost.total()) == [250, 800]
}

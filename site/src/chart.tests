import ./rules/fixtures { dates, due_date, fixed, plan_with, tied }
import ./rules/outcome { work_out }

test "the axis has whole months, and names each year once" {
  axis = Axis.around([work_out(plan_with([]), due_date)])
  expect axis.days == dates("2027-05-01", "2028-04-30")
  expect axis.ticks().map(tick => tick.month).join(" ")
    == "May Jun Jul Aug Sep Oct Nov Dec Jan Feb Mar Apr"
  expect axis.ticks().filter_map(tick => tick.year) == [2027, 2028]
}

test "a period that's decades away doesn't crowd the axis" {
  far = plan_with([(:partner, fixed("2099-01-01", "2099-12-31"), 100)])
  expect Axis.around([work_out(far, due_date)]).ticks().size <= 18
}

test "only periods that overlap go in different rows" {
  made = plan_with([
    (:mother, tied(10, 5), 100), (:mother, tied(0, 10), 100),
    (:mother, tied(9, 2), 100),
  ])
  chosen = rows(work_out(made, due_date).placed)
  expect [1, 2, 3].map(id => chosen[id]) == [0, 0, 1]
}

test "stripes change partway through a split day, and skip the days of another period" {
  worked = work_out(plan_with([(:mother, tied(0, 100), 80), (:mother, tied(10, 1), 100)]), due_date)

  // After 8 + 1 days, 66 are left, and those last for 82.5 days at 80%.
  expect stripes(worked.ledger, worked.placed[0]) == [
    Stripe { source: :mother, from: 0.0, to: 10.0 },
    Stripe { source: :mother, from: 11.0, to: 93.5 },
    Stripe { source: :shared, from: 93.5, to: 100.0 },
  ]
}

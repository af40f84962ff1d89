import ./fixtures { after, date, daycare_plan, ending_by, fixed_daycare_plan, paid_from }

// The marks of the three periods, and of a fourth that follows the third.
fn marks(take plan: Plan) -> List<Certainty> {
  plan.add_period(:mother, after(3, 5), 100)
  plan.periods.map(period => certainty(plan, period))
}

test "a latest last day may change its period and the followers, unless the dates are fixed" {
  expect marks(daycare_plan()) == [Certainty.ends_at_birth, :moves, :may_change, :may_change]
  pinned = ending_by(fixed_daycare_plan("2028-06-30"), 2, "2028-03-01")
  expect marks(pinned)[1..] == [Certainty.fixed, :fixed, :fixed]
  paid = Period(3, :partner, paid_from("2028-03-29"), 100, ends_by: date("2028-06-30"))
  expect marks(pinned.with_period(paid).0)[1..] == [Certainty.fixed, :may_change, :may_change]
}

import ./fixtures { due_date, fixed, plan_with }
import ./periods { Timing }

fn fitted(plan: Plan) -> Timing? { longest_paid(plan, plan.periods[0])?.timing }

test "part-time leave is fitted to the last day that's paid in full" {
  // 155 days last for 221.4 days at 70%.
  expect fitted(plan_with([(:mother, :after_birth(0, each(1, 400)), 70)]))
    == Timing.after_birth(0, 221)
}

test "fitting leaves the shared days that the other parent needs later" {
  plan = plan_with([
    (:mother, fixed("2027-06-07", "2027-06-07"), 100),
    (:partner, :after_birth(200, 100), 100),
  ])
  expect fitted(plan) == fixed("2027-06-07", "2027-12-03")
}

test "fitting stops at the parent's next period, and gives up if nothing is left" {
  expect fitted(plan_with([
    (:mother, :after_birth(0, 5), 100), (:mother, :after_birth(42, 5), 100),
  ])) == Timing.after_birth(0, 42)
  expect fitted(plan_with([
    (:mother, :after_birth(155, 5), 100), (:mother, :after_birth(0, 155), 100),
  ])) is none
}

test "a recovery at part time isn't filled with a second period" {
  worked = work_out(plan_with([(:mother, :after_birth(0, 30), 50)]), due_date)
  expect gap_filler(worked, worked.findings[0]) is none
}

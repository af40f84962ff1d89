import ./rules/fixtures {
  daycare_plan, fixed, paid_after, paid_from, paid_from_birth, planned, relay_plan, tied,
}
import ./rules/outcome { work_out }
import ./rules/periods { Timing }

fn pulled(grip: Grip, timing: Timing, days: Int) -> Timing {
  grip.pull(Period(1, :mother, timing, 100), days).timing
}

// A tied period stops at the birth, and any period keeps a day.
expect pulled(:body, tied(3, 10), -8) == tied(0, 10)
expect pulled(:end, tied(3, 10), -20) == tied(3, 1)
expect pulled(:end, fixed("2027-06-07", "2027-06-11"), -9) == fixed("2027-06-07", "2027-06-07")

expect pulled(:body, :until_birth(15), -5) == :until_birth(20)
expect pulled(:body, fixed("2027-06-05", "2027-06-13"), 1) == fixed("2027-06-08", "2027-06-14")
expect pulled(:body, fixed("2099-12-30", "2099-12-31"), 1) == fixed("2099-12-30", "2099-12-31")

// No pull takes a period past what the form allows.
expect pulled(:body, tied(780, 10), 9) == tied(785, 10)
expect pulled(:body, :until_birth(3), 5) == :until_birth(0)
expect pulled(:end, fixed("2027-06-07", "2027-06-11"), 900) == fixed("2027-06-07", "2030-06-07")

// A paid-days period only has its start to move.
expect pulled(:end, paid_after(2), 5) == paid_after(2)
expect pulled(:body, paid_after(2, kept_back: 9), 5) == paid_after(2, kept_back: 9, wait: 5)
expect pulled(:body, paid_from("2027-06-05"), 1) == paid_from("2027-06-08")
expect pulled(:body, paid_from("2099-12-31"), 1) == paid_from("2099-12-31")
expect pulled(:body, paid_from_birth(offset: 3), -8) == paid_from_birth()

test "a period lines up with the one that it follows, and not with its own followers" {
  made = relay_plan()
  worked = work_out(made, made.birth())
  expect Grip.body.snap(made, worked, 4, -9) == -10
  expect Grip.end.snap(made, worked, 3, 9) == 9
}

test "a bar that's cut short doesn't line up by an end that won't move" {
  // The mother's period starts 9 weekdays before the day after the partner's last.
  var made = daycare_plan(last: "2028-07-14")
  made.add_period(:mother, fixed("2028-07-04", "2028-08-31"), 100)
  expect Grip.body.snap(made, planned(made), 3, -8) == -8
  expect Grip.end.snap(made, planned(made), 3, -8) == -9
}

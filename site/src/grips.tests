import ./rules/fixtures { fixed }
import ./rules/periods { Timing }

fn pulled(grip: Grip, timing: Timing, days: Int) -> Timing {
  grip.pull(Period(1, :mother, timing, 100), days).timing
}

// A tied period stops at the birth, and any period keeps a day.
expect pulled(:body, :after_birth(3, 10), -8) == :after_birth(0, 10)
expect pulled(:end, :after_birth(3, 10), -20) == :after_birth(3, 1)
expect pulled(:end, fixed("2027-06-07", "2027-06-11"), -9) == fixed("2027-06-07", "2027-06-07")

expect pulled(:body, :until_birth(15), -5) == :until_birth(20)
expect pulled(:body, fixed("2027-06-05", "2027-06-13"), 1) == fixed("2027-06-08", "2027-06-14")
expect pulled(:body, fixed("2099-12-30", "2099-12-31"), 1) == fixed("2099-12-30", "2099-12-31")

// No pull takes a period past what the form allows.
expect pulled(:body, :after_birth(780, 10), 9) == :after_birth(785, 10)
expect pulled(:body, :until_birth(3), 5) == :until_birth(0)
expect pulled(:end, fixed("2027-06-07", "2027-06-11"), 900) == fixed("2027-06-07", "2030-06-07")

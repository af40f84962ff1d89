import ./fixtures { date, due_date, fixed, tied }
import ./periods { Period, Timing }
import ./scheme { Share }

// The periods get the ids 0, 1, 2 and so on.
fn ledger_of(requests: [(Parent, Timing, Share)], born: Str = "2027-06-07") -> Ledger {
  var placed = List<Placed>()
  for id, (parent, timing, share) in requests {
    placed.push(Period(id, parent, timing, share).place(due_date, date(born)))
  }

  charge_all(placed, scheme.terms(:full, due_date, date(born)))
}

test "a parent uses their own days, then the pool, and then goes unpaid" {
  ledger = ledger_of([(:partner, tied(0, 200), 100)])
  expect ledger.cost_of_period(0)
    == Cost { paid: Amounts { partner: 7500, shared: 8000 }, unpaid: 4500 }
  expect ledger.left == Amounts { before_birth: 1500, mother: 7500 }
}

test "the day on which an allowance runs out is split" {
  // 107 days at 70% come to 74.9 days.
  ledger = ledger_of([(:mother, tied(0, 108), 70)])
  expect ledger.charges[107].paid == Amounts { mother: 10, shared: 60 }
}

test "the pool goes to the earlier days, and not to the period that was entered first" {
  ledger = ledger_of([(:partner, tied(145, 100), 100), (:mother, tied(0, 145), 100)])
  expect ledger.cost_of_parent(:mother) == Cost { paid: Amounts { mother: 7500, shared: 7000 } }
  expect ledger.cost_of_parent(:partner)
    == Cost { paid: Amounts { partner: 7500, shared: 1000 }, unpaid: 1500 }
}

test "the pool pays for an early start, and for the wait after the due date" {
  ledger = ledger_of([(:mother, :until_birth(25), 100)], born: "2027-06-10")
  expect ledger.cost_of_period(0) == Cost { paid: Amounts { before_birth: 1500, shared: 1300 } }
  expect ledger.charges[9].paid.shared == 100 and ledger.charges[10].paid.before_birth == 100
}

test "days for before the birth can't be used after it" {
  ledger = ledger_of([(:mother, fixed("2027-05-17", "2027-06-04"), 100)], born: "2027-05-24")
  expect ledger.cost_of_period(0) == Cost { paid: Amounts { before_birth: 500, mother: 1000 } }
}

test "nothing pays for a partner before the birth, or for anyone from the third birthday" {
  ledger = ledger_of([
    (:partner, fixed("2027-06-03", "2027-06-07"), 100),
    (:mother, fixed("2030-06-06", "2030-06-11"), 50),
  ])
  expect ledger.cost_of_period(0) == Cost { paid: Amounts { partner: 100 }, unpaid: 200 }
  expect ledger.cost_of_period(1) == Cost { paid: Amounts { mother: 50 }, unpaid: 150 }
}

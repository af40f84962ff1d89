// Charges each day of leave to the allowances, in the order that the days come.
import ./balances { Balance, after_paying, balance_of, leave_takes_turns, left_for }
import ./leave_days { LeaveDay, comes_before, is_on_leave, was_requested }
import ./periods { Placed }
import ./scheme { Allowance, Amounts, Parent, Terms, is_open_to }

// One parent's day. It's split between allowances if one of them runs out partway through it.
pub type Charge {
  pub readonly leave: LeaveDay,
  pub readonly paid: Amounts,
  pub readonly unpaid: Int,
}
  claim @paid.total() + @unpaid == @leave.share
  claim @unpaid >= 0 and has_no_debt(@paid)

pub data Ledger { charges: List<Charge>, left: Amounts }

pub spec fn has_no_debt(amounts: Amounts) -> Bool {
  amounts.before_birth >= 0 and amounts.mother >= 0 and amounts.partner >= 0 and amounts.shared >= 0
}

// Each day that a parent asked for has one charge, for the share that they asked for. No other day
// has any.
pub spec fn charges_each_day_once(ledger: Ledger, periods: [Placed]) -> Bool {
  (every parent: Parent, day: Int {
    ledger.charges.count(it => it.leave.parent == parent and it.leave.day == day)
      == if is_on_leave(periods, parent, day) { 1 } else { 0 }
  }) and (every charge in ledger.charges { was_requested(periods, charge.leave) })
}

// Whatever has gone from an allowance is in the charges, and none is overdrawn.
pub spec fn accounts_for_the_grant(ledger: Ledger, granted: Amounts) -> Bool {
  has_no_debt(ledger.left)
    and ledger.left.before_birth + ledger.charges.sum(it => it.paid.before_birth)
      == granted.before_birth
    and ledger.left.mother + ledger.charges.sum(it => it.paid.mother) == granted.mother
    and ledger.left.partner + ledger.charges.sum(it => it.paid.partner) == granted.partner
    and ledger.left.shared + ledger.charges.sum(it => it.paid.shared) == granted.shared
}

// This doesn't go by `Terms.may_pay`, so that a slip there can't hide.
pub spec fn spares_the_other_parent(charge: Charge) -> Bool {
  match charge.leave.parent {
    :mother => charge.paid.partner == 0
    :partner => charge.paid.mother == 0 and charge.paid.before_birth == 0
  }
}

// Nobody goes unpaid while there are days that could have paid them, or takes from the shared pool
// while there are days of their own that could have.
pub spec fn wastes_nothing(charge: Charge, terms: Terms, left: Amounts) -> Bool {
  every allowance: Allowance {
    if is_open_to(allowance, charge.leave.parent, charge.leave.day, terms)
        and left.of(allowance) > 0 {
      charge.unpaid == 0 and (allowance == :shared or charge.paid.shared == 0)
    }
  }
}

pub spec fn keeps_to_open_allowances(charge: Charge, terms: Terms) -> Bool {
  every allowance: Allowance {
    charge.paid.of(allowance) == 0
      or is_open_to(allowance, charge.leave.parent, charge.leave.day, terms)
  }
}

// The days are in order, and none goes without so that a later one can be paid.
pub spec fn pays_earlier_days_first(charges: [Charge], terms: Terms) -> Bool {
  every later in 0..charges.size {
    every earlier in 0..later {
      comes_before(charges[earlier].leave, charges[later].leave)
        and wastes_nothing(charges[earlier], terms, charges[later].paid)
    }
  }
}

// The charge is just what this day takes from `left`.
pub spec fn is_paid_from(charge: Charge, left: Balance, terms: Terms) -> Bool {
  (leave, paid) = (charge.leave, charge.paid)
  after_paying(left, terms, leave.parent, leave.day, leave.share) == Balance {
    before_birth: left.before_birth - paid.before_birth,
    mother: left.mother - paid.mother,
    partner: left.partner - paid.partner,
    shared: left.shared - paid.shared,
  }
}

pub spec fn pays_from_whats_left(charges: [Charge], periods: [Placed], terms: Terms) -> Bool {
  every charge in charges {
    is_paid_from(charge, left_for(periods, terms, charge.leave.parent, charge.leave.day), terms)
  }
}

pub fn charge_all(periods: [Placed], terms: Terms) -> Ledger {
  proved require has_no_debt(terms.granted)
  claim charges_each_day_once(result, periods)
  claim accounts_for_the_grant(result, terms.granted)
  claim every charge in result.charges { spares_the_other_parent(charge) }
  claim every charge in result.charges { wastes_nothing(charge, terms, result.left) }
  claim every charge in result.charges { keeps_to_open_allowances(charge, terms) }
  claim pays_earlier_days_first(result.charges, terms)
  claim pays_from_whats_left(result.charges, periods, terms)

  days = leave_days.leave_days(periods)
  var left = terms.granted, charges = List<Charge>()
  for at, leave in days {
    invariant charges.size == at and every done in 0..at { charges[done].leave == days[done] }
    invariant every charge in charges { wastes_nothing(charge, terms, left) }
    invariant every later in 0..at {
      every earlier in 0..later { wastes_nothing(charges[earlier], terms, charges[later].paid) }
    }

    invariant every parent: Parent, day: Int {
      charges.count(it => it.leave.parent == parent and it.leave.day == day)
        == days[..at].count(it => it.parent == parent and it.day == day)
    }

    invariant pays_from_whats_left(charges, periods, terms)
    invariant balance_of(left)
      == if at == 0 {
        balance_of(terms.granted)
      } else {
        last = days[at - 1]
        after_paying(
          left_for(periods, terms, last.parent, last.day),
          terms,
          last.parent,
          last.day,
          last.share,
        )
      }

    proof leave_takes_turns(periods, terms, days, at)
    charges.push(charge_day(edit left, leave, terms))
  }

  Ledger { charges, left }
}

pub fn charge_day(edit left: Amounts, leave: LeaveDay, terms: Terms) -> Charge {
  proved require has_no_debt(left)
  claim result.leave == leave and is_paid_from(result, balance_of(old left), terms)
  claim wastes_nothing(result, terms, left) and keeps_to_open_allowances(result, terms)
  claim every allowance: Allowance {
    left.of(allowance) + result.paid.of(allowance) == (old left).of(allowance)
  }

  (parent, day) = (leave.parent, leave.day)
  var paid = Amounts {}, owed: Int = leave.share
  if terms.may_pay(:before_birth, parent, day) {
    paid.before_birth = draw(edit left.before_birth, edit owed)
  }

  if terms.may_pay(:mother, parent, day) { paid.mother = draw(edit left.mother, edit owed) }
  if terms.may_pay(:partner, parent, day) { paid.partner = draw(edit left.partner, edit owed) }
  if terms.may_pay(:shared, parent, day) { paid.shared = draw(edit left.shared, edit owed) }
  Charge { leave, paid, unpaid: owed }
}

// Pays as much of what's owed as the balance allows, and returns how much that was.
fn draw(edit balance: Int, edit owed: Int) -> Int {
  amount = min(balance, owed)
  balance -= amount
  owed -= amount
  amount
}

// What some charges come to together.
pub data Cost { paid: Amounts = Amounts {}, unpaid: Int = 0 }

pub fn Cost.total(self) -> Int { @paid.total() + @unpaid }

// Each allowance that pays something, in the order that they're drawn on, and then none for
// whatever is unpaid.
pub fn Cost.parts(self) -> List<(Allowance?, Int)> {
  claim every (source, amount) in result {
    amount > 0 and amount == if source is some(allowance) { @paid.of(allowance) } else { @unpaid }
  }

  claim if has_no_debt(@paid) and @unpaid >= 0 {
    result.sum(it => it.1)
      == @paid.before_birth + @paid.mother + @paid.partner + @paid.shared + @unpaid
  }

  var parts = Allowance.all.map(allowance => (some(allowance), @paid.of(allowance)))
  parts.push((none, @unpaid))
  parts.filter(((_, amount)) => amount > 0)
}

pub fn Charge.cost(self) -> Cost { Cost { paid: @paid, unpaid: @unpaid } }

pub spec fn is_sum_of(cost: Cost, charges: [Charge]) -> Bool {
  cost.unpaid == charges.sum(it => it.unpaid) and every allowance: Allowance {
    cost.paid.of(allowance) == charges.sum(it => it.paid.of(allowance))
  }
}

pub fn Ledger.cost_of_period(self, id: Int) -> Cost {
  claim is_sum_of(result, @charges.filter(charge => charge.leave.period_id == id))

  add_up(@charges.filter(charge => charge.leave.period_id == id))
}

pub fn Ledger.cost_of_parent(self, parent: Parent) -> Cost {
  claim is_sum_of(result, @charges.filter(charge => charge.leave.parent == parent))

  add_up(@charges.filter(charge => charge.leave.parent == parent))
}

fn add_up(charges: [Charge]) -> Cost {
  claim is_sum_of(result, charges)

  Cost {
    paid: Amounts {
      before_birth: charges.sum(it => it.paid.before_birth),
      mother: charges.sum(it => it.paid.mother),
      partner: charges.sum(it => it.paid.partner),
      shared: charges.sum(it => it.paid.shared),
    },
    unpaid: charges.sum(it => it.unpaid),
  }
}

// What's left of the allowances as each day comes. This is only for claims: the ledger is proved to
// charge by it, and the paid-days periods to end by it.
import ./leave_days { LeaveDay, comes_before, is_on_leave, was_requested }
import ./periods { Placed }
import ./scheme { Amounts, Parent, Terms, is_open_to }

pub spec data Balance { before_birth: Int, mother: Int, partner: Int, shared: Int }

pub spec fn balance_of(amounts: Amounts) -> Balance {
  Balance {
    before_birth: amounts.before_birth,
    mother: amounts.mother,
    partner: amounts.partner,
    shared: amounts.shared,
  }
}

// The largest share that the parent asks for on this day.
pub spec fn share_asked(periods: [Placed], parent: Parent, day: Int) -> Int {
  claim result >= 0
  claim every period in periods {
    if period.parent == parent and period.span.start <= day < period.span.end {
      period.share <= result
    }
  }

  claim result == 0 or any period in periods {
    period.parent == parent
      and period.span.start <= day < period.span.end
      and period.share == result
  }

  last = periods.last() else return 0
  has_day = last.parent == parent and last.span.start <= day < last.span.end
  max(share_asked(periods[..periods.size - 1], parent, day), if has_day { last.share } else { 0 })
}

// A parent's own days pay first, and then the pool.
pub spec fn after_paying(
  left: Balance,
  terms: Terms,
  parent: Parent,
  day: Int,
  share: Int,
) -> Balance {
  if share == 0 { return left }
  early = if is_open_to(:before_birth, parent, day, terms) {
    min(left.before_birth, share)
  } else {
    0
  }

  hers = if is_open_to(:mother, parent, day, terms) { min(left.mother, share) } else { 0 }
  theirs = if is_open_to(:partner, parent, day, terms) { min(left.partner, share) } else { 0 }
  rest = share - early - hers - theirs
  pooled = if is_open_to(:shared, parent, day, terms) { min(left.shared, rest) } else { 0 }
  Balance {
    before_birth: left.before_birth - early,
    mother: left.mother - hers,
    partner: left.partner - theirs,
    shared: left.shared - pooled,
  }
}

pub spec fn after_turn(
  left: Balance,
  periods: [Placed],
  terms: Terms,
  parent: Parent,
  day: Int,
) -> Balance {
  after_paying(left, terms, parent, day, share_asked(periods, parent, day))
}

// What's left before anyone is charged for this day.
pub spec fn left_on(periods: [Placed], terms: Terms, day: Int) -> Balance {
  decreases day - terms.opening

  if day <= terms.opening { return balance_of(terms.granted) }
  after_mother = after_turn(left_on(periods, terms, day - 1), periods, terms, :mother, day - 1)
  after_turn(after_mother, periods, terms, :partner, day - 1)
}

// What's left of `morning` when this parent's turn comes. The mother's is first.
pub spec fn at_turn(
  morning: Balance,
  periods: [Placed],
  terms: Terms,
  parent: Parent,
  day: Int,
) -> Balance {
  if parent == :mother { morning } else { after_turn(morning, periods, terms, :mother, day) }
}

pub spec fn left_for(periods: [Placed], terms: Terms, parent: Parent, day: Int) -> Balance {
  at_turn(left_on(periods, terms, day), periods, terms, parent, day)
}

pub proof fn days_without_leave_cost_nothing(
  periods: [Placed],
  terms: Terms,
  start: Int,
  end: Int,
) {
  require start <= end
  require every day in start..end {
    not is_on_leave(periods, :mother, day) and not is_on_leave(periods, :partner, day)
  }

  claim left_on(periods, terms, end) == left_on(periods, terms, start)
  decreases end - start

  if start < end {
    days_without_leave_cost_nothing(periods, terms, start, end - 1)
  }
}

// `days` has each day of leave, in the order that they're charged.
pub spec fn lists_the_leave(days: [LeaveDay], periods: [Placed]) -> Bool {
  (every parent: Parent, day: Int {
    if is_on_leave(periods, parent, day) { days.any(it => it.parent == parent and it.day == day) }
  })
    and (every leave in days { was_requested(periods, leave) })
    and every later in 0..days.size {
      every earlier in 0..later { comes_before(days[earlier], days[later]) }
    }
}

// Each day of leave finds what the one before it left.
pub proof fn leave_takes_turns(periods: [Placed], terms: Terms, days: [LeaveDay], at: Int) {
  require lists_the_leave(days, periods) and 0 <= at < days.size
  claim left_for(periods, terms, days[at].parent, days[at].day)
    == if at == 0 {
      balance_of(terms.granted)
    } else {
      last = days[at - 1]
      after_paying(
        left_for(periods, terms, last.parent, last.day),
        terms,
        last.parent,
        last.day,
        last.share,
      )
    }

  next = days[at]
  if at == 0 {
    days_without_leave_cost_nothing(periods, terms, min(terms.opening, next.day), next.day)
    prove next.parent == :mother or not is_on_leave(periods, :mother, next.day)
  } else {
    last = days[at - 1]
    if last.day < next.day {
      prove last.parent == :partner or not is_on_leave(periods, :partner, last.day)
      prove next.parent == :mother or not is_on_leave(periods, :mother, next.day)
      days_without_leave_cost_nothing(periods, terms, last.day + 1, next.day)
    }
  }
}

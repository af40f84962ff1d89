// The lemmas behind the claims on the application's figures.
part of application

proof fn the_parents_spend_it_all(charges: [Charge], allowance: Allowance) {
  claim spent(charges, :mother, allowance) + spent(charges, :partner, allowance)
    == charges.sum(it => it.paid.of(allowance))

  if charges.size > 0 {
    the_parents_spend_it_all(charges[..charges.size - 1], allowance)
  }
}

proof fn an_id_occurs_once(periods: [Period], id: Int) {
  require every later in 0..periods.size {
    every earlier in 0..later { periods[earlier].id != periods[later].id }
  }

  claim periods.count(it => it.id == id) <= 1

  if periods.size > 0 { an_id_occurs_once(periods[..periods.size - 1], id) }
}

spec fn places_the_plan(placed: [Placed], plan: Plan) -> Bool {
  placed.size == plan.periods.size and every at in 0..placed.size {
    (period, found) = (plan.periods[at], placed[at])
    found.id == period.id
      and found.parent == period.parent
      and found.share == period.share
      and if period.timing is :until_birth(0) and plan.born is none {
        found.span.start == found.span.end
      }
      and (not on_standby(plan).any(it => it.id == period.id) or found.span.start <= found.span.end)
  }
}

// Some period asked for the day, so it has days and is listed, and no other period has its id.
proof fn a_charge_has_one_row(plan: Plan, placed: [Placed], rows: [Row], leave: LeaveDay) {
  require lists_the_periods(rows, plan, placed)
  require places_the_plan(placed, plan)
  require was_requested(placed, leave)
  claim has_one_row(leave, rows)

  id = leave.period_id
  if placed.find_where(
    it => it.covers(leave.parent, leave.day) and it.id == id and it.share == leave.share
  ) is some(at) {
    period = plan.periods[at]
    listed = rows.map(row => row.entry.period)
    prove span_in(placed, period.id).has(leave.day)
    an_id_occurs_once(plan.periods, id)
    prove listed.count(it => it.id == id) == 1
  }
}

// `of_charge` picks one figure from a charge, and `of_row` the same one from a row.
proof fn a_figure_adds_up(
  rows: [Row],
  charges: [Charge],
  of_row: fn(Row) -> Int,
  of_charge: fn(Charge) -> Int,
) {
  require every charge in charges {
    rows.count(row => row.entry.period.id == charge.leave.period_id) == 1
  }

  require every row in rows {
    of_row(row) == charges_for(row.entry.period, charges).sum(of_charge)
  }

  claim rows.sum(of_row) == charges.sum(of_charge)

  sum_by_rows_or_columns(
    rows,
    charges,
    (row, charge) => if row.entry.period.id == charge.leave.period_id {
      of_charge(charge)
    } else {
      0
    },
    of_row,
    of_charge,
  )
}

proof fn no_row_is_missed(rows: [Row], charges: [Charge]) {
  require every charge in charges { has_one_row(charge.leave, rows) }
  require every row in rows { is_sum_of(row.cost, charges_for(row.entry.period, charges)) }
  claim rows_add_up(rows, charges)

  a_figure_adds_up(rows, charges, row => row.cost.unpaid, it => it.unpaid)
  prove every allowance: Allowance {
    rows.sum(row => row.cost.paid.of(allowance)) == charges.sum(it => it.paid.of(allowance))
  } by {
    a_figure_adds_up(rows, charges, row => row.cost.paid.of(allowance), it => it.paid.of(allowance))
  }
}

// If each day of a stretch has one charge, the stretch has as many charges as days.
proof fn one_charge_a_day(charges: [Charge], start: Int, end: Int) {
  require start <= end
  require every day in start..end { charges.count(it => it.leave.day == day) == 1 }
  claim charges.count(it => start <= it.leave.day < end) == end - start
  decreases end - start

  if start < end { one_charge_a_day(charges, start, end - 1) }
}

proof fn equal_shares_multiply(cost: Cost, charges: [Charge], share: Int) {
  require is_sum_of(cost, charges)
  require every charge in charges { charge.leave.share == share }
  claim cost.paid.before_birth
      + cost.paid.mother
      + cost.paid.partner
      + cost.paid.shared
      + cost.unpaid
    == charges.size * share

  prove charges.sum(it => it.paid.of(:before_birth))
      + charges.sum(it => it.paid.of(:mother))
      + charges.sum(it => it.paid.of(:partner))
      + charges.sum(it => it.paid.of(:shared))
      + charges.sum(it => it.unpaid)
    == charges.size * share
}

// With no overlap, each of the period's days is charged to it, and at its share.
proof fn a_lone_period_costs_all_its_days(worked: Outcome, period: Placed, row: Row) {
  require keeps_to_the_scheme(worked.placed, worked.terms)
  require charges_each_day_once(worked.ledger, worked.placed)
  require worked.placed.has(period) and period.span.start <= period.span.end
  require every other in worked.placed { other.id != period.id or other == period }
  require period.id == row.entry.period.id
    and period.span == row.entry.span
    and period.share == row.entry.period.share
  require is_sum_of(row.cost, charges_for(row.entry.period, worked.ledger.charges))
  claim costs_its_days_times_its_share(row)

  own = charges_for(row.entry.period, worked.ledger.charges)
  (start, end) = (period.span.start, period.span.end)
  prove every charge in own {
    period.covers(charge.leave.parent, charge.leave.day) and charge.leave.share == period.share
  }

  prove every day in start..end { own.count(it => it.leave.day == day) == 1 } by {
    prove not checks.breaks_the_scheme(worked.placed, worked.terms, period.parent, day)
    prove every charge in worked.ledger.charges {
      if charge.leave.day == day {
        (charge.leave.parent == period.parent) == (charge.leave.period_id == period.id)
      }
    }

    prove own.count(it => it.leave.day == day)
      == worked.ledger.charges.count(it => it.leave.parent == period.parent and it.leave.day == day)
  }

  one_charge_a_day(own, start, end)
  prove own.size == end - start
  equal_shares_multiply(row.cost, own, period.share)
}

// This finds the row's period among the placed ones, for the lemma above.
proof fn a_listed_period_costs_all_its_days(plan: Plan, worked: Outcome, rows: [Row], row: Row) {
  require keeps_to_the_scheme(worked.placed, worked.terms)
  require charges_each_day_once(worked.ledger, worked.placed)
  require places_the_plan(worked.placed, plan)
  require lists_the_periods(rows, plan, worked.placed) and rows.has(row)
  require is_sum_of(row.cost, charges_for(row.entry.period, worked.ledger.charges))
  claim costs_its_days_times_its_share(row)

  prove rows.map(it => it.entry.period).has(row.entry.period)
  prove plan.periods.has(row.entry.period)

  if plan.periods.find(row.entry.period) is some(at) {
    prove row.entry.span == worked.placed[at].span and row.entry.span.start <= row.entry.span.end
    a_lone_period_costs_all_its_days(worked, worked.placed[at], row)
  }
}

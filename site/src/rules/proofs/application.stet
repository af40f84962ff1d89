// The lemmas behind the claims on the application's figures.
part of application

proof fn the_parents_spend_it_all(charges: [Charge], allowance: Allowance) {
  claim spent(charges, :mother, allowance) + spent(charges, :partner, allowance)
    == charges.sum(it => it.paid.of(allowance))

  if charges.size > 0 {
    the_parents_spend_it_all(charges[..charges.size - 1], allowance)
  }
}

proof fn an_id_occurs_once(periods: [Period], id: Int) {
  require every later in 0..periods.size {
    every earlier in 0..later { periods[earlier].id != periods[later].id }
  }

  claim periods.count(it => it.id == id) <= 1

  if periods.size > 0 { an_id_occurs_once(periods[..periods.size - 1], id) }
}

proof fn a_charge_has_one_row(plan: Plan, placed: [Placed], rows: [Row], leave: LeaveDay) {
  require lists_the_periods(rows, plan)
  require placed.size == plan.periods.size
  require every at in 0..placed.size {
    placed[at] == plan.periods[at].place(plan.due, plan.birth())
  }

  require was_requested(placed, leave)
  claim has_one_row(leave, rows)

  id = leave.period_id
  if placed.find_where(
    it => it.covers(leave.parent, leave.day) and it.id == id and it.share == leave.share
  ) is some(at) {
    period = plan.periods[at]
    kept = plan.periods.filter(it => not plan.span_of(it.timing).is_empty())
    listed = rows.map(row => row.period)
    prove period.id == id and period.parent == leave.parent and period.share == leave.share
    prove plan.span_of(period.timing).has(leave.day)
    an_id_occurs_once(plan.periods, id)
    prove kept.has(period)
    prove kept.count(it => it.id == id) == 1
    prove listed.count(it => it.id == id) == 1
    prove rows.count(row => row.period.id == id) == 1
    prove every other in plan.periods { other.id != id or other == period }
    prove every row in rows { listed.has(row.period) }
    prove every row in rows { row.period.id != id or row.period == period }
  }
}

// The figures in the application: a row for each period, and the totals for each allowance.
import ./checks { keeps_to_the_scheme }
import ./leave_days { LeaveDay, is_on_leave, was_requested }
import ./ledger { Charge, Cost, charges_each_day_once, is_sum_of }
import ./listing { Entry, Listing, belongs_in_the_papers }
import ./outcome { Outcome, work_out }
import ./periods { Period, Placed, span_in }
import ./plan { Plan }
import ./scheme { Allowance, Parent }
import ./standby { on_standby }

part proofs/application

pub data Row { entry: Entry, cost: Cost }

// What each parent takes of one allowance, in hundredths of a day.
pub data Total { allowance: Allowance, granted: Int, mother: Int, partner: Int, unused: Int }

pub data Figures { rows: List<Row>, totals: List<Total> }

pub spec fn charges_for(period: Period, charges: [Charge]) -> [Charge] {
  charges.filter(charge => charge.leave.period_id == period.id)
}

// Each period that belongs in the papers has one row, with its dates, and there are no other rows.
pub spec fn lists_the_periods(rows: [Row], plan: Plan, placed: [Placed]) -> Bool {
  is_permutation(
    rows.map(row => row.entry.period),
    plan.periods.filter(it => belongs_in_the_papers(it, plan, placed)),
  ) and every row in rows { row.entry.span == span_in(placed, row.entry.period.id) }
}

// This day's charge is counted in just one row, which has its parent, its date and its share.
pub spec fn has_one_row(leave: LeaveDay, rows: [Row]) -> Bool {
  rows.count(row => row.entry.period.id == leave.period_id) == 1 and every row in rows {
    if row.entry.period.id == leave.period_id {
      row.entry.period.parent == leave.parent
        and row.entry.period.share == leave.share
        and row.entry.span.has(leave.day)
    }
  }
}

// What the rows take from each allowance, and leave unpaid, is just what all the charges do.
pub spec fn rows_add_up(rows: [Row], charges: [Charge]) -> Bool {
  rows.sum(row => row.cost.unpaid) == charges.sum(it => it.unpaid) and every allowance: Allowance {
    rows.sum(row => row.cost.paid.of(allowance)) == charges.sum(it => it.paid.of(allowance))
  }
}

// This is the sum that a parent would check by hand, and it doesn't go by the charges.
pub spec fn costs_its_days_times_its_share(row: Row) -> Bool {
  paid = row.cost.paid
  paid.before_birth + paid.mother + paid.partner + paid.shared + row.cost.unpaid
    == (row.entry.span.end - row.entry.span.start) * row.entry.period.share
}

pub spec fn spent(charges: [Charge], parent: Parent, allowance: Allowance) -> Int {
  charges.filter(it => it.leave.parent == parent).sum(it => it.paid.of(allowance))
}

pub spec fn accounts_for(total: Total, worked: Outcome) -> Bool {
  total.granted == worked.terms.granted.of(total.allowance)
    and total.mother == spent(worked.ledger.charges, :mother, total.allowance)
    and total.partner == spent(worked.ledger.charges, :partner, total.allowance)
    and total.mother + total.partner + total.unused == total.granted
    and total.unused >= 0
}

// This works the plan out itself, so that a date that's only being tried can't get into it.
pub fn figures(listing: Listing) -> Figures {
  spec plan = listing.plan
  spec planned = work_out(plan, plan.birth())
  claim result.rows.map(row => row.entry) == listing.entries
  claim lists_the_periods(result.rows, plan, planned.placed)
  claim every charge in planned.ledger.charges { has_one_row(charge.leave, result.rows) }
  claim every row in result.rows {
    is_sum_of(row.cost, charges_for(row.entry.period, planned.ledger.charges))
  }

  claim rows_add_up(result.rows, planned.ledger.charges)
  claim if keeps_to_the_scheme(planned.placed, planned.terms) {
    every row in result.rows { costs_its_days_times_its_share(row) }
  }

  claim result.totals.map(it => it.allowance)
    == [Allowance.before_birth, :mother, :partner, :shared]
  claim every total in result.totals { accounts_for(total, planned) }

  worked = work_out(listing.plan, listing.plan.birth())
  rows =
    listing.entries.map(entry => Row { entry, cost: worked.ledger.cost_of_period(entry.period.id) })

  prove rows.map(row => row.entry) == listing.entries
  prove rows.map(row => row.entry.period) == listing.entries.map(it => it.period)
  prove worked.placed == plan.placed()
  prove places_the_plan(worked.placed, plan)
  prove lists_the_periods(rows, plan, worked.placed)
  prove every charge in worked.ledger.charges { has_one_row(charge.leave, rows) } by {
    a_charge_has_one_row(plan, worked.placed, rows, charge.leave)
  }

  proof no_row_is_missed(rows, worked.ledger.charges)
  prove every row in rows {
    if keeps_to_the_scheme(worked.placed, worked.terms) { costs_its_days_times_its_share(row) }
  } by {
    a_listed_period_costs_all_its_days(plan, worked, rows, row)
  }

  Figures { rows, totals: Allowance.all.map(allowance => total_for(worked, allowance)) }
}

fn total_for(worked: Outcome, allowance: Allowance) -> Total {
  claim result.allowance == allowance and accounts_for(result, worked)

  proof the_parents_spend_it_all(worked.ledger.charges, allowance)
  prove worked.ledger.left.of(allowance) + worked.ledger.charges.sum(it => it.paid.of(allowance))
    == worked.terms.granted.of(allowance)

  Total {
    allowance,
    granted: worked.terms.granted.of(allowance),
    mother: worked.ledger.cost_of_parent(:mother).paid.of(allowance),
    partner: worked.ledger.cost_of_parent(:partner).paid.of(allowance),
    unused: worked.ledger.left.of(allowance),
  }
}

// Finds where the periods that last as long as the paid days end. They start out at their longest,
// and are cut short on a walk through the days that charges each as the ledger will.
import ./balances {
  Balance, after_turn, at_turn, balance_of, days_without_leave_cost_nothing, left_for, left_on,
  share_asked,
}
import ./calendar { Span }
import ./following { followers_keep_their_wait, have_own_ids, is_same_request, line_up }
import ./leave_days { LeaveDay, extent, period_on, was_requested }
import ./ledger { Charge, charge_day, has_no_debt, is_paid_from, pays_from_whats_left }
import ./periods { Placed, is_at_its_longest, is_cut_off }
import ./scheme { Amounts, Parent, Terms, is_open_to, whole_day }

part proofs/paid_days

// Whether the parent's own days, and what the pool has above what's kept back, cover the share.
pub spec fn is_payable(period: Placed, day: Int, left: Balance, terms: Terms) -> Bool {
  spare = max(left.shared - (period.kept_back else 0) * 100, 0)
  period.share
    <= (if is_open_to(:before_birth, period.parent, day, terms) { left.before_birth } else { 0 })
      + (if is_open_to(:mother, period.parent, day, terms) { left.mother } else { 0 })
      + (if is_open_to(:partner, period.parent, day, terms) { left.partner } else { 0 })
      + (if is_open_to(:shared, period.parent, day, terms) { spare } else { 0 })
}

pub spec fn has_day(period: Placed, day: Int) -> Bool { period.span.start <= day < period.span.end }

// Another of the same parent's periods has this day.
pub spec fn is_taken(period: Placed, day: Int, placed: [Placed]) -> Bool {
  any other in placed {
    other.id != period.id and other.parent == period.parent and has_day(other, day)
  }
}

pub spec fn mother_takes_over(placed: [Placed], day: Int) -> Bool {
  any other in placed {
    other.parent == :mother and other.link is not none and other.span.start == day
  }
}

// The partner's period ends along with another paid-days period, on a day when a follower of the
// mother's starts. That can change what she's charged after the partner's has ended for good.
pub spec fn is_close_call(period: Placed, day: Int, placed: [Placed]) -> Bool {
  period.parent == :partner and mother_takes_over(placed, day) and any other in placed {
    other.id != period.id and other.kept_back is not none and other.span.end == day
  }
}

// If the period has this day, it can be paid and no other has it. If it stops here, that's for one
// of the four reasons. `morning` is what's left before anyone is charged for the day.
pub spec fn is_right_on(
  period: Placed,
  day: Int,
  placed: [Placed],
  morning: Balance,
  terms: Terms,
) -> Bool {
  left = at_turn(morning, placed, terms, period.parent, day)
  can_go_on = is_payable(period, day, left, terms) and not is_taken(period, day, placed)
  (not has_day(period, day) or can_go_on)
    and if period.span.end == day {
      not can_go_on
        or day - period.span.start == 785
        or is_cut_off(period, day)
        or is_close_call(period, day, placed)
    }
}

pub spec fn is_settled(placed: [Placed], day: Int, morning: Balance, terms: Terms) -> Bool {
  every period in placed {
    period.kept_back is none or is_right_on(period, day, placed, morning, terms)
  }
}

pub spec fn last_just_while_paid(placed: [Placed], terms: Terms) -> Bool {
  every day: Int { is_settled(placed, day, left_on(placed, terms, day), terms) }
}

// No charge for a day of a paid-days period has an unpaid part.
pub spec fn are_paid_in_full(charges: [Charge], placed: [Placed]) -> Bool {
  every charge in charges {
    every period in placed {
      if period.kept_back is not none and period.covers(charge.leave.parent, charge.leave.day) {
        charge.unpaid == 0
      }
    }
  }
}

pub proof fn paid_days_are_paid(charges: [Charge], placed: [Placed], terms: Terms) {
  require have_own_ids(placed) and last_just_while_paid(placed, terms)
  require pays_from_whats_left(charges, placed, terms)
  require every charge in charges { was_requested(placed, charge.leave) }
  claim are_paid_in_full(charges, placed)
}

// Only followers have moved, and only paid-days periods are shorter than they may be.
pub spec fn keeps_the_requests(was: [Placed], now: [Placed]) -> Bool {
  now.size == was.size and every at in 0..was.size {
    (asked, given) = (was[at].span, now[at].span)
    is_same_request(was[at], now[at])
      and (was[at].link is not none or given.start == asked.start)
      and if was[at].kept_back is none {
        is_at_its_longest(now[at])
      } else {
        0 <= given.end - given.start <= was[at].full_length
          and (given.end == given.start or not is_cut_off(was[at], given.end - 1))
      }
  }
}

// A day of the walk, with what's left before either parent is charged for it.
type Today { day: Int, left: Amounts, terms: Terms }
  claim has_no_debt(@left)

pub fn end_paid_periods(edit placed: List<Placed>, terms: Terms) {
  proved require is_sound(placed) and has_no_debt(terms.granted)
  proved require every period in placed { is_at_its_longest(period) }
  claim is_sound(placed) and keeps_the_requests(old placed, placed)
  claim last_just_while_paid(placed, terms)

  var today = Today { day: extent(placed).start, left: terms.granted, terms }

  // Nothing has been spent before the first day of leave.
  proof days_without_leave_cost_nothing(placed, terms, min(terms.opening, today.day), today.day)
  while placed.any(it => it.lasts_while_paid() and max(today.day, it.span.start) < it.span.end) {
    // The walk only ends paid-days periods and moves followers.
    invariant is_sound(placed) and keeps_the_requests(old placed, placed)
    invariant today.terms == terms and balance_of(today.left) == left_on(placed, terms, today.day)

    // The days that have been walked are right, and no end after them has been touched.
    invariant is_settled_before(placed, terms, today.day) and are_uncut_from(placed, today.day)

    spec before = placed
    today.settle(edit placed)
    proof the_past_stands(before, placed, terms, today.day)
    left = today.charge(placed, :partner, today.left_for(placed, :partner))
    today = Today { day: today.day + 1, left, terms }
  }
}

// Ends each paid-days period that can't have this day. One end can start followers on this very
// day, which bear on the others, so they're all looked at again after each.
fn Today.settle(self, edit placed: List<Placed>) {
  proved require is_sound(placed) and are_uncut_from(placed, @day)
  claim is_sound(placed) and keeps_the_requests(old placed, placed)
  claim agree_before(old placed, placed, @day) and are_uncut_after(placed, @day)
  claim is_settled(placed, @day, balance_of(@left), @terms)

  loop {
    // Each period that's been ended today still has its reason.
    invariant @has_reasons(placed)

    at = @next_to_end(placed, :mother) else @next_to_end(placed, :partner) else return
    spec before = placed
    end_before(edit placed, at, @day)
    proof reasons_outlast_an_end(self, before, placed, at)
  }
}

fn end_before(edit placed: List<Placed>, at: Int, day: Int) {
  proved require is_sound(placed) and 0 <= at < placed.size
  proved require placed[at].kept_back is not none and has_day(placed[at], day)
  claim is_sound(placed) and ends_one(old placed, placed, at, day)

  placed[at].span = Span { start: placed[at].span.start, end: day }
  line_up(edit placed)
}

fn Today.next_to_end(self, placed: [Placed], parent: Parent) -> Int? {
  proved require is_sound(placed)
  claim match result {
    none => @can_all_go_on(placed, parent)
    some(at) =>
      0 <= at < placed.size and @is_open(placed[at], parent) and @must_give_way(placed, placed[at])
  }

  if placed.find_where(it => @is_open(it, parent) and not @can_have(placed, it)) is some(at) {
    return at
  }

  if placed.count(it => it.covers(parent, @day)) < 2 { return none }
  winner = try @winner(placed, parent)
  loser = try placed.find_where(it => @is_open(it, parent) and it.id != winner)

  // The loser's end may start a follower of its own that keeps the winner from the day after all.
  var trial: List<Placed> = placed
  end_before(edit trial, loser, @day)
  if @winner(trial, parent) == winner { loser } else { placed.find_where(it => it.id == winner) }
}

// The id of the paid-days period that has the best right to this day.
fn Today.winner(self, placed: [Placed], parent: Parent) -> Int? {
  claim match result {
    none => every period in placed {
      not @is_open(period, parent) or not @may_have(placed, period)
    }
    some(id) => any period in placed { period.id == id and @is_open(period, parent) }
  }

  placed
    .filter(it => @is_open(it, parent) and @can_have(placed, it))
    .min_by(it => (-it.span.start, it.id))?.id
}

// Whether this is one of the parent's paid-days periods, and has started but not ended.
fn Today.is_open(self, period: Placed, parent: Parent) -> Bool {
  period.lasts_while_paid() and period.covers(parent, @day)
}

// Whether the period could have this day, if the parent's other paid-days periods gave way.
fn Today.can_have(self, placed: [Placed], period: Placed) -> Bool {
  claim period.kept_back is none or result == @may_have(placed, period)

  kept_back = period.kept_back else return true
  if placed.any(it => not it.lasts_while_paid() and it.covers(period.parent, @day)) { return false }

  var left = @left_for(placed, period.parent)
  charge = charge_day(edit left, @leave_in(period), @terms)
  charge.unpaid == 0 and (charge.paid.shared == 0 or left.shared >= kept_back * whole_day)
}

// What's left when this parent's turn comes. The mother's is first.
fn Today.left_for(self, placed: [Placed], parent: Parent) -> Amounts {
  claim has_no_debt(result)
    and balance_of(result) == at_turn(balance_of(@left), placed, @terms, parent, @day)

  if parent == :mother { @left } else { @charge(placed, :mother, @left) }
}

// What remains of `left` once this parent's day has been charged.
fn Today.charge(self, placed: [Placed], parent: Parent, take left: Amounts) -> Amounts {
  proved require has_no_debt(left)
  claim has_no_debt(result)
    and balance_of(result) == after_turn(balance_of(old left), placed, @terms, parent, @day)

  period = period_on(placed, parent, @day) else return left
  _ = charge_day(edit left, @leave_in(period), @terms)
  left
}

fn Today.leave_in(self, period: Placed) -> LeaveDay {
  LeaveDay { day: @day, parent: period.parent, period_id: period.id, share: period.share }
}

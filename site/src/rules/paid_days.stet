// Finds where the periods that last as long as the paid days end. They start out at their longest,
// and are cut short on a walk through the days that charges each as the ledger will.
import ./calendar { Span }
import ./following { line_up }
import ./leave_days { LeaveDay, extent, period_on }
import ./ledger { charge_day }
import ./periods { Placed }
import ./scheme { Amounts, Parent, Terms, whole_day }

// A day of the walk, with what's left before either parent is charged for it.
data Today { day: Int, left: Amounts, terms: Terms }

pub fn end_paid_periods(edit placed: List<Placed>, terms: Terms) {
  var today = Today { day: extent(placed).start, left: terms.granted, terms }
  while placed.any(it => it.lasts_while_paid() and today.day < it.span.end) {
    today.settle(edit placed)
    left = today.charge(placed, :partner, today.left_for(placed, :partner))
    today = Today { day: today.day + 1, left, terms }
  }
}

// Ends each paid-days period that can't have this day. One end can start followers on this very
// day, which bear on the others, so they're all looked at again after each.
fn Today.settle(self, edit placed: List<Placed>) {
  loop {
    at = @next_to_end(placed, :mother) else @next_to_end(placed, :partner) else return
    end_before(edit placed, at, @day)
  }
}

fn end_before(edit placed: List<Placed>, at: Int, day: Int) {
  placed[at].span = Span { start: placed[at].span.start, end: day }
  line_up(edit placed)
}

fn Today.next_to_end(self, placed: [Placed], parent: Parent) -> Int? {
  if placed.find_where(it => @is_open(it, parent) and not @can_have(placed, it)) is some(at) {
    return at
  }

  if placed.count(it => it.covers(parent, @day)) < 2 { return none }
  winner = try @winner(placed, parent)
  loser = try placed.find_where(it => @is_open(it, parent) and it.id != winner)

  // The loser's end may start a follower of its own that keeps the winner from the day after all.
  var trial: List<Placed> = placed
  end_before(edit trial, loser, @day)
  if @winner(trial, parent) == winner { loser } else { placed.find_where(it => it.id == winner) }
}

// The id of the paid-days period that has the best right to this day.
fn Today.winner(self, placed: [Placed], parent: Parent) -> Int? {
  placed
    .filter(it => @is_open(it, parent) and @can_have(placed, it))
    .min_by(it => (-it.span.start, it.id))?.id
}

// Whether this is one of the parent's paid-days periods, and has started but not ended.
fn Today.is_open(self, period: Placed, parent: Parent) -> Bool {
  period.lasts_while_paid() and period.covers(parent, @day)
}

// Whether the period could have this day, if the parent's other paid-days periods gave way.
fn Today.can_have(self, placed: [Placed], period: Placed) -> Bool {
  kept_back = period.kept_back else return true
  if placed.any(it => not it.lasts_while_paid() and it.covers(period.parent, @day)) { return false }

  var left = @left_for(placed, period.parent)
  charge = charge_day(edit left, @leave_in(period), @terms)
  charge.unpaid == 0 and (charge.paid.shared == 0 or left.shared >= kept_back * whole_day)
}

// What's left when this parent's turn comes. The mother's is first.
fn Today.left_for(self, placed: [Placed], parent: Parent) -> Amounts {
  if parent == :mother { @left } else { @charge(placed, :mother, @left) }
}

// What remains of `left` once this parent's day has been charged.
fn Today.charge(self, placed: [Placed], parent: Parent, take left: Amounts) -> Amounts {
  period = period_on(placed, parent, @day) else return left
  _ = charge_day(edit left, @leave_in(period), @terms)
  left
}

fn Today.leave_in(self, period: Placed) -> LeaveDay {
  LeaveDay { day: @day, parent: period.parent, period_id: period.id, share: period.share }
}

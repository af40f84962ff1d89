// Turns periods into single days of leave. Periods may overlap, but each parent has each day once.
import ./calendar { Span }
import ./periods { Placed }
import ./scheme { Parent, Share }

pub data LeaveDay { day: Int, parent: Parent, period_id: Int, share: Share }

// From the first day of anyone's leave to the last. It's empty if there's no leave.
pub fn extent(periods: [Placed]) -> Span {
  claim every period in periods { result.holds(period.span) }
  claim result.is_empty() or periods.any(it => not it.span.is_empty() and it.span.end == result.end)
  claim result.is_empty()
    or periods.any(it => not it.span.is_empty() and it.span.start == result.start)

  var whole = Span { start: 0, end: 0 }
  for period in periods { whole = whole.joined(period.span) }
  whole
}

// The period that a parent's day belongs to. Where several ask for it, that's the one with the
// largest share, so no fraction is dropped, and on a tie it's the first.
pub fn period_on(periods: [Placed], parent: Parent, day: Int) -> Placed? {
  claim match result {
    none => not periods.any(period => period.covers(parent, day))
    some(found) => periods.has(found)
      and found.covers(parent, day)
      and periods.all(period => not period.covers(parent, day) or period.share <= found.share)
  }

  var best: Placed? = none
  for period in periods {
    if period.covers(parent, day) and period.share > (best?.share else 0) { best = period }
  }

  best
}

// Whether a day of leave is just what was asked for: a period has that day at that share, and no
// period has more of it.
pub spec fn was_requested(periods: [Placed], leave: LeaveDay) -> Bool {
  (any period in periods {
    period.covers(leave.parent, leave.day)
      and period.id == leave.period_id
      and period.share == leave.share
  })
    and (every period in periods {
      if period.covers(leave.parent, leave.day) { period.share <= leave.share }
    })
}

pub spec fn is_on_leave(periods: [Placed], parent: Parent, day: Int) -> Bool {
  any period in periods { period.covers(parent, day) }
}

// The mother is first on a day that both parents have.
pub spec fn comes_before(leave: LeaveDay, other: LeaveDay) -> Bool {
  leave.day < other.day
    or (leave.day == other.day and leave.parent == :mother and other.parent == :partner)
}

pub fn leave_days(periods: [Placed]) -> List<LeaveDay> {
  claim every parent: Parent, day: Int {
    result.count(leave => leave.parent == parent and leave.day == day)
      == if is_on_leave(periods, parent, day) { 1 } else { 0 }
  }

  claim every leave in result { was_requested(periods, leave) }
  claim every later in 0..result.size {
    every earlier in 0..later { comes_before(result[earlier], result[later]) }
  }

  whole = extent(periods)
  var days = List<LeaveDay>()
  for today in whole.start..whole.end {
    invariant every parent: Parent, day: Int {
      days.count(leave => leave.parent == parent and leave.day == day)
        == if day < today and is_on_leave(periods, parent, day) { 1 } else { 0 }
    }

    add_day(edit days, periods, :mother, today)
    add_day(edit days, periods, :partner, today)
  }

  days
}

fn add_day(edit days: List<LeaveDay>, periods: [Placed], parent: Parent, day: Int) {
  period = period_on(periods, parent, day) else return
  days.push(LeaveDay { day, parent, period_id: period.id, share: period.share })
}

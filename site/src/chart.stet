// The timeline's geometry. Weekdays run from left to right, and weekends take no room.
import time { Date }
import zone
import ./rules/calendar { Span, add_months, weekday_from }
import ./rules/leave_days { extent }
import ./rules/ledger { Charge, Ledger }
import ./rules/outcome { Outcome }
import ./rules/periods { Placed }
import ./rules/scheme { Allowance, Parent }

// Even an empty plan shows a month before the birth and most of a year after it.
const least_before = 20
const least_after = 230
const most_ticks = 18

pub data Axis { days: Span }

// An axis of whole months, with room for all the leave in each of these outcomes.
pub fn Axis.around(outcomes: [Outcome]) -> Axis {
  var days = Span { start: 0, end: 0 }
  for worked in outcomes {
    birth = worked.terms.birth
    days = days.joined(Span { start: birth - least_before, end: birth + least_after })
    days = days.joined(extent(worked.placed.map(it => Placed { ..it, span: footprint(it) })))
  }

  after_last = add_months(days.last_date().with_day(1), 1)
  Axis {
    days: Span {
      start: weekday_from(days.first_date().with_day(1)),
      end: weekday_from(after_last),
    },
  }
}

// These two are percentages of the axis.
pub fn Axis.left(self, day: Int) -> F64 { F64(day - @days.start) * 100.0 / F64(@days.length()) }
pub fn Axis.width(self, span: Span) -> F64 { F64(span.length()) * 100.0 / F64(@days.length()) }

// `year` is only given where it changes.
pub data Tick { key day: Int, month: Text, year: Int? }

// Each month has a tick, unless there are so many that their names would collide.
pub fn Axis.ticks(self) -> List<Tick> {
  first = @days.first_date().with_day(1)
  months = first.months_until(@days.last_date()) + 1
  var ticks = List<Tick>(), previous: Date? = none
  for index in 0..months by months.ceil_div(most_ticks) {
    date = add_months(first, index)
    year: Int? = if previous?.year == date.year { none } else { Int(date.year) }
    ticks.push(Tick {
      day: weekday_from(date),
      month: zone.format("%b", date.start_of_day()),
      year,
    })

    previous = date
  }

  ticks
}

// Such a period has no days, but gets a dashed mark where it would have started, so that it can be
// moved. Empty leave until the birth isn't drawn at all.
pub fn is_dashed(period: Placed) -> Bool {
  period.why_empty() is some(:misses_its_cutoff | :starved)
}

pub fn footprint(period: Placed) -> Span {
  if not is_dashed(period) { return period.span }
  Span { start: period.span.start, end: period.span.start + 1 }
}

pub fn bars(placed: [Placed], parent: Parent) -> List<Placed> {
  placed.filter(it => it.parent == parent and not footprint(it).is_empty())
}

// The row for each period's id. A period goes below any that it overlaps, so that none is hidden.
pub fn rows(periods: [Placed]) -> Map<Int, Int> {
  var row_ends = List<Int>(), chosen = Map<Int, Int>()
  for period in periods.sorted_by(it => it.span.start) {
    row = row_ends.find_where(end => end <= period.span.start) else row_ends.size
    if row == row_ends.size { row_ends.push(0) }
    row_ends[row] = footprint(period).end
    chosen[period.id] = row
  }

  chosen
}

pub fn row_count(rows: Map<Int, Int>) -> Int { (rows.values().max() else 0) + 1 }

// How far down a bar is. `row` counts on through both lanes.
pub data Level { lane: Int, row: Int }

// It runs from the end of one period, over the wait, to the start of the follower with this id.
pub data Arrow { key id: Int, wait: Span, from: Level, to: Level }

pub fn arrows(placed: [Placed]) -> List<Arrow> {
  var levels = Map<Int, Level>(), above = 0
  for lane, parent in Parent.all {
    own = rows(bars(placed, parent))
    for id, row in own { levels[id] = Level { lane, row: above + row } }
    above += row_count(own)
  }

  placed.filter_map(period => {
    link = try period.link
    wait = Span { start: period.span.start - link.wait, end: period.span.start }
    Arrow { id: period.id, wait, from: levels[link.leader], to: levels[period.id] }
  })
}

// A stretch of a period that one allowance pays for, or none does. Its ends are in days from the
// period's start, and a day that's split is divided in proportion.
pub data Stripe { source: Allowance?, from: F64, to: F64 }

pub fn stripes(ledger: Ledger, period: Placed) -> List<Stripe> {
  var found = List<Stripe>()
  for charge in ledger.charges {
    if charge.leave.period_id != period.id { continue }
    for piece in pieces(charge, F64(charge.leave.day - period.span.start)) {
      if edit found.last() is some(last) and last.source == piece.source and last.to == piece.from {
        last.to = piece.to
      } else {
        found.push(piece)
      }
    }
  }

  found
}

fn pieces(charge: Charge, start: F64) -> List<Stripe> {
  share = F64(charge.leave.share)
  var found = List<Stripe>(), so_far = 0
  for (source, amount) in charge.cost().parts() {
    from = start + F64(so_far) / share
    so_far += amount
    found.push(Stripe { source, from, to: start + F64(so_far) / share })
  }

  found
}

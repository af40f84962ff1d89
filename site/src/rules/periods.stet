// The periods that parents ask for, and where they fall once the date of birth is known.
import json { Json }
import time { Date }
import ./calendar {
  PlanDate, Span, last_plan_date, plan_date_of, plan_days, weekday_after, weekday_from,
}
import ./scheme { Parent, Share }

part saved_timing

// The scheme's three years never have more weekdays than this.
pub const max_days = 785

pub type Offset = Int where 0 <= it <= max_days
pub type Length = Int where 1 <= it <= max_days

// Whole shared days that a period leaves in the pool.
pub type KeptBack = Int where 0 <= it <= 999

// `leader` is the id of the period that's followed.
pub data Link { leader: Int, wait: Offset }

// Offsets, waits and lengths are in weekdays.
pub type Start = after_birth(offset: Offset) | fixed(first: PlanDate) | after_period(link: Link)
pub type Ending = length(Length) | last_day(PlanDate) | while_paid(kept_back: KeptBack)

// Not every ending goes with every start. `is_valid` says which do.
pub type Timing = until_birth(before_due: Offset) | from(start: Start, ending: Ending)

pub fn Timing.start(self) -> Start? {
  :from(start, _) = self else return none
  start
}

pub fn Timing.link(self) -> Link? {
  some(:after_period(link)) = @start() else return none
  link
}

// This is none unless the period lasts as long as the paid days.
pub fn Timing.kept_back(self) -> KeptBack? {
  :from(_, :while_paid(kept_back)) = self else return none
  kept_back
}

pub fn Timing.lasts_while_paid(self) -> Bool { @kept_back() is not none }

// The weekdays that were typed. Leave until the birth and paid-days periods have no set length.
pub fn Timing.length(self) -> Int? {
  match self {
    :from(_, :length(length)) => length
    :from(:fixed(first), :last_day(last)) => Span.between(first, last).length()
    else => none
  }
}

pub fn Timing.can_stretch(self) -> Bool { @length() is not none }

// A fixed first day has a last day in place of a length, and no other start does. The two dates are
// in order, and have from one weekday to three years of them.
pub fn Timing.is_valid(self) -> Bool {
  match self {
    :from(:fixed(first), :last_day(last)) => 1 <= Span.between(first, last).length() <= max_days
    :from(:fixed(_), :length(_)) | :from(_, :last_day(_)) => false
    else => true
  }
}

fn Start.day(self, born: Date) -> Int {
  match self {
    :after_birth(offset) => weekday_from(born) + offset
    :fixed(first) => weekday_from(first)
    :after_period(link) => weekday_from(born) + link.wait
  }
}

// The weekday after the last, for a period that starts on `first`.
fn Ending.day(self, first: Int) -> Int {
  match self {
    :length(length) => first + length
    :last_day(last) => weekday_after(last)
    :while_paid(_) => first + max_days
  }
}

// This is none if it would take a fixed last day after 2099.
pub fn Start.lasting(self, length: Length) -> Timing? {
  claim if result is some(timing) {
    timing.is_valid() and timing.start() == self and timing.length() == length
  } else {
    self is :fixed(first) and weekday_from(first) + length > plan_days.end
  }

  :fixed(first) = self else return Timing.from(self, :length(length))
  Timing.from(self, :last_day(try plan_date_of(weekday_from(first) + length - 1)))
}

pub fn may_ask_for(parent: Parent, timing: Timing) -> Bool {
  timing.is_valid() and (parent == :mother or timing is not :until_birth(_))
}

pub fn may_end_by(timing: Timing, ends_by: PlanDate?) -> Bool {
  ends_by is none or timing is not :until_birth(_)
}

pub type Period {
  pub readonly key id: Int,
  pub readonly parent: Parent,
  pub readonly timing: Timing,
  pub readonly share: Share,
  // The latest last day. It leaves `timing` as it was typed.
  pub readonly ends_by: PlanDate? = none,
}
  // Code that makes a period has to prove this, and a saved plan or a link is tested as it's read.
  claim may_ask_for(@parent, @timing)
  claim may_end_by(@timing, @ends_by)

pub Period is Json

pub fn Period.new(
  id: Int,
  parent: Parent,
  timing: Timing,
  share: Share,
  ends_by: PlanDate? = none,
) -> Period {
  proved require may_ask_for(parent, timing) and may_end_by(timing, ends_by)

  Period { id, parent, timing, share, ends_by }
}

pub fn Period.with_id(self, id: Int) -> Period { Period { ..self, id } }

pub fn Period.follows(self, id: Int) -> Bool { @timing.link()?.leader == id }

// `now` starts as `removed` did, and is otherwise the period that `was` was. Only the end of 2099
// can cut its length short.
pub spec fn takes_over(was: Period, removed: Period, now: Period) -> Bool {
  now.id == was.id
    and now.parent == was.parent
    and now.share == was.share
    and now.ends_by == was.ends_by
    and now.timing.start() == removed.timing.start()
    and now.timing.kept_back() == was.timing.kept_back()
    and if was.timing is :from(_, :length(length)) {
      match now.timing {
        :from(_, :length(kept)) => kept == length
        :from(:fixed(first), :last_day(last)) =>
          Span.between(first, last).end == min(weekday_from(first) + length, plan_days.end)
        else => false
      }
    }
}

// What becomes of this period when another is removed. If it followed that, it takes its start.
pub fn Period.without(self, removed: Period) -> Period {
  claim if @follows(removed.id) { takes_over(self, removed, result) } else { result == self }

  if not @follows(removed.id) { return self }
  start = removed.timing.start() else panic("leave until the birth has no followers")
  timing: Timing = match @timing {
    :from(_, :length(length)) => start.lasting(length) else :from(start, :last_day(last_plan_date))
    :from(_, ending) => :from(start, ending)
    :until_birth(_) => @timing
  }

  Period { ..self, timing }
}

// The same period under a new id, in a plan where those that had `old_ids` are now 1, 2, 3 and so
// on.
pub fn Period.renumbered(self, id: Int, old_ids: [Int]) -> Period {
  :from(:after_period(link), ending) = @timing else return @with_id(id)
  at = old_ids.find(link.leader) else panic("no period in a plan follows nothing")
  Period { ..self, id, timing: :from(:after_period(Link { ..link, leader: at + 1 }), ending) }
}

// A period with the days that it falls on.
pub data Placed {
  key id: Int,
  parent: Parent,
  span: Span,
  share: Share,
  link: Link? = none,
  kept_back: KeptBack? = none,
  // The weekdays that it asks for, however many it gets.
  full_length: Int,
  // The first weekday after its latest last day.
  cutoff: Int? = none,
}

// It has all the days that it asks for, but for those from its cutoff on.
pub spec fn is_at_its_longest(period: Placed) -> Bool {
  (start, end) = (period.span.start, period.span.end)
  if period.cutoff is some(cutoff) {
    end == max(min(start + period.full_length, cutoff), start)
  } else {
    end == start + period.full_length
  }
}

pub spec fn is_cut_off(period: Placed, day: Int) -> Bool {
  period.cutoff is some(cutoff) and day >= cutoff
}

// All the days that the period may have if it starts on this one.
pub fn Placed.span_from(self, start: Int) -> Span {
  end = start + @full_length
  cutoff = @cutoff else return Span { start, end }
  Span { start, end: max(min(end, cutoff), start) }
}

pub fn Placed.lasts_while_paid(self) -> Bool { @kept_back is not none }
pub fn Placed.days_cut_off(self) -> Int { @full_length - (@span.end - @span.start) }

// Why a period has no days.
pub type WhyEmpty =
  // It's leave until the birth, and the birth leaves it no time.
  | birth_comes_first
  // It would start after its latest last day.
  | misses_its_cutoff
  // It's a paid-days period that starts in time, but can't have even its first day.
  | starved

// This is none if it has days.
pub fn Placed.why_empty(self) -> WhyEmpty? {
  if not @span.is_empty() { return none }
  if @cutoff is some(cutoff) and @span.start >= cutoff { return :misses_its_cutoff }
  if @lasts_while_paid() { :starved } else { :birth_comes_first }
}

pub fn Placed.covers(self, parent: Parent, day: Int) -> Bool {
  @parent == parent and @span.has(day)
}

// The days of the period that has this id. One that isn't there has none.
pub fn span_in(placed: [Placed], id: Int) -> Span {
  placed.first_where(it => it.id == id)?.span else Span { start: 0, end: 0 }
}

// Where a period falls by itself, with no latest last day. A follower is put as if the period that
// it follows ended at the birth, and a paid-days period at its longest. `Plan.place` goes on from
// there.
pub fn Timing.span(self, due: Date, born: Date) -> Span {
  match self {
    :until_birth(before_due) => Span {
      start: weekday_from(due) - before_due,
      end: weekday_from(born),
    }
    :from(start, ending) => {
      first = start.day(born)
      Span { start: first, end: ending.day(first) }
    }
  }
}

// It's the same parent's period, of the same kind, with the same share and latest last day.
pub spec fn differs_only_in_days(period: Period, other: Period) -> Bool {
  period.id == other.id
    and period.parent == other.parent
    and period.share == other.share
    and period.ends_by == other.ends_by
    and other.timing.kept_back() == period.timing.kept_back()
    and match period.timing.start() {
      none => other.timing is :until_birth(_)
      some(:after_birth(_)) => other.timing is :from(:after_birth(_), _)
      some(:fixed(_)) => other.timing is :from(:fixed(_), _)
      some(:after_period(link)) => other.follows(link.leader)
    }
}

// Moves the period by so many weekdays, as far as it can go. For a follower, that changes its wait.
// Fixed dates stay as they are if either would leave the years that a plan can have.
pub fn Period.moved(self, days: Int) -> Period {
  claim differs_only_in_days(self, result)

  timing: Timing = match @timing {
    :until_birth(before_due) => :until_birth((before_due - days).clamp(0, max_days))
    :from(start, ending) =>
      :from(start.moved(days) else return self, ending.moved(days) else return self)
  }

  Period { ..self, timing }
}

fn Start.moved(self, days: Int) -> Start? {
  match self {
    :after_birth(offset) => Start.after_birth((offset + days).clamp(0, max_days))
    :fixed(first) => Start.fixed(try plan_date_of(weekday_from(first) + days))
    :after_period(link) =>
      Start.after_period(Link { ..link, wait: (link.wait + days).clamp(0, max_days) })
  }
}

fn Ending.moved(self, days: Int) -> Ending? {
  :last_day(last) = self else return self
  Ending.last_day(try plan_date_of(weekday_after(last) - 1 + days))
}

// Moves the end by so many weekdays, as far as it can go. Only a length or a last day can move.
pub fn Period.stretched(self, days: Int) -> Period {
  claim differs_only_in_days(self, result)

  length = @timing.length() else return self
  @with_length((length + days).clamp(1, max_days)) else self
}

// The period from the same weekday, with this length. As in a move, a fixed first day that's on a
// weekend becomes the Monday. It's none for leave until the birth, or a last day after 2099.
pub fn Period.with_length(self, length: Length) -> Period? {
  typed = try @timing.start()
  start = try typed.moved(0)
  Period { ..self, timing: try start.lasting(length) }
}

pub fn Period.place(self, due: Date, born: Date) -> Placed {
  claim result.id == @id and result.parent == @parent and result.share == @share
  claim is_at_its_longest(result)

  asked = @timing.span(due, born)
  uncut = Placed {
    id: @id,
    parent: @parent,
    span: asked,
    share: @share,
    link: @timing.link(),
    kept_back: @timing.kept_back(),
    full_length: asked.end - asked.start,
    cutoff: @ends_by.map(date => weekday_after(date)),
  }

  Placed { ..uncut, span: uncut.span_from(asked.start) }
}

// What happens to a period when the baby is born on `tried` in place of `planned`.
pub proof fn only_tied_periods_move(period: Period, due: Date, planned: Date, tried: Date) {
  spec was = period.timing.span(due, planned)
  spec now = period.timing.span(due, tried)
  spec shift = weekday_from(tried) - weekday_from(planned)
  claim match period.timing {
    :until_birth(_) => now.start == was.start and now.end == weekday_from(tried)
    :from(:fixed(first), :last_day(last)) => now == was and now == Span.between(first, last)
    :from(:fixed(first), _) => now == was and now.start == weekday_from(first)
    :from(_, _) => now.start == was.start + shift and now.end == was.end + shift
  }

  // Only a latest last day changes that, and only at the end.
  spec placed = period.place(due, tried).span
  claim placed.start == now.start and (period.ends_by is not none or placed == now)
}

// However early or late the baby is, leave that's tied to the birth never starts before it, and
// never collides with leave that runs until it.
pub proof fn the_birth_divides_leave(
  lead: Offset,
  offset: Offset,
  length: Length,
  due: Date,
  born: Date,
) {
  spec tied = Timing.from(:after_birth(offset), :length(length)).span(due, born)
  claim tied.start >= weekday_from(born)
  claim tied.within(Timing.until_birth(lead).span(due, born)).is_empty()
}

// Whether a period of this kind can be put on these days.
pub spec fn has_room(timing: Timing, start: Int, end: Int, due: Date, born: Date) -> Bool {
  match timing {
    :until_birth(_) => 0 <= weekday_from(due) - start <= 785
    :from(_, :length(_)) => 0 <= start - weekday_from(born) <= 785 and 1 <= end - start <= 785
    :from(_, :last_day(_)) =>
      plan_days.start <= start and end <= plan_days.end and 1 <= end - start <= 785
    :from(:fixed(_), :while_paid(_)) => plan_days.start <= start < plan_days.end
    :from(_, :while_paid(_)) => 0 <= start - weekday_from(born) <= 785
  }
}

// A period moves as far as it's asked to if there's room, and never farther or the other way. It
// keeps its length, except that leave until the birth keeps its end.
pub proof fn moving_keeps_the_length(period: Period, days: Int, due: Date, born: Date) {
  require period.moved(days) returns _

  spec was = period.timing.span(due, born)
  spec now = period.moved(days).timing.span(due, born)
  claim if has_room(period.timing, was.start + days, was.end + days, due, born) {
    now.start == was.start + days
  }

  claim min(days, 0) <= now.start - was.start <= max(days, 0)
  claim if period.timing is :until_birth(_) {
    now.end == was.end
  } else {
    now.length() == was.length()
  }
}

// Its end moves in the same way, and its start stays. Leave until the birth and paid-days periods
// can't be stretched.
pub proof fn stretching_keeps_the_start(period: Period, days: Int, due: Date, born: Date) {
  require period.stretched(days) returns _

  spec was = period.timing.span(due, born)
  spec now = period.stretched(days).timing.span(due, born)
  claim now.start == was.start
  claim min(days, 0) <= now.end - was.end <= max(days, 0)
  claim if period.timing is :until_birth(_) | :from(_, :while_paid(_)) {
    period.stretched(days) == period
  } else if has_room(period.timing, was.start, was.end + days, due, born) {
    now.end == was.end + days
  }
}

// A period while it's in the form, where any field may be blank or wrong.
import time { Date }
import ./rules/calendar { PlanDate, Span, days_a_week, weekday_from }
import ./rules/periods {
  Ending, KeptBack, Length, Link, Offset, Period, Start, Timing, max_days, may_ask_for, span_in,
}
import ./rules/plan { Plan }
import ./rules/scheme { Parent, Share, before_birth_weeks }

pub table Kind | label: Str             | hint: Str {
  after_birth  | "Tied to the birth"    | "It moves with the birth, and keeps its length."
  fixed        | "Fixed dates"          | "It stays put whenever the baby comes."
  after_period | "After another period" | "It moves whenever the end of that period does."
  until_birth  | "Until the birth"      | "It starts before the due date, and ends when the baby comes."
}

// The kinds' hints promise a length or dates, which a paid-days period doesn't keep.
pub table paid_hint(kind: Kind) -> Str {
  :after_birth => "Its start moves with the birth."
  :fixed       => "Its first day stays put whenever the baby comes."
  else         => kind.hint
}

// A number of weekdays, as it's typed.
pub data Count { weeks: Text, days: Text }

// What's in a date field that may be left blank. A mistyped date, such as 31 June, isn't a blank.
pub type DateEntry = blank | mistyped | date(Date)

// Only the fields that `kind` and `chose_paid_days` use are read.
pub data Draft {
  id: Int,
  parent: Parent,
  kind: Kind,
  offset: Count,
  length: Count,
  lead: Count,
  leader: Int?,
  wait: Count,
  first: Date?,
  last: Date?,
  // This is remembered, but has no effect, while the kind is leave until the birth.
  chose_paid_days: Bool,
  kept_back: Text,
  ends_by: DateEntry,
  share: Text,
}

pub type Reading = valid(Period) | mistaken(message: Text)

data Mistake { message: Text }

const no_leader = "Choose a period for this one to follow."

// This fills in the other kinds' fields too, as near to the same days as they can get.
pub fn Draft.of(period: Period, plan: Plan) -> Draft {
  (changed, id) = plan.with_period(period)
  placed = changed.placed()
  span = span_in(placed, id)
  nearest =
    changed.leaders_for(id, placed).min_by(it => (span_in(placed, it.id).end - span.start).abs())

  // A latest last day doesn't change the length that was typed.
  asked = if period.timing.lasts_while_paid() {
    span
  } else {
    period.timing.span(plan.due, plan.birth())
  }

  length = asked.length().clamp(1, max_days)
  lead = weekday_from(plan.due) - span.start
  var draft = Draft {
    id: period.id,
    parent: period.parent,
    kind: :after_birth,
    offset: Count.of((span.start - weekday_from(plan.birth())).clamp(0, max_days)),
    length: Count.of(length),
    lead: Count.of(if lead > 0 { lead } else { before_birth_weeks * days_a_week }),
    leader: nearest?.id,
    wait: Count.of(0),
    first: span.first_date(),
    last: calendar.date_of(span.start + length - 1),
    chose_paid_days: period.timing.lasts_while_paid(),
    kept_back: "{period.timing.kept_back() else 0}",
    ends_by: if period.ends_by is some(latest) { :date(latest) } else { :blank },
    share: "{period.share}",
  }

  match period.timing {
    :until_birth(before_due) => (draft.kind, draft.lead) = (:until_birth, Count.of(before_due))
    :from(:after_birth(_), _) => {}
    :from(:fixed(first), _) => (draft.kind, draft.first) = (:fixed, first)
    :from(:after_period(link), _) =>
      (draft.kind, draft.leader, draft.wait) = (:after_period, link.leader, Count.of(link.wait))
  }

  if period.timing is :from(_, :last_day(last)) { draft.last = last }
  draft
}

// Changes how the period is timed, and keeps its days where that's possible.
pub fn Draft.switch_to(edit self, kind: Kind, plan: Plan) {
  @refill(plan)
  @kind = kind
}

// A period that's given a length again gets that of its paid days.
pub fn Draft.switch_ending(edit self, chose_paid_days: Bool, plan: Plan) {
  if @lasts_while_paid() { @refill(plan) }
  @chose_paid_days = chose_paid_days
}

pub fn Draft.lasts_while_paid(self) -> Bool { @chose_paid_days and @kind != :until_birth }

// Fills in the fields that aren't in use, if those that are make sense.
fn Draft.refill(edit self, plan: Plan) {
  timing = @timing() catch _ { return }

  // The form may have the partner on leave until the birth, which only the mother's period can be.
  parent = if timing is :until_birth(_) { Parent.mother } else { @parent }
  ends_by = @latest_last_day(timing) catch _ { none }
  period = Period(@id, parent, timing, @percentage() else 100, ends_by: ends_by)
  if not plan.can_take(period) { return }
  self = Draft { ..Draft.of(period, plan), parent: @parent, ends_by: @ends_by, share: @share }
}

// What saving would put in the plan, for a form that was opened on `seen`.
pub fn Draft.read(self, plan: Plan, seen: Period) -> Reading {
  entered = @period() catch mistake { return :mistaken(mistake.message) }
  revised = plan.revision(seen, entered)
  if plan.can_take(revised) { return :valid(revised) }
  if @kind != :until_birth { return :mistaken(no_leader) }
  :mistaken("Another period follows this one, and leave until the birth can’t be followed.")
}

// The period to give Fit, if the form has one that it can take. Fit chooses the length, so the
// form's isn't read, and may be blank or wrong. A single day stands in for it.
pub fn Draft.to_fit(self, plan: Plan, seen: Period) -> Period? {
  if @lasts_while_paid() { return none }
  start = try (@start() catch _ { none })
  entered = @period_with(try start.lasting(1)) catch _ { return none }
  revised = plan.revision(seen, entered)
  if plan.can_take(revised) { revised } else { none }
}

fn Draft.period(self) -> Period {
  if @kind == :until_birth and @parent != :mother {
    refuse("Only the mother has leave before the birth.")
  }

  @period_with(@timing())
}

fn Draft.period_with(self, timing: Timing) -> Period {
  proved require may_ask_for(@parent, timing)

  share = @percentage() else refuse("Give a whole percentage from 1 to 100.")
  Period(@id, @parent, timing, share, ends_by: @latest_last_day(timing))
}

fn Draft.latest_last_day(self, timing: Timing) -> PlanDate? {
  if timing is :until_birth(_) { return none }
  match @ends_by {
    :blank => none
    :mistyped =>
      refuse("The latest last day isn’t a whole, real date. Put it right, or clear all of it.")
    :date(latest) => date_from(latest)
  }
}

fn Draft.percentage(self) -> Share? { Share.of(try @share.trim().to_int()) }

fn Draft.timing(self) -> Timing {
  start = @start() else return :until_birth(offset_of(@lead))
  :from(start, @ending(start))
}

// This is none for leave until the birth.
fn Draft.start(self) -> Start? {
  match @kind {
    :until_birth => none
    :after_birth => Start.after_birth(offset_of(@offset))
    :after_period => Start.after_period(@link())
    :fixed if @first is none and @lasts_while_paid() => refuse("Give the first day.")
    :fixed => Start.fixed(date_from(@first))
  }
}

fn Draft.ending(self, start: Start) -> Ending {
  if @lasts_while_paid() { return :while_paid(@days_kept_back()) }
  :fixed(first) = start else return :length(length_of(@length.weekdays()))
  last = date_from(@last)
  if last < first { refuse("The last day can’t be before the first.") }
  _ = length_of(Span.between(first, last).length())
  :last_day(last)
}

fn Draft.days_kept_back(self) -> KeptBack {
  days = if @kept_back.is_blank() { some(0) } else { @kept_back.trim().to_int() }
  if days is some(number) and KeptBack.of(number) is some(kept_back) { return kept_back }
  refuse("Keep back a whole number of days, from 0 to 999.")
}

fn Draft.link(self) -> Link {
  leader = @leader else refuse(no_leader)
  Link { leader, wait: Offset.of(@wait.weekdays()) else refuse("Wait three years at most.") }
}

fn offset_of(count: Count) -> Offset {
  Offset.of(count.weekdays()) else refuse("Start within three years of the birth.")
}

fn length_of(weekdays: Int) -> Length {
  if weekdays == 0 { refuse("A period needs at least one weekday.") }
  Length.of(weekdays) else refuse("A period can last three years at most.")
}

fn date_from(field: Date?) -> PlanDate {
  date = field else refuse("Give the first day and the last.")
  PlanDate.of(date) else refuse("Give a year from 2000 to 2099.")
}

fn Count.of(weekdays: Int) -> Count {
  Count { weeks: "{weekdays / days_a_week}", days: "{weekdays % days_a_week}" }
}

fn Count.weekdays(self) -> Int { whole_number(@weeks) * days_a_week + whole_number(@days) }

fn whole_number(typed: Str) -> Int {
  if typed.is_blank() { return 0 }
  if typed.trim().to_int() is some(number) and u32.of(number) is not none { return number }
  refuse("Give weeks and days as whole numbers, from 0 up.")
}

fn refuse(message: Str) -> never { fail Mistake { message } }

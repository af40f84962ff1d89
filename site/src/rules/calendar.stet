// Leave is counted in weekdays, so the rules number the weekdays one after another, and never meet
// a weekend. Friday's number is followed by Monday's.
import time { Date }

pub const days_a_week = 5

// A date that a person can enter. The limits catch a year that's only half typed.
pub type PlanDate = Date where 2000 <= it.year <= 2099, "Give a year from 2000 to 2099."

pub const first_plan_date: PlanDate = Date { year: 2000, month: 1, day: 1 }
pub const last_plan_date: PlanDate = Date { year: 2099, month: 12, day: 31 }
pub const plan_days = Span.between(first_plan_date, last_plan_date)

// Weekday 0 is Monday, December 29, 1969, which is this many days before a Date's day 0.
const monday_offset = 3

// The number of the first weekday that's on or after `date`.
pub fn weekday_from(date: Date) -> Int { weekdays_before(date.day_number()) }

// The number of the first weekday that's after `date`.
pub fn weekday_after(date: Date) -> Int { weekdays_before(Int(date.day_number()) + 1) }

fn weekdays_before(day_number: Int) -> Int {
  days = day_number + monday_offset
  days.floor_div(7) * days_a_week + min(days.floor_mod(7), days_a_week)
}

fn day_number_of(weekday: Int) -> Int {
  weekday.floor_div(days_a_week) * 7 + weekday.floor_mod(days_a_week) - monday_offset
}

// The day number of a weekday's date, for claims.
pub spec fn falls_on(weekday: Int) -> Int { weekday + weekday.floor_div(5) * 2 - 3 }

pub spec fn is_first_weekday_from(weekday: Int, day_number: Int) -> Bool {
  falls_on(weekday - 1) < day_number <= falls_on(weekday)
}

pub fn date_of(weekday: Int) -> Date {
  claim result.day_number() == falls_on(weekday) and result.weekday() <= 5

  Date.from_day_number(day_number_of(weekday))
}

pub fn plan_date_of(weekday: Int) -> PlanDate? {
  claim match result {
    some(date) => weekday_from(date) == weekday and weekday_after(date) == weekday + 1
    none => not plan_days.has(weekday)
  }

  PlanDate.of(date_of(weekday))
}

pub fn add_days(date: Date, days: Int) -> Date {
  date.plus_days(days) else panic("a plan's dates are far from the calendar's ends")
}

pub fn add_months(date: Date, months: Int) -> Date {
  date.plus_months(months) else panic("a plan's dates are far from the calendar's ends")
}

// This counts every day of the week, and is negative if `to` is the earlier date.
pub fn days_between(from: Date, to: Date) -> Int { Int(to.day_number()) - from.day_number() }

// The weekdays from `start` up to, but not including, `end`.
pub data Span { start: Int, end: Int }

pub fn Span.between(first: Date, last: Date) -> Span {
  Span { start: weekday_from(first), end: weekday_after(last) }
}

pub fn Span.has(self, day: Int) -> Bool { @start <= day < @end }
pub fn Span.is_empty(self) -> Bool { @end <= @start }
pub fn Span.length(self) -> Int { max(@end - @start, 0) }
pub fn Span.first_date(self) -> Date { date_of(@start) }
pub fn Span.last_date(self) -> Date { date_of(@end - 1) }
pub fn Span.shifted(self, days: Int) -> Span { Span { start: @start + days, end: @end + days } }

pub fn Span.within(self, other: Span) -> Span {
  claim every day: Int { result.has(day) == (@has(day) and other.has(day)) }

  Span { start: max(@start, other.start), end: min(@end, other.end) }
}

pub fn Span.meets(self, other: Span) -> Bool { not @within(other).is_empty() }

pub fn Span.holds(self, other: Span) -> Bool {
  other.is_empty() or (@start <= other.start and other.end <= @end)
}

// The shortest span that holds both.
pub fn Span.joined(self, other: Span) -> Span {
  if other.is_empty() { return self }
  if @is_empty() { return other }
  Span { start: min(@start, other.start), end: max(@end, other.end) }
}

// A span between two dates has just the weekdays that fall from the first to the last.
pub proof fn a_span_keeps_to_its_dates(first: Date, last: Date, weekday: Int) {
  claim Span.between(first, last).has(weekday)
    == (first.day_number() <= falls_on(weekday) <= last.day_number())
}

// Monday to Friday count as one day each, and Saturday and Sunday as none.
pub proof fn only_weekdays_count(date: Date) {
  claim Span.between(date, date).length() == if date.weekday() <= 5 { 1 } else { 0 }
}

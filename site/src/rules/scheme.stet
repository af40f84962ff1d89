// The sample scheme. It's modeled on Norway's parental benefit, but is simpler, and isn't the law.
import time { Date }
import ./calendar { Span, add_days, add_months, days_a_week, is_first_weekday_from, weekday_from }

pub const before_birth_weeks = 3
pub const earliest_start_weeks = 12
pub const recovery_weeks = 6
pub const premature_weeks = 7
pub const years_to_use = 3
pub const notice_weeks = 4

// Leave is counted in hundredths of a day, so a day at any percentage is exact.
pub const whole_day = 100

// How much of each day is leave, as a percentage.
pub type Share = Int where 1 <= it <= whole_day, "Give a percentage from 1 to 100."

pub type Parent = mother | partner

// A lower rate of pay lasts for more days.
pub table Rate | percent: Int | reserved_days: Int | shared_days: Int {
  full         | 100          | 75                 | 80
  reduced      | 80           | 95                 | 101
}

pub type Allowance = before_birth | mother | partner | shared

// So many hundredths of a day of each allowance.
pub data Amounts { before_birth: Int = 0, mother: Int = 0, partner: Int = 0, shared: Int = 0 }

pub fn Amounts.of(self, allowance: Allowance) -> Int {
  match allowance {
    :before_birth => @before_birth
    :mother => @mother
    :partner => @partner
    :shared => @shared
  }
}

pub fn Amounts.total(self) -> Int { @before_birth + @mother + @partner + @shared }

// What the scheme gives one family, for one date of birth.
pub data Terms {
  granted: Amounts,
  // The first weekday of the child's life.
  birth: Int,
  // The days that the allowance for before the birth can pay for.
  last_weeks: Span,
  // The mother has to be on full leave for all of these.
  recovery: Span,
  // The first day on which the mother may take leave.
  opening: Int,
  // The first day on which nobody may.
  expiry: Int,
} where opening <= birth < expiry and opening <= last_weeks.start and last_weeks.end == birth

// This and the next write README.md's numbers out again, so that a slip in a constant can't hide.
pub spec fn grants_the_schemes_days(granted: Amounts, rate: Rate, due: Date, born: Date) -> Bool {
  (reserved, pool) = if rate == :full { (75, 80) } else { (95, 101) }
  is_premature = due.day_number() - born.day_number() > 49
  extra = if is_premature { weekday_from(due) - weekday_from(born) } else { 0 }
  granted.before_birth == 1500
    and granted.mother == reserved * 100
    and granted.partner == reserved * 100
    and granted.shared == (pool + extra) * 100
}

// The code counts in weekdays, and this in days of the calendar.
pub spec fn has_the_schemes_dates(given: Terms, due: Date, born: Date) -> Bool {
  (due_day, birth_day) = (due.day_number(), born.day_number())
  is_first_weekday_from(given.birth, birth_day)
    and is_first_weekday_from(given.opening, min(due_day - 84, birth_day))
    and is_first_weekday_from(given.last_weeks.start, due_day - 21)
    and given.recovery.start == given.birth
    and is_first_weekday_from(given.recovery.end, birth_day + 42)
    and born.plus_months(36) is some(third_birthday)
    and is_first_weekday_from(given.expiry, third_birthday.day_number())
}

pub fn terms(rate: Rate, due: Date, born: Date) -> Terms {
  claim grants_the_schemes_days(result.granted, rate, due, born)
  claim has_the_schemes_dates(result, due, born)

  birth = weekday_from(born)
  Terms {
    granted: Amounts {
      before_birth: before_birth_weeks * days_a_week * whole_day,
      mother: rate.reserved_days * whole_day,
      partner: rate.reserved_days * whole_day,
      shared: (rate.shared_days + extra_days(due, born)) * whole_day,
    },
    birth,
    last_weeks: Span { start: weekday_from(due) - before_birth_weeks * days_a_week, end: birth },
    recovery: Span { start: birth, end: birth + recovery_weeks * days_a_week },
    opening: min(weekday_from(due) - earliest_start_weeks * days_a_week, birth),
    expiry: weekday_from(add_months(born, years_to_use * 12)),
  }
}

// A very early birth adds the weekdays that the pregnancy was cut short by to the shared pool.
pub fn extra_days(due: Date, born: Date) -> Int {
  if calendar.days_between(born, due) <= premature_weeks * 7 { return 0 }
  Span { start: weekday_from(born), end: weekday_from(due) }.length()
}

// The days on which this parent may take leave.
pub fn Terms.window(self, parent: Parent) -> Span {
  Span { start: if parent == :mother { @opening } else { @birth }, end: @expiry }
}

// What each allowance pays for, as README.md has it. Claims go by this, and not by `may_pay`.
pub spec fn is_open_to(allowance: Allowance, parent: Parent, day: Int, given: Terms) -> Bool {
  is_in_time = given.birth <= day < given.expiry
  match allowance {
    :before_birth => parent == :mother and given.last_weeks.start <= day < given.birth
    :mother => parent == :mother and is_in_time
    :partner => parent == :partner and is_in_time
    :shared => is_in_time or (parent == :mother and given.opening <= day < given.birth)
  }
}

// Whether an allowance may pay for this parent's leave on this day.
pub fn Terms.may_pay(self, allowance: Allowance, parent: Parent, day: Int) -> Bool {
  claim result == is_open_to(allowance, parent, day, self)

  @window(parent).has(day) and match allowance {
    :before_birth => parent == :mother and @last_weeks.has(day)
    :mother => parent == :mother and day >= @birth
    :partner => parent == :partner
    :shared => true
  }
}

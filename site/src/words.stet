// How the page writes dates, amounts and names.
import time { Date }
import zone
import ./rules/calendar { Span, days_a_week }
import ./rules/plan { Plan }
import ./rules/scheme { Allowance, Parent, whole_day }

pub fn date(day: Date) -> Text { zone.format("%-d %b %Y", day.start_of_day()) }
pub fn long_date(day: Date) -> Text { zone.format("%A %-d %B %Y", day.start_of_day()) }

// A range leaves out the month and the year that its two ends share.
pub fn dates(span: Span) -> Text {
  if span.is_empty() { return "No days" }
  (first, last) = (span.first_date(), span.last_date())
  if first == last { return date(first) }
  pattern = if first.year != last.year {
    "%-d %b %Y"
  } else if first.month != last.month {
    "%-d %b"
  } else {
    "%-d"
  }

  "{zone.format(pattern, first.start_of_day())} – {date(last)}"
}

// Writes hundredths with just the decimals that they need.
pub fn number(hundredths: Int) -> Text {
  (whole, part) = (hundredths / 100, hundredths % 100)
  if part == 0 { return "{whole}" }
  if part % 10 == 0 { "{whole}.{part / 10}" } else { "{whole}.{part.zero_pad(2)}" }
}

pub fn days(hundredths: Int) -> Text {
  if hundredths == whole_day { "1 day" } else { "{number(hundredths)} days" }
}

pub fn length(weekdays: Int) -> Text { weeks_and_days(weekdays, days_a_week) }

fn weeks_and_days(count: Int, in_a_week: Int) -> Text {
  (weeks, rest) = (count / in_a_week, count % in_a_week)
  if weeks == 0 { return rest.with_noun("day", "days") }
  if rest == 0 { return weeks.with_noun("week", "weeks") }
  "{weeks.with_noun("week", "weeks")} {rest.with_noun("day", "days")}"
}

pub table role(parent: Parent) -> Str {
  :mother  => "Mother"
  :partner => "Partner"
}

// A parent goes by their first name, unless that's blank or wouldn't tell the two apart.
pub fn name(plan: Plan, parent: Parent) -> Text {
  own = first_name(plan.person(parent).name)
  is_shared = first_name(plan.mother.name) == first_name(plan.partner.name)
  if own.is_empty() or is_shared { role(parent) } else { own }
}

fn first_name(full_name: Str) -> Text { full_name.trim().cut(' ').0 }

pub fn allowance(plan: Plan, which: Allowance) -> Text {
  match which {
    :before_birth => "Before the birth"
    :mother => "Reserved for {name(plan, :mother)}"
    :partner => "Reserved for {name(plan, :partner)}"
    :shared => "Shared pool"
  }
}

// How the page writes dates, amounts and names.
import time { Date }
import zone
import ./rules/calendar { Span, days_a_week }
import ./rules/periods { Link, Period, Placed, Start, Timing }
import ./rules/plan { Hours, Plan }
import ./rules/scheme { Allowance, Parent, Share, whole_day }

pub fn date(day: Date) -> Text { zone.format("%-d %b %Y", day.start_of_day()) }
pub fn long_date(day: Date) -> Text { zone.format("%A %-d %B %Y", day.start_of_day()) }

pub fn dates(span: Span) -> Text {
  if span.is_empty() { return "No days" }
  date_range(span.first_date(), span.last_date())
}

// A range leaves out the month and the year that its two ends share.
pub fn date_range(first: Date, last: Date) -> Text {
  if first == last { return date(first) }
  pattern = if first.year != last.year {
    "%-d %b %Y"
  } else if first.month != last.month {
    "%-d %b"
  } else {
    "%-d"
  }

  "{zone.format(pattern, first.start_of_day())} – {date(last)}"
}

// Writes hundredths with just the decimals that they need.
pub fn number(hundredths: Int) -> Text {
  (whole, rest) = (hundredths / 100, hundredths % 100)
  if rest == 0 { return "{whole}" }
  if rest % 10 == 0 { "{whole}.{rest / 10}" } else { "{whole}.{rest.zero_pad(2)}" }
}

pub fn days(hundredths: Int) -> Text {
  if hundredths == whole_day { "1 day" } else { "{number(hundredths)} days" }
}

pub fn length(weekdays: Int) -> Text { weeks_and_days(weekdays, days_a_week) }

fn weeks_and_days(count: Int, in_a_week: Int) -> Text {
  (weeks, rest) = (count / in_a_week, count % in_a_week)
  if weeks == 0 { return rest.with_noun("day", "days") }
  if rest == 0 { return weeks.with_noun("week", "weeks") }
  "{weeks.with_noun("week", "weeks")} {rest.with_noun("day", "days")}"
}

pub table role(parent: Parent) -> Str {
  :mother  => "Mother"
  :partner => "Partner"
}

// A parent goes by their first name, unless that's blank or wouldn't tell the two apart.
pub fn name(plan: Plan, parent: Parent) -> Text {
  is_shared = short_name(plan, :mother) == short_name(plan, :partner)
  if is_shared { role(parent) } else { short_name(plan, parent) }
}

pub proof fn the_parents_never_go_by_one_name(plan: Plan) {
  claim name(plan, :mother) != name(plan, :partner)
}

fn short_name(plan: Plan, parent: Parent) -> Text {
  first_name = plan.person(parent).name.trim().cut(' ').0
  if first_name.is_blank() { role(parent) } else { first_name }
}

pub fn allowance(plan: Plan, which: Allowance) -> Text {
  match which {
    :before_birth => "Before the birth"
    :mother => "Reserved for {name(plan, :mother)}"
    :partner => "Reserved for {name(plan, :partner)}"
    :shared => "Shared pool"
  }
}

// Part of one parent's cost, so it needn't say whose the reserved days are.
pub fn part(source: Allowance?, amount: Int) -> Text {
  kind = match source {
    some(:before_birth) => "pre-birth"
    some(:mother) | some(:partner) => "reserved"
    some(:shared) => "shared"
    none => "unpaid"
  }

  "{number(amount)} {kind} {if amount == whole_day { "day" } else { "days" }}"
}

pub fn share(percent: Share) -> Text {
  if percent == whole_day { "full leave" } else { "{percent}% leave" }
}

pub fn period(plan: Plan, placed: Placed) -> Text {
  when = if placed.span.is_empty() { "with no days" } else { dates(placed.span) }
  "{name(plan, placed.parent)}’s period {when}"
}

pub fn summary(plan: Plan, asked: Period, span: Span) -> Text {
  "{name(plan, asked.parent)}, {share(asked.share)}, {dates(span)}"
}

// Such as "from 2 weeks after Kari’s period 7 – 18 Jun 2027".
fn after(plan: Plan, placed: [Placed], link: Link) -> Text {
  found =
    placed.first_where(it => it.id == link.leader) else panic("no period in a plan follows nothing")
  leader = period(plan, found)
  if link.wait == 0 { "after {leader}" } else { "from {length(link.wait)} after {leader}" }
}

pub fn timing(plan: Plan, placed: [Placed], asked: Period) -> Text {
  uncut = start_and_length(plan, placed, asked.timing)
  if asked.ends_by is some(last) { "{uncut}, ending by {date(last)}" } else { uncut }
}

fn start_and_length(plan: Plan, placed: [Placed], when: Timing) -> Text {
  match when {
    :until_birth(0) => "From the due date until the birth"
    :until_birth(lead) => "From {length(lead)} before the due date until the birth"
    :from(:after_birth(0), :length(weekdays)) => "{length(weekdays)} from the birth"
    :from(from, :length(weekdays)) => "{length(weekdays)}, {start(plan, placed, from)}"
    :from(_, :last_day(_)) => "{length(when.span(plan.due, plan.birth()).length())} on fixed dates"
    :from(from, :while_paid(0)) => "As long as the paid days last, {start(plan, placed, from)}"
    :from(from, :while_paid(kept_back)) => "As long as the paid days last, {start(plan, placed, from)}, keeping back {kept_back.with_noun("shared day", "shared days")}"
  }
}

fn start(plan: Plan, placed: [Placed], from: Start) -> Text {
  match from {
    :after_birth(0) => "from the birth"
    :after_birth(offset) => "from {length(offset)} after the birth"
    :fixed(first) => "from {date(first)}"
    :after_period(link) => after(plan, placed, link)
  }
}

// `shift` is in days of the calendar from the due date.
pub fn birth_shift(shift: Int) -> Text {
  if shift == 0 { return "on the due date" }
  "{weeks_and_days(shift.abs(), 7)} {if shift < 0 { "early" } else { "late" }}"
}

pub fn hours(weekly: Hours) -> Text {
  "{number(weekly.units)} {if weekly == 1 { "hour" } else { "hours" }} a week"
}

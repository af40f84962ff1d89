// What the tests of the rules and of the page share.
import json
import time { Date }
import ./calendar { Span }
import ./periods { Timing }
import ./plan { Plan, example }
import ./scheme { Parent, Share }

pub fn date(text: Str) -> Date { Date.parse(text) else panic("that isn't a date") }

// Most tests use this due date, which is a Monday.
pub const due_date = date("2027-06-07")

pub fn dates(first: Str, last: Str) -> Span { Span.between(date(first), date(last)) }
pub fn fixed(first: Str, last: Str) -> Timing { :fixed(date(first), date(last)) }

// The periods get the ids 1, 2, 3 and so on.
pub fn plan_with(requests: [(Parent, Timing, Share)]) -> Plan {
  var made = Plan(due_date)
  for (parent, timing, share) in requests { made.add_period(parent, timing, share) }
  made
}

// The example as it's saved, but with any two dates written over those of its fixed period.
pub fn saved_with_dates(first: Str, last: Str) -> Text {
  json.encode(example(due_date)).replace(`"2028-01-31","2028-03-24"`, "\"{first}\",\"{last}\"")
}

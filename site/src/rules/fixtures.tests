// What the tests of the rules and of the page share.
import time { Date }
import ./calendar { Span }
import ./periods { Timing }

pub fn date(text: Str) -> Date { Date.parse(text) else panic("that isn't a date") }

// Most tests use this due date, which is a Monday.
pub const due_date = date("2027-06-07")

pub fn dates(first: Str, last: Str) -> Span { Span.between(date(first), date(last)) }
pub fn fixed(first: Str, last: Str) -> Timing { :fixed(date(first), date(last)) }

// What the tests of the rules and of the page share.
import json
import time { Date }
import ./calendar { Span, add_days, date_of, weekday_from }
import ./periods { KeptBack, Length, Link, Offset, Timing }
import ./plan { Job, Person, Plan, example }
import ./scheme { Parent, Rate, Share }

pub fn date(text: Str) -> Date { Date.parse(text) else panic("that isn't a date") }

// Most tests use this due date, which is a Monday.
pub const due_date = date("2027-06-07")

pub fn dates(first: Str, last: Str) -> Span { Span.between(date(first), date(last)) }
pub fn fixed(first: Str, last: Str) -> Timing { :fixed(date(first), date(last)) }

pub fn after(leader: Int, length: Length, wait: Offset = 0) -> Timing {
  :after_period(Link { leader, wait }, length)
}

pub fn paid_from_birth(kept_back: KeptBack = 0) -> Timing {
  :while_paid(:after_birth(0), kept_back)
}

pub fn paid_from(first: Str, kept_back: KeptBack = 0) -> Timing {
  :while_paid(:fixed(date(first)), kept_back)
}

pub fn paid_after(leader: Int, kept_back: KeptBack = 0, wait: Offset = 0) -> Timing {
  :while_paid(:after_period(Link { leader, wait }), kept_back)
}

// The periods get the ids 1, 2, 3 and so on.
pub fn plan_with(requests: [(Parent, Timing, Share)]) -> Plan {
  var made = Plan(due_date)
  for (parent, timing, share) in requests { made.add_period(parent, timing, share) }
  made
}

// It's due on a Wednesday, and the mother has leave from then until the birth, as period 2.
pub fn september_plan() -> Plan {
  var made = plan_with([
    (:mother, fixed("2027-08-25", "2027-09-14"), 100),
    (:mother, :until_birth(0), 100),
    (:mother, :after_birth(0, 75), 100),
  ])
  made.set_dates(date("2027-09-15"), none)
  made.mother = Person { name: "Kari Lund", jobs: [Job { employer: "Havbruk" }] }
  made.partner.name = "Siv Lund"
  made
}

// It's due on Wednesday, September 15, 2027. Period 1 is the mother's last 3 weeks before that, and
// these are 2, 3 and so on.
pub fn autumn_plan(requests: [(Parent, Timing, Share)]) -> Plan {
  var made = plan_with([(:mother, :until_birth(15), 100)])
  for (parent, timing, share) in requests { made.add_period(parent, timing, share) }
  made.set_dates(date("2027-09-15"), none)
  made.mother = Person { name: "Kari Lund", jobs: [Job { employer: "Havbruk" }] }
  made.partner = Person { name: "Siv Lund", jobs: [Job { employer: "Biblioteket" }] }
  made
}

// The mother stays home until her days are used, and then the partner takes over.
pub fn handover_plan(kept_back: KeptBack = 0, partners_share: Share = 100) -> Plan {
  autumn_plan([
    (:mother, paid_from_birth(kept_back: kept_back), 100),
    (:partner, paid_after(2), partners_share),
  ])
}

// The mother has 20 weeks, the partner follows for 10, and after 2 more the mother has another 4.
pub fn relay_plan() -> Plan {
  autumn_plan([
    (:mother, :after_birth(0, 100), 100),
    (:partner, after(2, 50), 100),
    (:mother, after(3, 20, wait: 10), 100),
  ])
}

// The example as it's saved, but with any two dates written over those of its fixed period.
pub fn saved_with_dates(first: Str, last: Str) -> Text {
  json.encode(example(due_date)).replace(`"2028-01-31","2028-03-24"`, "\"{first}\",\"{last}\"")
}

pub fn saved_with_next_id(id: Int) -> Text {
  json.encode(example(due_date)).replace(`"next_id":7`, "\"next_id\":{id}")
}

type Start = Int where -70 <= it <= 250
type Days = Int where 1 <= it <= 160
data Wish { parent: Parent, is_fixed: Bool, start: Start, days: Days, share: Share }
type Wishes = List<Wish> where 1 <= it.size <= 5
type Shift = Int where -126 <= it <= 21

// What a plan is generated from. Its periods are close enough to overlap and to run out of days.
pub type Sketch { wishes: Wishes, rate: Rate, birth_shift: Shift? }

pub fn Sketch.plan(self) -> Plan {
  var made = plan_with(@wishes.map(wish => (wish.parent, wish.timing(), wish.share)))
  made.rate = @rate
  if @birth_shift is some(shift) { made.set_dates(due_date, add_days(due_date, shift)) }
  made
}

fn Wish.timing(self) -> Timing {
  first = weekday_from(due_date) + @start
  if @is_fixed { return :fixed(date_of(first), date_of(first + @days - 1)) }
  if @start < 0 and @parent == :mother { return :until_birth(-@start) }
  :after_birth(max(@start, 0), @days)
}

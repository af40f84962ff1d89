// What the tests of the rules and of the page share.
import json
import time { Date }
import ../words
import ./calendar { Span, add_days, date_of, weekday_from }
import ./outcome { Outcome, work_out }
import ./periods { KeptBack, Length, Link, Offset, Period, Timing }
import ./plan { Job, Person, Plan, example }
import ./scheme { Parent, Rate, Share }

pub fn date(text: Str) -> Date { Date.parse(text) else panic("that isn't a date") }

// Most tests use this due date, which is a Monday.
pub const due_date = date("2027-06-07")

pub fn dates(first: Str, last: Str) -> Span { Span.between(date(first), date(last)) }

pub fn tied(offset: Offset, length: Length) -> Timing {
  :from(:after_birth(offset), :length(length))
}

pub fn fixed(first: Str, last: Str) -> Timing { :from(:fixed(date(first)), :last_day(date(last))) }

pub fn after(leader: Int, length: Length, wait: Offset = 0) -> Timing {
  :from(:after_period(Link { leader, wait }), :length(length))
}

pub fn paid_from_birth(kept_back: KeptBack = 0, offset: Offset = 0) -> Timing {
  :from(:after_birth(offset), :while_paid(kept_back))
}

pub fn paid_from(first: Str, kept_back: KeptBack = 0) -> Timing {
  :from(:fixed(date(first)), :while_paid(kept_back))
}

pub fn paid_after(leader: Int, kept_back: KeptBack = 0, wait: Offset = 0) -> Timing {
  :from(:after_period(Link { leader, wait }), :while_paid(kept_back))
}

// The periods get the ids 1, 2, 3 and so on.
pub fn plan_with(requests: [(Parent, Timing, Share)]) -> Plan {
  var made = Plan(due_date)
  for (parent, timing, share) in requests { made.add_period(parent, timing, share) }
  made
}

// Kari and Siv, whose baby is due on Wednesday, September 15, 2027. The plans below are all theirs.
fn family_with(requests: [(Parent, Timing, Share)]) -> Plan {
  var made = plan_with(requests)
  made.set_dates(date("2027-09-15"), none)
  made.mother = Person { name: "Kari Lund", jobs: [Job { employer: "Havbruk" }] }
  made.partner = Person { name: "Siv Lund", jobs: [Job { employer: "Biblioteket" }] }
  made
}

// Period 1 is the mother's leave from 3 weeks before the due date until the birth, and these are 2,
// 3 and so on.
pub fn pregnancy_leave_and(requests: [(Parent, Timing, Share)]) -> Plan {
  var made = family_with([(:mother, :until_birth(15), 100)])
  for (parent, timing, share) in requests { made.add_period(parent, timing, share) }
  made
}

// The mother's period 2 runs from the due date until the birth, so it only has days if the baby is
// overdue. The partner takes no leave, and has named no employer.
pub fn overdue_leave_plan() -> Plan {
  var made = family_with([
    (:mother, fixed("2027-08-25", "2027-09-14"), 100),
    (:mother, :until_birth(0), 100),
    (:mother, tied(0, 75), 100),
  ])
  made.partner.jobs = [Job {}]
  made
}

// The mother stays home until her days are used, and then the partner takes over.
pub fn handover_plan(kept_back: KeptBack = 0, partners_share: Share = 100) -> Plan {
  pregnancy_leave_and([
    (:mother, paid_from_birth(kept_back: kept_back), 100),
    (:partner, paid_after(2), partners_share),
  ])
}

// The mother has 20 weeks, the partner follows for 10, and after 2 more the mother has another 4.
pub fn relay_plan() -> Plan {
  pregnancy_leave_and([
    (:mother, tied(0, 100), 100),
    (:partner, after(2, 50), 100),
    (:mother, after(3, 20, wait: 10), 100),
  ])
}

pub fn ending_by(made: Plan, id: Int, last: Str) -> Plan {
  was = made.period(id) else panic("it's in the plan")
  made.with_period(Period(id, was.parent, was.timing, was.share, ends_by: date(last))).0
}

// The mother has 28 weeks, and the partner follows for 17, but not past `last`.
pub fn daycare_plan(last: Str = "2028-07-31") -> Plan {
  made = pregnancy_leave_and([(:mother, tied(0, 140), 100), (:partner, after(2, 85), 100)])
  ending_by(made, 3, last)
}

// After those two, the mother has whatever paid days are left before daycare, as period 4.
pub fn daycare_plan_with_rest() -> Plan {
  var made = daycare_plan()
  made.add_period(:mother, paid_after(3), 100, ends_by: date("2028-07-31"))
  made
}

// The partner follows the mother's 28 weeks as before, but those are on fixed dates.
pub fn fixed_daycare_plan(last: Str) -> Plan {
  daycare_plan(last: last).with_period(Period(2, :mother, fixed("2027-09-15", "2028-03-28"), 100)).0
}

// The mother has 26 weeks, and the partner follows her, but also has a break on fixed dates.
pub fn partners_break_plan(
  follower: Length = 75,
  first: Str = "2028-02-21",
  last: Str = "2028-03-03",
) -> Plan {
  pregnancy_leave_and([
    (:mother, tied(0, 130), 100),
    (:partner, after(2, follower), 100),
    (:partner, fixed(first, last), 100),
  ])
}

// Each kind of start comes both with a set end and as long as the paid days last. Together the
// periods use up every allowance.
pub fn every_timing_plan() -> Plan {
  made = pregnancy_leave_and([
    (:mother, tied(0, 60), 100),
    (:partner, tied(5, 10), 50),
    (:mother, paid_from_birth(kept_back: 41, offset: 60), 100),
    (:partner, after(4, 20, wait: 3), 100),
    (:partner, fixed("2028-04-01", "2028-04-30"), 100),
    (:partner, paid_from("2028-05-06", kept_back: 1), 80),
    (:mother, paid_after(7, wait: 2), 100),
  ])
  ending_by(made, 7, "2028-07-30")
}

// The text that the page saves for that plan. People have such texts, so it must never change.
pub const every_timing_text = `{"due":"2027-09-15","rate":"full",`
  + `"mother":{"name":"Kari Lund","jobs":[{"employer":"Havbruk","title":"","hours":37.50}]},`
  + `"partner":{"name":"Siv Lund","jobs":[{"employer":"Biblioteket","title":"","hours":37.50}]},`
  + `"periods":[{"id":1,"parent":"mother","timing":{"until_birth":15},"share":100},`
  + `{"id":2,"parent":"mother","timing":{"after_birth":[0,60]},"share":100},`
  + `{"id":3,"parent":"partner","timing":{"after_birth":[5,10]},"share":50},`
  + `{"id":4,"parent":"mother","timing":{"while_paid":[{"after_birth":60},41]},"share":100},`
  + `{"id":5,"parent":"partner","timing":{"after_period":[{"leader":4,"wait":3},20]},"share":100},`
  + `{"id":6,"parent":"partner","timing":{"fixed":["2028-04-01","2028-04-30"]},"share":100},`
  + `{"id":7,"parent":"partner","timing":{"while_paid":[{"fixed":"2028-05-06"},1]},"share":80,`
  + `"ends_by":"2028-07-30"},`
  + `{"id":8,"parent":"mother","timing":{"while_paid":[{"after_period":{"leader":7,"wait":2}},0]},`
  + `"share":100}],"is_example":false,"next_id":9}`

pub fn planned(made: Plan) -> Outcome { work_out(made, made.birth()) }

// The days that the period would have if it were put in the plan.
pub fn span_with(made: Plan, period: Period) -> Span {
  (changed, id) = made.with_period(period)
  changed.span_of(id)
}

// The dates and the charges of each period after the leave until the birth.
pub fn rows(worked: Outcome) -> List<Text> {
  worked.placed[1..].map(period => {
    parts = worked.ledger.cost_of_period(period.id).parts()
    ([words.dates(period.span)] + parts.map(it => words.part(it.0, it.1))).join(", ")
  })
}

// The example as it's saved, but with any two dates written over those of its fixed period.
pub fn saved_with_dates(first: Str, last: Str) -> Text {
  json.encode(example(due_date)).replace(`"2028-01-31","2028-03-24"`, "\"{first}\",\"{last}\"")
}

pub fn saved_with_next_id(id: Int) -> Text {
  json.encode(example(due_date)).replace(`"next_id":7`, "\"next_id\":{id}")
}

type Start = Int where -70 <= it <= 250
type Days = Int where 1 <= it <= 160
data Wish { parent: Parent, is_fixed: Bool, start: Start, days: Days, share: Share }
type Wishes = List<Wish> where 1 <= it.size <= 5
type Shift = Int where -126 <= it <= 21

// What a plan is generated from. Its periods are close enough to overlap and to run out of days.
pub type Sketch { wishes: Wishes, rate: Rate, birth_shift: Shift? }

pub fn Sketch.plan(self) -> Plan {
  var made = plan_with(@wishes.map(wish => (wish.parent, wish.timing(), wish.share)))
  made.rate = @rate
  if @birth_shift is some(shift) { made.set_dates(due_date, add_days(due_date, shift)) }
  made
}

fn Wish.timing(self) -> Timing {
  first = weekday_from(due_date) + @start
  if @is_fixed {
    return :from(:fixed(date_of(first)), :last_day(date_of(first + @days - 1)))
  }

  if @start < 0 and @parent == :mother { return :until_birth(-@start) }
  tied(max(@start, 0), @days)
}

// All that the parents have entered. This is what's saved, and everything else is worked out from
// it.
import json { Json }
import time { Date }
import ./calendar { PlanDate, Span, add_days, falls_on, first_plan_date, last_plan_date }
import ./following { are_linked, followers_keep_their_wait, has_its_leader, have_own_ids, line_up }
import ./paid_days { end_paid_periods, keeps_the_requests, last_just_while_paid }
import ./periods {
  Period, Placed, Timing, is_cut_off, may_ask_for, may_end_by, span_in, takes_over,
}
import ./scheme { Parent, Rate, Share }

// A birth can be from the end of week 22 of a pregnancy to the end of week 43.
pub const most_days_early = 18 * 7
pub const most_days_late = 3 * 7

// The id of a period that isn't in a plan yet.
pub const unsaved_id = 0

pub type Hours = Decimal(2)
pub type WeeklyHours = Hours where 0 < it <= 168, "Give the hours in a week, such as 37.5."

pub data Job { employer: Text = "", title: Text = "", hours: WeeklyHours = 37.5 }
pub data Person { name: Text = "", jobs: List<Job> = [] }

pub type Plan {
  pub readonly due: PlanDate,
  // This is none until the baby has really been born.
  pub readonly born: PlanDate? = none,
  pub rate: Rate = :full,
  pub mother: Person,
  pub partner: Person,
  pub readonly periods: List<Period> = [],
  pub is_example: Bool = false,
  next_id: Int = 1,
}
  claim if @born is some(born) { is_possible_birth(@due, born) }
  // Charges are traced to their periods by id, so no two periods may share one.
  // allow(slow-guard): A plan is entered by hand, and has a few dozen periods at most.
  claim every later in 0..@periods.size {
    every earlier in 0..later { @periods[earlier].id != @periods[later].id }
  }
  claim every period in @periods { unsaved_id < period.id < @next_id }
  claim unsaved_id < @next_id
  claim are_linked(@periods)

pub Plan is Json

pub fn is_possible_birth(due: Date, born: Date) -> Bool {
  -most_days_early <= calendar.days_between(due, born) <= most_days_late
}

pub fn Plan.new(due: PlanDate) -> Plan {
  Plan { due, mother: Person { jobs: [Job {}] }, partner: Person { jobs: [Job {}] } }
}

// The date that the application goes by.
pub fn Plan.birth(self) -> PlanDate {
  claim if @born is some(born) { result == born } else { result == @due }

  @born else @due
}

pub fn Plan.person(self, parent: Parent) -> edit Person {
  match parent {
    :mother => @mother
    :partner => @partner
  }
}

// The claims on the papers go by `person`.
pub proof fn each_parent_has_their_own_details(plan: Plan) {
  claim plan.person(:mother) == plan.mother and plan.person(:partner) == plan.partner
}

// The earliest and the latest due dates that `set_dates` would take with the birth as it is.
pub fn Plan.due_date_limits(self) -> (Date, Date) {
  born = @born else return (first_plan_date, last_plan_date)
  dates_around(born, most_days_late, most_days_early)
}

pub fn Plan.birth_limits(self) -> (Date, Date) {
  dates_around(@due, most_days_early, most_days_late)
}

fn dates_around(date: Date, before: Int, after: Int) -> (Date, Date) {
  (max(add_days(date, -before), first_plan_date), min(add_days(date, after), last_plan_date))
}

// Does nothing if the two dates are too far apart.
pub fn Plan.set_dates(edit self, due: PlanDate, born: PlanDate?) {
  spec is_near = if born is some(date) { -126 <= date.day_number() - due.day_number() <= 21 }
  claim if is_near { @due == due and @born == born } else { identical(self, old self) }
  claim identical(self, Plan { ..old self, due: @due, born: @born })

  if born is some(date) and not is_possible_birth(due, date) { return }
  (@due, @born) = (due, born)
}

pub fn Plan.period(self, id: Int) -> Period? {
  claim every period in @periods { (result == period) == (period.id == id) }
  claim if result is some(found) { @periods.has(found) }

  @periods.first_where(period => period.id == id)
}

// Where the periods fall if the baby is born on this date, in the order of `periods`.
pub fn Plan.place(self, born: Date) -> List<Placed> {
  claim keeps_the_requests(@periods.map(period => period.place(@due, born)), result)
  claim have_own_ids(result) and followers_keep_their_wait(result)
  claim last_just_while_paid(result, scheme.terms(@rate, @due, born))

  var placed = @periods.map(period => period.place(@due, born))
  line_up(edit placed)
  end_paid_periods(edit placed, scheme.terms(@rate, @due, born))
  placed
}

pub fn Plan.placed(self) -> List<Placed> { @place(@birth()) }

// Whatever the due date, the birth and the other periods are, fixed dates stay put. Only the
// period's own latest last day can bring its end forward.
pub proof fn fixed_dates_stay_put(plan: Plan, at: Int, born: Date) {
  require 0 <= at < plan.periods.size and plan.place(born) returns _

  spec span = span_in(plan.place(born), plan.periods[at].id)
  claim match plan.periods[at].timing {
    :from(:fixed(first), :last_day(last)) => if plan.periods[at].ends_by is some(latest) {
      span.start == calendar.weekday_from(first)
        and span.end
          == max(min(calendar.weekday_after(last), calendar.weekday_after(latest)), span.start)
    } else {
      span == Span.between(first, last)
    }
    :from(:fixed(first), _) => span.start == calendar.weekday_from(first)
    else => true
  }

  prove span == plan.place(born)[at].span
}

// This goes by the dates and the length as they were typed, and not by any cutoff.
pub proof fn a_latest_last_day_cuts_just_the_days_after_it(
  plan: Plan,
  at: Int,
  born: Date,
  day: Int,
) {
  require 0 <= at < plan.periods.size and plan.place(born) returns _

  spec period = plan.periods[at]
  spec span = span_in(plan.place(born), period.id)
  spec asked = period.timing.span(plan.due, born)
  spec is_after = period.ends_by is some(latest) and falls_on(day) > latest.day_number()
  claim not (span.has(day) and is_after)
  claim if period.timing is not :from(_, :while_paid(_)) and not is_after {
    span.has(day) == (0 <= day - span.start < asked.end - asked.start)
  }

  // So this reason for a paid-days period to stop, or to have no days, is just the date's.
  claim is_cut_off(plan.place(born)[at], day) == is_after

  prove span == plan.place(born)[at].span
}

// This places every period, so to look up several, use `span_in` or an Outcome.
pub fn Plan.span_of(self, id: Int) -> Span { span_in(@placed(), id) }

pub fn Plan.periods_in_order(self, placed: [Placed]) -> List<Period> {
  @periods.sorted_by(period => (span_in(placed, period.id).start, Int(period.parent)))
}

// The period, then the one that it follows, and so on back to one that follows none.
pub fn Plan.chain(self, period: Period) -> List<Period> {
  var chain: List<Period> = [period]
  while chain[chain.size - 1].timing.link() is some(link) {
    chain.push(@period(link.leader) else panic("no period in a plan follows nothing"))
  }

  chain
}

// The ids of this period and of all that follow from it.
pub fn Plan.moving_with(self, id: Int) -> List<Int> {
  @periods.filter(period => @chain(period).any(it => it.id == id)).map(period => period.id)
}

// The periods that the one with this id may follow.
pub fn Plan.leaders_for(self, id: Int, placed: [Placed]) -> List<Period> {
  own = @moving_with(id)
  @periods_in_order(placed).filter(it => it.timing is not :until_birth(_) and not own.has(it.id))
}

// Whether the periods would still follow each other as they must, with this one put in.
pub fn Plan.can_take(self, period: Period) -> Bool {
  at = @periods.find_where(other => other.id == period.id)
    else return has_its_leader(period.timing, @periods)

  var changed = @periods
  changed[at] = period
  are_linked(changed)
}

// Every other period is as it was and in the same order, and so is all that's known of the family.
pub spec fn changes_only(id: Int, was: Plan, now: Plan) -> Bool {
  now.periods.filter(it => it.id != id) == was.periods.filter(it => it.id != id)
    and identical(now, Plan { ..was, periods: now.periods, next_id: now.next_id })
}

pub fn Plan.add_period(
  edit self,
  parent: Parent,
  timing: Timing,
  share: Share,
  ends_by: PlanDate? = none,
) -> ignorable Int {
  proved require may_ask_for(parent, timing) and may_end_by(timing, ends_by)
  proved require has_its_leader(timing, @periods)
  claim @periods == old @periods + [Period(result, parent, timing, share, ends_by: ends_by)]
  claim changes_only(result, old self, self)

  added = Period(@next_id, parent, timing, share, ends_by: ends_by)
  @periods.push(added)
  proof following.adding_makes_no_loop(old @periods, added, @periods)
  @next_id += 1
  added.id
}

// The period ends up under `id`. It takes its own old place, and never another period's.
pub spec fn puts(period: Period, id: Int, was: Plan, now: Plan) -> Bool {
  changes_only(id, was, now)
    and now.periods.has(
      Period(id, period.parent, period.timing, period.share, ends_by: period.ends_by)
    )
    and if was.periods.any(it => it.id == period.id) {
      id == period.id
    } else {
      was.periods.all(it => it.id != id)
    }
}

// Replaces the period that has the same id. If there's none, as when another tab has removed it,
// this one is added. Returns the id that it ends up with.
pub fn Plan.put_period(edit self, period: Period) -> ignorable Int {
  require @can_take(period)
  claim puts(period, result, old self, self)

  at = @periods.find_where(other => other.id == period.id)
    else return @add_period(period.parent, period.timing, period.share, ends_by: period.ends_by)

  @periods[at] = period
  period.id
}

// What to put in the plan for a form that was opened on `seen`. An id isn't enough to go by, since
// another tab may have changed that period, or opened a plan in which it's another's.
pub fn Plan.revision(self, seen: Period, entered: Period) -> Period {
  claim every period in @periods { (period.id == result.id) == (period == seen) }
  claim result
    == Period(result.id, entered.parent, entered.timing, entered.share, ends_by: entered.ends_by)

  entered.with_id(if @periods.has(seen) { seen.id } else { unsaved_id })
}

// The plan as it would be with this period in it, and the id that the period has there.
pub fn Plan.with_period(self, period: Period) -> (Plan, Int) {
  claim puts(period, result.1, self, result.0)

  var changed = self
  id = changed.put_period(period)
  (changed, id)
}

// Each period that followed this one takes over its start.
pub fn Plan.remove_period(edit self, id: Int) {
  claim every period in @periods { period.id != id }
  claim identical(self, Plan { ..old self, periods: @periods })
  spec others = (old @periods).filter(it => it.id != id)
  claim @periods.size == others.size and every at in 0..others.size {
    if others[at].follows(id) and (old self).period(id) is some(leader) {
      takes_over(others[at], leader, @periods[at])
    } else {
      @periods[at] == others[at]
    }
  }

  removed = copy @period(id) else return
  @periods = @periods.filter(it => it.id != id).map(it => it.without(removed))
  proof following.removing_makes_no_loop(old @periods, removed, @periods)
}

// Reads a saved plan or a link's. One that was written by hand can be near the end of its ids,
// where `add_period` overflows, and then its periods are numbered afresh.
pub fn read_plan(text: Str) -> Plan? {
  claim if result is some(plan) { plan.next_id <= max(i32.max_value(), plan.periods.size + 1) }

  saved = try json.try_decode<Plan>(text)
  if saved.next_id <= i32.max_value() { return saved }
  old_ids = saved.periods.map(it => it.id)
  periods = List.filled_by(old_ids.size, at => saved.periods[at].renumbered(at + 1, old_ids))
  if not are_linked(periods) { panic("new numbers don't change which period follows which") }
  Plan { ..saved, periods, next_id: periods.size + 1 }
}

// The family that a first visit shows. It has periods until the birth, tied to it and fixed.
pub fn example(due: PlanDate) -> Plan {
  var plan = Plan(due)
  plan.is_example = true
  plan.mother = Person {
    name: "Ingrid Solberg",
    jobs: [Job { employer: "Fjordvik Sykehus", title: "Nurse", hours: 35.5 }],
  }

  plan.partner = Person {
    name: "Jonas Haugen",
    jobs: [
      Job { employer: "Nordlys Arkitekter", title: "Architect", hours: 30 },
      Job { employer: "Bryggen Fagskole", title: "Lecturer", hours: 7.5 },
    ],
  }

  plan.add_period(:mother, :until_birth(15), 100)
  plan.add_period(:mother, :from(:after_birth(0), :length(120)), 100)
  plan.add_period(:mother, :from(:after_birth(120), :length(50)), 60)
  plan.add_period(:partner, :from(:after_birth(0), :length(10)), 100)
  plan.add_period(:partner, :from(:after_birth(120), :length(50)), 40)
  handover = calendar.weekday_from(due) + 170
  plan.add_period(
    :partner,
    :from(:fixed(calendar.date_of(handover)), :last_day(calendar.date_of(handover + 39))),
    100,
  )
  plan
}

// What goes in the notices to employers, and what has to be done before any paper is final.
import time { Date }
import ./calendar { Span, add_days, date_of, falls_on }
import ./checks { keeps_to_the_scheme }
import ./leave_days { extent }
import ./outcome { work_out }
import ./periods { Period, Placed, is_cut_off, span_in }
import ./plan {
  Hours, Job, Plan, a_latest_last_day_cuts_just_the_days_after_it, is_possible_birth,
  most_days_early, most_days_late,
}
import ./scheme { Parent, Share, Terms, notice_weeks, whole_day }

// `leave` runs from the parent's first day of leave to their last. If they only have periods on
// standby, it goes by the last day that each of those may have.
pub data Notice { parent: Parent, job: Job, periods: List<Period>, leave: Span }

// `shift` is in days of the calendar from the due date.
spec fn has_days_if_born(id: Int, plan: Plan, shift: Int) -> Bool {
  not span_in(plan.place(add_days(plan.due, shift)), id).is_empty()
}

// By the due date it would start after its latest last day, but another birth would give it days.
spec fn is_on_standby(period: Placed, plan: Plan) -> Bool {
  plan.born is none
    and is_cut_off(period, period.span.start)
    and any shift in -126..22 { has_days_if_born(period.id, plan, shift) }
}

// An early birth isn't the only kind that can make room, since a late one uses up paid days sooner.
pub fn on_standby(plan: Plan) -> List<Placed> {
  claim every period in result { plan.placed().has(period) and is_on_standby(period, plan) }
  claim every period in plan.placed() { result.has(period) or not is_on_standby(period, plan) }

  if plan.born is not none { return [] }
  missed = plan.placed().filter(it => it.why_empty() == :misses_its_cutoff)
  var hopeless = missed
  for shift in -most_days_early..most_days_late + 1 {
    invariant every it in hopeless {
      missed.has(it) and every done in -126..shift { not has_days_if_born(it.id, plan, done) }
    }

    invariant every it in missed { hopeless.has(it) or is_on_standby(it, plan) }

    if hopeless.is_empty() { break }
    tried = plan.place(add_days(plan.due, shift))
    hopeless = hopeless.filter(it => span_in(tried, it.id).is_empty())
  }

  missed.filter(it => not hopeless.has(it))
}

// Leave from the due date until the birth has no days yet, but will have if the baby is late.
pub spec fn belongs_in_the_papers(period: Period, plan: Plan, placed: [Placed]) -> Bool {
  not span_in(placed, period.id).is_empty()
    or (plan.born is none and period.timing is :until_birth(0))
    or on_standby(plan).any(own => own.id == period.id)
}

// The periods that are applied for, in order. One that the birth has left with no days isn't, and
// one that has none yet goes before the others that start on its day.
pub fn applied_for(plan: Plan) -> List<Period> {
  spec planned = plan.placed()
  claim is_permutation(result, plan.periods.filter(it => belongs_in_the_papers(it, plan, planned)))
  claim every at in 1..result.size {
    (earlier, later) = (span_in(planned, result[at - 1].id), span_in(planned, result[at].id))
    earlier.start < later.start
      or (earlier.start == later.start and (earlier.is_empty() or not later.is_empty()))
  }

  (placed, standby) = (plan.placed(), on_standby(plan))
  plan.periods_in_order(placed)
    .filter(
      it => has_days(it, placed)
        or (plan.born is none and it.timing is :until_birth(0))
        or standby.any(own => own.id == it.id)
    )
    .sorted_by(it => (span_in(placed, it.id).start, has_days(it, placed)))
}

fn has_days(period: Period, placed: [Placed]) -> Bool { not span_in(placed, period.id).is_empty() }

// The periods that the papers leave out because they would start after their latest last day.
pub fn left_out(plan: Plan) -> List<Period> {
  spec planned = plan.placed()
  claim every period in result { plan.periods.has(period) }
  claim every period in plan.periods {
    start = falls_on(span_in(planned, period.id).start)
    is_too_late = period.ends_by is some(latest) and start > latest.day_number()
    result.has(period) == (is_too_late and not belongs_in_the_papers(period, plan, planned))
  }

  (placed, applied) = (plan.placed(), applied_for(plan))
  plan.periods.filter(
    period => not applied.has(period)
      and placed.any(it => it.id == period.id and it.why_empty() == :misses_its_cutoff)
  )
}

pub table Certainty | label: Str {
  final             | "Final"
  ends_at_birth     | "Ends at the birth"
  may_change        | "May change with the birth"
  moves             | "Moves with the birth"
  fixed             | "Fixed dates"
}

// How the birth can still change a period's dates. A follower's are no surer than those it follows.
pub fn certainty(plan: Plan, period: Period) -> Certainty {
  if plan.born is not none { return :final }
  chain = plan.chain(period)
  if chain.any(it => it.timing.lasts_while_paid()) { return :may_change }
  match chain[chain.size - 1].timing.start() {
    none => :ends_at_birth
    some(:fixed(_)) => :fixed
    else => if chain.any(it => it.ends_by is not none) { :may_change } else { :moves }
  }
}

pub spec fn takes_leave(plan: Plan, parent: Parent) -> Bool {
  plan.placed().any(period => period.parent == parent and not period.span.is_empty())
    or on_standby(plan).any(period => period.parent == parent)
}

// A notice has each of its parent's periods once, and none of the other's. Its `leave` holds all
// those that have days, and starts and ends with one of those. If none has, the same goes for the
// last days that those on standby may have.
pub spec fn has_just_its_parents_leave(notice: Notice, plan: Plan) -> Bool {
  placed = plan.placed()
  own = plan.periods.filter(
    it => it.parent == notice.parent and belongs_in_the_papers(it, plan, placed)
  )
  with_days = placed.filter(it => it.parent == notice.parent and not it.span.is_empty())
  is_permutation(notice.periods, own)
    and if with_days.is_empty() {
      spans_the_last_chances(notice.leave, notice.parent, on_standby(plan))
    } else {
      with_days.all(it => notice.leave.start <= it.span.start and it.span.end <= notice.leave.end)
        and with_days.any(it => it.span.start == notice.leave.start)
        and with_days.any(it => it.span.end == notice.leave.end)
    }
}

spec fn spans_the_last_chances(leave: Span, parent: Parent, standby: [Placed]) -> Bool {
  own = standby.filter(it => it.parent == parent)
  (every it in own {
    it.cutoff is some(cutoff) and leave.start < cutoff <= leave.end
  })
    and (any it in own { it.cutoff is some(cutoff) and cutoff == leave.start + 1 })
    and any it in own { it.cutoff is some(cutoff) and cutoff == leave.end }
}

// One notice for each job of each parent who has any days of leave, or a period on standby.
pub fn notices(plan: Plan) -> List<Notice> {
  claim every parent: Parent {
    jobs = result.filter(it => it.parent == parent).map(it => it.job)
    if takes_leave(plan, parent) { jobs == plan.person(parent).jobs } else { jobs.is_empty() }
  }

  claim every notice in result { has_just_its_parents_leave(notice, plan) }

  (mothers, partners) = (notices_from(plan, :mother), notices_from(plan, :partner))
  proof notices_part_by_parent(mothers, partners)
  mothers + partners
}

proof fn notices_part_by_parent(mothers: [Notice], partners: [Notice]) {
  require mothers.all(it => it.parent == :mother) and partners.all(it => it.parent == :partner)
  claim (mothers + partners).filter(it => it.parent == :mother) == mothers
  claim (mothers + partners).filter(it => it.parent == :partner) == partners
}

fn notices_from(plan: Plan, parent: Parent) -> List<Notice> {
  claim if takes_leave(plan, parent) {
    result.map(it => it.job) == plan.person(parent).jobs
  } else {
    result.is_empty()
  }

  claim every notice in result {
    notice.parent == parent and has_just_its_parents_leave(notice, plan)
  }

  with_days = plan.placed().filter(period => period.parent == parent and not period.span.is_empty())
  leave = if with_days.is_empty() {
    last_chances(on_standby(plan), parent)
  } else {
    extent(with_days)
  }

  if leave.is_empty() { return [] }
  periods = applied_for(plan).filter(period => period.parent == parent)
  plan.person(parent).jobs.map(job => Notice { parent, job, periods, leave })
}

// The days that the parent's periods on standby would span, if each had just the last that it may.
fn last_chances(standby: [Placed], parent: Parent) -> Span {
  claim result.is_empty() == not standby.any(it => it.parent == parent)
  claim result.is_empty() or spans_the_last_chances(result, parent, standby)

  cutoffs = standby
    .filter(it => it.parent == parent)
    .map(it => it.cutoff else panic("a period on standby has a latest last day"))
  (some(first), some(last)) = (cutoffs.min(), cutoffs.max()) else return Span { start: 0, end: 0 }
  Span { start: first - 1, end: last }
}

pub fn Notice.hand_in_by(self) -> Date {
  claim result.day_number() + 28 == falls_on(@leave.start)

  add_days(@leave.first_date(), -notice_weeks * 7)
}

pub fn Notice.is_past_due(self, today: Date) -> Bool {
  claim result == (falls_on(@leave.start) - today.day_number() < 28)

  today > @hand_in_by()
}

// The parent is reminded of a late notice through their first day of leave.
pub fn Notice.is_urgent(self, today: Date) -> Bool {
  claim result == (0 <= falls_on(@leave.start) - today.day_number() < 28)

  @is_past_due(today) and today <= @leave.first_date()
}

pub fn Notice.back_on(self) -> Date {
  claim result.day_number() == falls_on(@leave.end)

  date_of(@leave.end)
}

// Leave takes the same share of each of a parent's jobs. This is to the nearest hundredth.
pub fn hours_at_work(job: Job, share: Share) -> Hours {
  claim -50 < result.units * 100 - job.hours.units * (100 - share) <= 50

  Hours.units((job.hours.units * (whole_day - share) + whole_day / 2) / whole_day)
}

pub type Obstacle = future_birth | no_name(Parent) | no_employer(Parent) | problems(Int)

pub spec fn lacks_an_employer(plan: Plan, parent: Parent) -> Bool {
  takes_leave(plan, parent) and plan.person(parent).jobs.any(job => job.employer.is_blank())
}

// The papers are drafts for as long as there are any of these. This works the plan out itself, so
// that no caller can have it judged by a date that's only being tried.
pub fn obstacles(plan: Plan, today: Date) -> List<Obstacle> {
  claim result.has(:future_birth)
    == (plan.born is some(born) and born.day_number() > today.day_number())
  claim every parent: Parent {
    result.has(:no_name(parent)) == plan.person(parent).name.is_blank()
      and result.has(:no_employer(parent)) == lacks_an_employer(plan, parent)
  }

  spec worked = work_out(plan, plan.birth())
  claim result.any(it => it is :problems(_)) == not keeps_to_the_scheme(worked.placed, worked.terms)

  var found = missing_details(plan, :mother) + missing_details(plan, :partner)
  if plan.born is some(born) and born > today { found.push(:future_birth) }
  problems = work_out(plan, plan.birth()).problem_count()
  if problems > 0 { found.push(:problems(problems)) }
  found
}

// With papers that are ready, no period can keep a parent from a job whose notice doesn't have it.
// Until the birth has been entered, `born` is any date at all, or for a period that has a latest
// last day, any that the page would take as the birth.
pub proof fn ready_papers_tell_every_employer(
  plan: Plan,
  period: Period,
  job: Job,
  born: Date,
  today: Date,
) {
  require obstacles(plan, today).is_empty() and notices(plan) returns _
  require on_standby(plan) returns _  // `notices` always calls it.
  require plan.periods.has(period) and plan.person(period.parent).jobs.has(job)
  require plan.born is none or born == plan.birth()
  require period.ends_by is none or is_possible_birth(plan.due, born)
  require not span_in(plan.place(born), period.id).is_empty()
  claim notices(plan)
    .any(it => it.parent == period.parent and it.job == job and it.periods.has(period))

  worked = work_out(plan, plan.birth())
  prove keeps_to_the_scheme(worked.placed, worked.terms)
  if plan.periods.find(period) is some(at) { a_period_that_may_get_days_belongs(plan, at, born) }

  // Leave until the birth that has no days yet makes no notice, but the weeks of recovery do.
  the_mother_recovers(worked.placed, worked.terms)
  each_job_is_told(plan, period, job)
}

proof fn the_mother_recovers(placed: [Placed], terms: Terms) {
  require keeps_to_the_scheme(placed, terms) and terms.recovery.has(terms.birth)
  claim placed.any(it => it.parent == :mother and not it.span.is_empty())

  prove not checks.breaks_the_scheme(placed, terms, :mother, terms.birth)
}

proof fn each_job_is_told(plan: Plan, period: Period, job: Job) {
  require notices(plan) returns _ and takes_leave(plan, period.parent)
  require plan.periods.has(period) and plan.person(period.parent).jobs.has(job)
  require belongs_in_the_papers(period, plan, plan.placed())
  claim notices(plan)
    .any(it => it.parent == period.parent and it.job == job and it.periods.has(period))

  own = notices(plan).filter(it => it.parent == period.parent)
  prove own.map(it => it.job).has(job)
  prove every notice in own { notice.periods.has(period) }
}

proof fn a_period_that_may_get_days_belongs(plan: Plan, at: Int, born: Date) {
  require 0 <= at < plan.periods.size and on_standby(plan) returns _
  require plan.placed() returns _ and plan.placed()[at].why_empty() != :starved
  require plan.born is none or born == plan.birth()
  require plan.periods[at].ends_by is none or is_possible_birth(plan.due, born)
  require not span_in(plan.place(born), plan.periods[at].id).is_empty()
  claim belongs_in_the_papers(plan.periods[at], plan, plan.placed())
  claim plan.periods[at].parent == :mother or takes_leave(plan, :partner)

  own = plan.placed()[at]
  prove span_in(plan.placed(), own.id) == own.span
  if plan.born is none and own.why_empty() == :misses_its_cutoff {
    shift = calendar.days_between(plan.due, born)
    prove add_days(plan.due, shift) == born
    prove has_days_if_born(own.id, plan, shift)
    prove is_on_standby(own, plan)
  }
}

// Papers that are ready drop no period without a word, but for leave until a birth that came first.
pub proof fn ready_papers_account_for_every_period(plan: Plan, at: Int, today: Date) {
  require obstacles(plan, today).is_empty() and 0 <= at < plan.periods.size
  require applied_for(plan) returns _ and left_out(plan) returns _ and on_standby(plan) returns _

  spec period = plan.periods[at]
  claim applied_for(plan).has(period)
    or left_out(plan).has(period)
    or (period.timing is :until_birth(_) and plan.born is not none)

  worked = work_out(plan, plan.birth())
  prove keeps_to_the_scheme(worked.placed, worked.terms)
  own = plan.placed()[at]
  prove span_in(plan.placed(), period.id) == own.span and own.why_empty() != :starved
  a_latest_last_day_cuts_just_the_days_after_it(plan, at, plan.birth(), own.span.start)
  prove applied_for(plan).has(period) == belongs_in_the_papers(period, plan, plan.placed())
}

// The papers say "was born" whenever the plan has a date of birth.
pub proof fn ready_papers_have_no_birth_to_come(plan: Plan, today: Date) {
  require obstacles(plan, today).is_empty()
  claim plan.born is none or plan.birth() <= today
}

fn missing_details(plan: Plan, parent: Parent) -> List<Obstacle> {
  claim every obstacle: Obstacle {
    result.has(obstacle) == match obstacle {
      :no_name(whose) => whose == parent and plan.person(parent).name.is_blank()
      :no_employer(whose) => whose == parent and lacks_an_employer(plan, parent)
      :future_birth | :problems(_) => false
    }
  }

  var found = List<Obstacle>()
  if plan.person(parent).name.is_blank() { found.push(:no_name(parent)) }
  if notices_from(plan, parent).any(it => it.job.employer.is_blank()) {
    found.push(:no_employer(parent))
  }

  found
}

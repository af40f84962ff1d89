// What holds of papers that have no obstacles, and the lemmas behind that.
part of obstacles

// With papers that are ready, no period can keep a parent from a job whose notice doesn't have it.
// Until the birth has been entered, `born` is any date at all, or for a period that has a latest
// last day, any that the page would take as the birth.
pub proof fn ready_papers_tell_every_employer(
  listing: Listing,
  period: Period,
  job: Job,
  born: Date,
  today: Date,
) {
  spec plan = listing.plan

  require obstacles(listing, today).is_empty() and notices(listing) returns _
  require plan.periods.has(period) and plan.person(period.parent).jobs.has(job)
  require plan.born is none or born == plan.birth()
  require period.ends_by is none or is_possible_birth(plan.due, born)
  require not span_in(plan.place(born), period.id).is_empty()

  claim notices(listing).any(
    it => it.parent == period.parent
      and it.job == job
      and it.entries.any(own => own.period == period)
  )

  worked = work_out(plan, plan.birth())
  prove keeps_to_the_scheme(worked.placed, worked.terms)
  if plan.periods.find(period) is some(at) { a_period_that_may_get_days_belongs(plan, at, born) }

  // Leave until the birth that has no days yet makes no notice, but the weeks of recovery do.
  the_mother_recovers(worked.placed, worked.terms)
  each_job_is_told(listing, period, job)
}

proof fn the_mother_recovers(placed: [Placed], terms: Terms) {
  require keeps_to_the_scheme(placed, terms) and terms.recovery.has(terms.birth)
  claim placed.any(it => it.parent == :mother and not it.span.is_empty())

  prove not checks.breaks_the_scheme(placed, terms, :mother, terms.birth)
}

proof fn each_job_is_told(listing: Listing, period: Period, job: Job) {
  spec plan = listing.plan

  require notices(listing) returns _ and takes_leave(plan, period.parent)
  require plan.periods.has(period) and plan.person(period.parent).jobs.has(job)
  require belongs_in_the_papers(period, plan, plan.placed())

  claim notices(listing).any(
    it => it.parent == period.parent
      and it.job == job
      and it.entries.any(own => own.period == period)
  )

  own = notices(listing).filter(it => it.parent == period.parent)
  prove own.map(it => it.job).has(job)
  prove every notice in own { notice.entries.map(it => it.period).has(period) }
  prove every notice in own { notice.entries.any(it => it.period == period) }
}

proof fn a_period_that_may_get_days_belongs(plan: Plan, at: Int, born: Date) {
  require 0 <= at < plan.periods.size and on_standby(plan) returns _
  require plan.placed() returns _ and plan.placed()[at].why_empty() != :starved
  require plan.born is none or born == plan.birth()
  require plan.periods[at].ends_by is none or is_possible_birth(plan.due, born)
  require not span_in(plan.place(born), plan.periods[at].id).is_empty()
  claim belongs_in_the_papers(plan.periods[at], plan, plan.placed())
  claim plan.periods[at].parent == :mother or takes_leave(plan, :partner)

  own = plan.placed()[at]
  if plan.born is none and own.why_empty() == :misses_its_cutoff {
    shift = calendar.days_between(plan.due, born)
    prove add_days(plan.due, shift) == born
    prove has_days_if_born(own.id, plan, shift)
    prove is_on_standby(own, plan)
  }
}

// Papers that are ready drop no period without a word, but for leave until a birth that came first.
pub proof fn ready_papers_account_for_every_period(listing: Listing, at: Int, today: Date) {
  spec plan = listing.plan

  require obstacles(listing, today).is_empty() and 0 <= at < plan.periods.size

  spec period = plan.periods[at]
  claim listing.entries.any(it => it.period == period)
    or listing.left_out.any(it => it.period == period)
    or (period.timing is :until_birth(_) and plan.born is not none)

  worked = work_out(plan, plan.birth())
  prove keeps_to_the_scheme(worked.placed, worked.terms)
  own = plan.placed()[at]
  prove span_in(plan.placed(), period.id) == own.span and own.why_empty() != :starved
  a_latest_last_day_cuts_just_the_days_after_it(plan, at, plan.birth(), own.span.start)
  prove listing.entries.any(it => it.period == period)
    == belongs_in_the_papers(period, plan, plan.placed())
}

// The papers say "was born" whenever the plan has a date of birth.
pub proof fn ready_papers_have_no_birth_to_come(listing: Listing, today: Date) {
  require obstacles(listing, today).is_empty()
  claim listing.plan.born is none or listing.plan.birth() <= today
}

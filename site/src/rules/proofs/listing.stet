// The definitions and lemmas behind the claims on a Listing.
part of listing

// The periods in `done` have been dealt with, in the plan's own order.
spec fn is_listed_so_far(
  entries: [Entry],
  left_out: [LeftOut],
  done: [Period],
  plan: Plan,
) -> Bool {
  entries.map(it => it.period) == done.filter(it => belongs_in_the_papers(it, plan, plan.placed()))
    and left_out.map(it => it.period) == done.filter(it => is_too_late_to_list(it, plan))
    and (every entry in entries { has_its_days_and_reason(entry, plan) })
    and every it in left_out { has_its_dates(it, plan) }
}

// This ties `why_empty` to the period as it was typed.
pub proof fn an_empty_period_has_its_reason(plan: Plan, at: Int) {
  require 0 <= at < plan.periods.size and plan.placed() returns _ and on_standby(plan) returns _

  spec period = plan.periods[at]
  spec own = plan.placed()[at]
  claim own.id == period.id and span_in(plan.placed(), period.id) == own.span
  claim (own.why_empty() == :misses_its_cutoff)
    == (period.ends_by is some(latest) and falls_on(own.span.start) > latest.day_number())
  claim if plan.born is none {
    (own.why_empty() == :birth_comes_first) == (period.timing is :until_birth(0))
  }

  claim on_standby(plan).has(own) == on_standby(plan).any(it => it.id == period.id)
  claim if on_standby(plan).has(own) { own.why_empty() == :misses_its_cutoff }

  a_latest_last_day_cuts_just_the_days_after_it(plan, at, plan.birth(), own.span.start)
}

proof fn sorting_lists_the_same(unsorted: [Entry], sorted: [Entry], plan: Plan) {
  require is_permutation(sorted, unsorted)
  require unsorted.map(it => it.period)
    == plan.periods.filter(it => belongs_in_the_papers(it, plan, plan.placed()))
  claim lists_what_belongs(sorted, plan)
}

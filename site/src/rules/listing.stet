// Which periods the papers list, and which they leave out.
import ./calendar { add_days, falls_on }
import ./periods { Period, Placed, is_cut_off, span_in }
import ./plan { Plan, most_days_early, most_days_late }

// `shift` is in days of the calendar from the due date.
pub spec fn has_days_if_born(id: Int, plan: Plan, shift: Int) -> Bool {
  not span_in(plan.place(add_days(plan.due, shift)), id).is_empty()
}

// By the due date it would start after its latest last day, but another birth would give it days.
pub spec fn is_on_standby(period: Placed, plan: Plan) -> Bool {
  plan.born is none
    and is_cut_off(period, period.span.start)
    and any shift in -126..22 { has_days_if_born(period.id, plan, shift) }
}

// An early birth isn't the only kind that can make room, since a late one uses up paid days sooner.
pub fn on_standby(plan: Plan) -> List<Placed> {
  claim every period in result { plan.placed().has(period) and is_on_standby(period, plan) }
  claim every period in plan.placed() { result.has(period) or not is_on_standby(period, plan) }

  if plan.born is not none { return [] }
  missed = plan.placed().filter(it => it.why_empty() == :misses_its_cutoff)
  var hopeless = missed
  for shift in -most_days_early..most_days_late + 1 {
    invariant every it in hopeless {
      missed.has(it) and every done in -126..shift { not has_days_if_born(it.id, plan, done) }
    }

    invariant every it in missed { hopeless.has(it) or is_on_standby(it, plan) }

    if hopeless.is_empty() { break }
    tried = plan.place(add_days(plan.due, shift))
    hopeless = hopeless.filter(it => span_in(tried, it.id).is_empty())
  }

  missed.filter(it => not hopeless.has(it))
}

// Leave from the due date until the birth has no days yet, but will have if the baby is late.
pub spec fn belongs_in_the_papers(period: Period, plan: Plan, placed: [Placed]) -> Bool {
  not span_in(placed, period.id).is_empty()
    or (plan.born is none and period.timing is :until_birth(0))
    or on_standby(plan).any(own => own.id == period.id)
}

// The periods that are applied for, in order. One that the birth has left with no days isn't, and
// one that has none yet goes before the others that start on its day.
pub fn applied_for(plan: Plan) -> List<Period> {
  spec planned = plan.placed()
  claim is_permutation(result, plan.periods.filter(it => belongs_in_the_papers(it, plan, planned)))
  claim every at in 1..result.size {
    (earlier, later) = (span_in(planned, result[at - 1].id), span_in(planned, result[at].id))
    earlier.start < later.start
      or (earlier.start == later.start and (earlier.is_empty() or not later.is_empty()))
  }

  (placed, standby) = (plan.placed(), on_standby(plan))
  plan.periods_in_order(placed)
    .filter(
      it => has_days(it, placed)
        or (plan.born is none and it.timing is :until_birth(0))
        or standby.any(own => own.id == it.id)
    )
    .sorted_by(it => (span_in(placed, it.id).start, has_days(it, placed)))
}

fn has_days(period: Period, placed: [Placed]) -> Bool { not span_in(placed, period.id).is_empty() }

// The periods that the papers leave out because they would start after their latest last day.
pub fn left_out(plan: Plan) -> List<Period> {
  spec planned = plan.placed()
  claim every period in result { plan.periods.has(period) }
  claim every period in plan.periods {
    start = falls_on(span_in(planned, period.id).start)
    is_too_late = period.ends_by is some(latest) and start > latest.day_number()
    result.has(period) == (is_too_late and not belongs_in_the_papers(period, plan, planned))
  }

  (placed, applied) = (plan.placed(), applied_for(plan))
  plan.periods.filter(
    period => not applied.has(period)
      and placed.any(it => it.id == period.id and it.why_empty() == :misses_its_cutoff)
  )
}

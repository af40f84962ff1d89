// Finds the periods that are on standby: those that have no days by the due date, since they would
// start after their latest last day, but that some other birth would give days.
import ./calendar { add_days }
import ./periods { Placed, is_cut_off, span_in }
import ./plan { Plan, most_days_early, most_days_late }

// `shift` is in days of the calendar from the due date.
pub spec fn has_days_if_born(id: Int, plan: Plan, shift: Int) -> Bool {
  not span_in(plan.place(add_days(plan.due, shift)), id).is_empty()
}

pub spec fn is_on_standby(period: Placed, plan: Plan) -> Bool {
  plan.born is none
    and is_cut_off(period, period.span.start)
    and any shift in -126..22 { has_days_if_born(period.id, plan, shift) }
}

// An early birth isn't the only kind that can make room, since a late one uses up paid days sooner.
pub fn on_standby(plan: Plan) -> List<Placed> {
  claim every period in result { plan.placed().has(period) and is_on_standby(period, plan) }
  claim every period in plan.placed() { result.has(period) or not is_on_standby(period, plan) }

  if plan.born is not none { return [] }
  missed = plan.placed().filter(it => it.why_empty() == :misses_its_cutoff)
  var hopeless = missed
  for shift in -most_days_early..most_days_late + 1 {
    invariant every it in hopeless {
      missed.has(it) and every done in -126..shift { not has_days_if_born(it.id, plan, done) }
    }

    invariant every it in missed { hopeless.has(it) or is_on_standby(it, plan) }

    if hopeless.is_empty() { break }
    tried = plan.place(add_days(plan.due, shift))
    hopeless = hopeless.filter(it => span_in(tried, it.id).is_empty())
  }

  missed.filter(it => not hopeless.has(it))
}

// How the papers mark each period, to say whether the birth can still change its dates.
import ./periods { Period }
import ./plan { Plan }

pub table Certainty | label: Str {
  final             | "Final"
  ends_at_birth     | "Ends at the birth"
  may_change        | "May change with the birth"
  moves             | "Moves with the birth"
  fixed             | "Fixed dates"
}

// A follower's dates are no surer than those it follows.
pub fn certainty(plan: Plan, period: Period) -> Certainty {
  if plan.born is not none { return :final }
  chain = plan.chain(period)
  if chain.any(it => it.timing.lasts_while_paid()) { return :may_change }
  match chain[chain.size - 1].timing.start() {
    none => :ends_at_birth
    some(:fixed(_)) => :fixed
    else => if chain.any(it => it.ends_by is not none) { :may_change } else { :moves }
  }
}

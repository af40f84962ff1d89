// What's been used of each allowance, and what's left.
import ../rules/calendar { days_a_week }
import ../rules/outcome { Outcome }
import ../rules/scheme { Allowance, Parent, whole_day }
import ../state
import ../words

pub view Allowances(worked: Outcome) {
  <ul class="allowances" aria-label="Allowances">
    for allowance in Allowance.all { <Meter worked={worked} allowance={allowance}/> }
  </ul>
}

view Meter(worked: Outcome, allowance: Allowance) {
  granted = worked.terms.granted.of(allowance)
  left = worked.ledger.left.of(allowance)
  used = granted - left

  // Days for before the birth can't be kept for later, but it's too soon to say so of an empty
  // plan.
  is_lost = allowance == :before_birth and left > 0 and not worked.placed.is_empty()

  <li class="allowance tone-{allowance.name}">
    <h3>{words.allowance(state.current, allowance)}</h3>
    <p class="left">
      <strong>{words.days(left)}</strong>
      if is_lost { " lost" } else { " left" }
    </p>
    <div
      class="meter"
      aria-hidden="true"
      style.--weeks="{F64(granted) / F64(days_a_week * whole_day)}"
    >
      <div style.width="{(F64(used) * 100.0 / F64(granted))}%"></div>
    </div>
    <p class="used">
      "{words.number(used)} of {words.number(granted)} used"
      if allowance == :shared and used > 0 { ": {pool_users(worked)}" }
    </p>
  </li>
}

fn pool_users(worked: Outcome) -> Text {
  Parent.all
    .map(parent => {
      "{words.name(state.current, parent)} {words.number(worked.ledger.cost_of_parent(parent).paid.shared)}"
    })
    .join(", ")
}

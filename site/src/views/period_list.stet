// One parent's periods, each with what it's charged to.
import ../rules/periods { Period }
import ../rules/scheme { Parent }
import ../state
import ../words
import ./parts { CostChips, TimingIcon }

pub view PeriodList(parent: Parent) {
  live name = words.name(state.current, parent)
  live periods = state.current.periods_in_order().filter(period => period.parent == parent)

  <section class="panel periods tone-{parent.name}">
    <header>
      <h2>{@name}</h2>
      <span class="total">
        "{words.days(state.planned.ledger.cost_of_parent(parent).total())} of leave"
      </span>
    </header>
    if @periods.is_empty() { <p class="muted">"No leave is planned yet."</p> }
    <ul tabindex="-1">
      for period in @periods { <PeriodRow period={period}/> }
    </ul>
  </section>
}

view PeriodRow(period: Period) {
  live dates = words.dates(state.current.span_of(period.timing))

  <li>
    <div class="about">
      <strong>{@dates}</strong>
      <p class="timing">
        <TimingIcon timing={period.timing}/>
        "{words.timing(period.timing)} · {words.share(period.share)}"
      </p>
      <CostChips cost={state.planned.ledger.cost_of_period(period.id)}/>
    </div>
  </li>
}

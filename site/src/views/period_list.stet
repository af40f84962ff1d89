// One parent's periods, each with what it's charged to.
import icons { Icon }
import ../rules/periods { Period }
import ../rules/scheme { Parent }
import ../rules/suggestions { next_period }
import ../state
import ../words
import ./editor
import ./parts { CostChips, TimingIcon }

pub view PeriodList(parent: Parent) {
  live name = words.name(state.current, parent)
  live periods =
    state.current.periods_in_order(state.planned.placed).filter(period => period.parent == parent)

  <section class="panel periods tone-{parent.name}">
    <header>
      <h2>{@name}</h2>
      <span class="total">
        "{words.days(state.planned.ledger.cost_of_parent(parent).total())} of leave"
      </span>
    </header>
    if @periods.is_empty() { <p class="muted">"No leave is planned yet."</p> }
    <ul tabindex="-1">
      for period in @periods { <PeriodRow period={period}/> }
    </ul>
    <button class="add" on.click={editor.open(next_period(state.current, state.planned, parent))}>
      <Icon name={icons.plus}/>"Add a period for {@name}"
    </button>
  </section>
}

fn remove(id: Int) {
  state.change(plan => plan.remove_period(id))
  state.offer_undo("The period was removed.")
}

view PeriodRow(period: Period) {
  live dates = words.dates(state.planned.span_of(period.id))
  live title = "{words.name(state.current, period.parent)}’s period {@dates}"

  <li>
    <div class="about">
      <strong>{@dates}</strong>
      <p class="timing">
        <TimingIcon timing={period.timing}/>
        "{words.timing(state.current, state.planned.placed, period)} · {words.share(period.share)}"
      </p>
      <CostChips cost={state.planned.ledger.cost_of_period(period.id)}/>
    </div>
    <button
      class="ghost icon small"
      aria-label="Change {@title}"
      data-tip="Change"
      on.click={editor.open(period)}
    >
      <Icon name={icons.pencil}/>
    </button>
    <button
      class="ghost icon small"
      aria-label="Remove {@title}"
      data-tip="Remove"
      on.click={remove(period.id)}
    >
      <Icon name={icons.trash_2}/>
    </button>
  </li>
}

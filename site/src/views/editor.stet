// The form for a period. It shows what the period would cost before it's saved.
import browser
import icons { Icon }
import time { Date }
import widgets/dialog { AlertDialog }
import ../advice
import ../drafts { Count, DateEntry, Draft, Kind, paid_hint }
import ../rules/changes { costs_more_in, movement }
import ../rules/fit { FitSearch, fitted_period }
import ../rules/outcome { work_out_with }
import ../rules/periods { Period }
import ../rules/plan { unsaved_id }
import ../rules/scheme { Parent }
import ../state
import ../words
import ./parts { CostChips, severity }

const usual_shares = [100, 80, 60, 50, 40, 20]

var editing: Period? = none

pub fn open(period: Period) { @editing = period }

pub view Editor() {
  if @editing is some(period) {
    // Unlike a Dialog, this doesn't close at a stray click outside it.
    <AlertDialog
      role="dialog"
      class="editor"
      aria-labelledby="editor-title"
      on.close={@editing = none}
    >
      <PeriodForm key={period.id} period={period} on.done={@editing = none}/>
    </AlertDialog>
  }
}

view PeriodForm(period: Period, on.done) {
  var draft = Draft.of(period, state.current)
  live reading = @draft.read(state.current, period)
  live to_fit = @draft.to_fit(state.current, period)
  var can_fit = true

  // Once another tab has changed the period, saving adds a new one, which has no followers.
  live saved_id = state.current.revision(period, period).id

  // There can be hundreds of lengths to rule out, so this lets keys in before each. The button
  // stays as it was until the answer is known.
  task look_for_a_fit {
    restart on @to_fit, state.current

    await sleep(0ms)
    entered = @to_fit else {
      @can_fit = false
      return
    }

    var search = FitSearch(state.current, state.planned, entered)
    while search.best is none and not search.is_over() {
      await sleep(0ms)
      search.try_next()
    }

    @can_fit = search.best is not none
  }

  fn fit() {
    fitted = fitted_period(state.current, @to_fit else return) else return
    @draft = Draft.of(fitted, state.current)
  }

  fn save() {
    (typed, seen) = (copy @draft, copy period)

    // The form is read against the newest plan, and stays open if that can't take it.
    state.change(plan => if typed.read(plan, seen) is :valid(entered) { plan.put_period(entered) })
    if @reading is :valid(_) { on.done() }
  }

  <form on.submit={save()}>
    <h2 id="editor-title">
      if period.id == unsaved_id { "Add a period" } else { "Change the period" }
    </h2>
    if period.id != unsaved_id and not state.current.periods.has(period) {
      <p class="alert warning" role="alert">
        "This period has been changed or removed since you opened it, so saving adds a new one."
      </p>
    }
    <Choices draft={edit @draft}/>
    <StartFields draft={edit @draft} saved_id={@saved_id}/>
    // This is only hidden, since a mistyped date couldn't be put back in a new field.
    <div class="pair" hidden={@draft.kind == :until_birth}>
      if @draft.kind != :until_birth { <EndFields draft={edit @draft}/> }
      <EndsByField entry={edit @draft.ends_by} is_off={@draft.kind == :until_birth}/>
    </div>
    <ShareField share={edit @draft.share}/>
    <div class="preview" role="status">
      match @reading {
        :valid(entered) => <Preview period={entered}/>
        :mistaken(message) => <p class="danger">{message}</p>
      }
    </div>
    <footer>
      if @draft.kind != :until_birth and not @draft.lasts_while_paid() {
        <button type="button" class="ghost fit" disabled={not @can_fit} on.click={fit()}>
          <Icon name={icons.arrow_right_to_line}/>"Fit to the paid days left"
        </button>
      }
      <button type="button" on.click={on.done()}>"Cancel"</button>
      <button class="primary" disabled={@reading is :mistaken(_)}>"Save period"</button>
    </footer>
  </form>
}

view Choices(edit draft: Draft) {
  <div class="segmented" role="group" aria-label="Whose leave">
    for parent in Parent.all {
      <button
        type="button"
        aria-pressed={@draft.parent == parent}
        on.click={@draft.parent = parent}
      >
        {words.name(state.current, parent)}
      </button>
    }
  </div>
  <div class="kinds">
    <div class="segmented" role="group" aria-label="Timing">
      for kind in Kind.all {
        <button
          type="button"
          aria-pressed={@draft.kind == kind}
          disabled={kind == :until_birth and @draft.parent != :mother}
          on.click={@draft.switch_to(kind, state.current)}
        >
          {kind.label}
        </button>
      }
    </div>
    <small class="muted">
      {if @draft.lasts_while_paid() { paid_hint(@draft.kind) } else { @draft.kind.hint }}
    </small>
  </div>
}

view StartFields(edit draft: Draft, saved_id: Int) {
  <div class="pair">
    match @draft.kind {
      :after_birth => <CountField
        legend="Starts after the birth"
        label="after the birth"
        count={edit @draft.offset}
      />
      :after_period => {
        <LeaderField leader={edit @draft.leader} saved_id={saved_id}/>
        <CountField legend="Waits for" label="to wait" count={edit @draft.wait}/>
      }
      :until_birth => <CountField
        legend="Starts before the due date"
        label="before the due date"
        count={edit @draft.lead}
      />
      :fixed => <label>"First day" <input type="date" value={edit @draft.first}/></label>
    }
  </div>
}

view EndFields(edit draft: Draft) {
  <div class="segmented" role="group" aria-label="How it ends">
    <button
      type="button"
      aria-pressed={not @draft.lasts_while_paid()}
      on.click={@draft.switch_ending(false, state.current)}
    >
      if @draft.kind == :fixed { "Until a set day" } else { "For a set length" }
    </button>
    <button
      type="button"
      aria-pressed={@draft.lasts_while_paid()}
      on.click={@draft.switch_ending(true, state.current)}
    >
      "As long as the paid days last"
    </button>
  </div>
  if @draft.lasts_while_paid() {
    <label>
      "Shared days to keep back" <input inputmode="numeric" value={edit @draft.kept_back}/>
    </label>
  } else if @draft.kind == :fixed {
    <label>"Last day" <input type="date" value={edit @draft.last}/></label>
  } else {
    <CountField legend="Lasts for" label="of leave" count={edit @draft.length}/>
  }
}

// A tied field would give none for a mistyped date, and wipe it at the next click. So the browser
// keeps what's typed, and is asked what that is.
view EndsByField(edit entry: DateEntry, is_off: Bool) {
  fn start(field: HTMLInputElement) {
    if @entry is :date(latest) { field.value = "{latest}" }
  }

  fn read(handle: EventHandle) {
    field = browser.event_of(handle)?.target?.as<HTMLInputElement>() else panic("a field sent it")
    @entry = if Date.parse(field.value) is some(latest) {
      :date(latest)
    } else if field.value.is_empty() and not field.validity.bad_input {
      :blank
    } else {
      :mistyped
    }
  }

  <label>
    "Latest last day"
    // Between a blank and a mistyped date, the field's value stays empty, and no input is reported.
    <input
      type="date"
      aria-describedby="ends-by-hint"
      disabled={is_off}
      on.mount={start(element)}
      on.input={read(event.handle)}
      on.keyup={read(event.handle)}
      on.blur={read(event.handle)}
    />
  </label>
  <small id="ends-by-hint" class="muted">
    "Optional. The period never goes past this day, whenever the baby comes."
  </small>
}

view LeaderField(edit leader: Int?, saved_id: Int) {
  live options = state.current.leaders_for(saved_id, state.planned.placed)
  live chosen = @options.first_where(it => it.id == @leader)?.id

  <label class="leader">
    "Period to follow"
    <select
      value={if @chosen is some(id) { "{id}" } else { "" }}
      on.change={@leader = value.to_int()}
    >
      if @chosen is none {
        <option value="">
          if @options.is_empty() { "There’s none that it can follow" } else { "Choose a period" }
        </option>
      }
      for option in @options {
        <option value="{option.id}">
          {words.summary(state.current, option, state.planned.span_of(option.id))}
        </option>
      }
    </select>
  </label>
}

view CountField(legend: Str, label: Str, edit count: Count) {
  <div class="count">
    <span>{legend}</span>
    <div class="input">
      <input inputmode="numeric" aria-label="Weeks {label}" value={edit @count.weeks}/>
      <span>"weeks"</span>
    </div>
    <div class="input">
      <input inputmode="numeric" aria-label="Days {label}" value={edit @count.days}/>
      <span>"weekdays"</span>
    </div>
  </div>
}

view ShareField(edit share: Text) {
  <div class="share">
    <label for="share">"Leave as a share of each day"</label>
    <div class="input">
      <input id="share" inputmode="numeric" value={edit @share}/><span>"%"</span>
    </div>
    for percent in usual_shares {
      <button
        type="button"
        class="ghost small"
        aria-pressed={@share == "{percent}"}
        on.click={@share = "{percent}"}
      >
        "{percent}%"
      </button>
    }
  </div>
}

view Preview(period: Period) {
  live tried = work_out_with(state.current, period)
  (worked, id) = @tried

  <strong>{words.dates(worked.span_of(id))}</strong>
  <CostChips cost={worked.ledger.cost_of_period(id)}/>
  for other in worked.placed if other.id != id {
    was = state.planned.placed.first_where(it => it.id == other.id) else continue
    if movement(was.span, other.span) == :stays { continue }
    <p class="knock-on">"{words.period(state.current, was)} becomes: {words.dates(other.span)}"</p>
  }
  for index, finding in worked.findings key index {
    is_known = state.planned.findings.has(finding)
    if is_known and not costs_more_in(finding, worked, state.planned) { continue }
    <p class="caused {severity(finding.issue)}">{advice.summary(state.current, finding)}</p>
  }
}

// What another date of birth does to each period, and what the checks find then.
import fields { Fields }
import extra/data_table { column }
import ../advice
import ../rules/calendar { Span }
import ../rules/changes { is_also_in, movement }
import ../rules/outcome { Outcome }
import ../rules/periods { Period }
import ../rules/scheme { extra_days, premature_weeks }
import ../state
import ../words
import ./findings { FindingCard, ProblemCount }
import ./parts { CostChips, TimingIcon, one_page }

data Row { id: Int }
Row is Fields

pub view PeriodChanges(tried: Outcome) {
  live columns = [
    column("period", "Period", has_data: false),
    column("dates", "Dates", has_data: false),
    column("cost", "Charged to", cell_class: "wrap", has_data: false),
  ]
  live rows =
    state.current.periods_in_order(state.planned.placed).map(period => Row { id: period.id })
  live table = data_table.table(@rows, row => "{row.id}", @columns, one_page)

  <section class="panel changes">
    <h2>"What moves"</h2>
    <data_table.Table table={@table} label="What moves" empty="There are no periods to move yet.">
      view cell(row, field) {
        if state.current.period(row.id) is some(period) {
          <ChangeCell tried={tried} period={period} field={field}/>
        }
      }
    </data_table.Table>
  </section>
}

view ChangeCell(tried: Outcome, period: Period, field: Str) {
  was = state.planned.span_of(period.id)
  now = tried.span_of(period.id)

  <div class="cell tone-{period.parent.name}">
    match field {
      "period" => {
        <strong>"{words.name(state.current, period.parent)}, {words.share(period.share)}"</strong>
        <span class="movement"><TimingIcon timing={period.timing}/>{describe(was, now)}</span>
      }
      "dates" => {
        <span class="now">{words.dates(now)}</span>
        if movement(was, now) != :stays { <small class="was">"Was: {words.dates(was)}"</small> }
      }
      else => <CostChips cost={tried.ledger.cost_of_period(period.id)}/>
    }
  </div>
}

fn describe(was: Span, now: Span) -> Text {
  match movement(was, now) {
    :stays => "Stays put"
    :moves(days) => "Moves {how_much_later(days)}"
    :resizes(days) => "Gets {how_much_longer(days)}"
    :moves_and_resizes(start, length) =>
      "Starts {how_much_later(start)} and is {how_much_longer(length)}"
    :drops_out => "Drops out"
  }
}

fn how_much_later(days: Int) -> Text {
  "{words.length(days.abs())} {if days < 0 { "earlier" } else { "later" }}"
}

fn how_much_longer(days: Int) -> Text {
  "{words.length(days.abs())} {if days < 0 { "shorter" } else { "longer" }}"
}

pub view Rechecks(tried: Outcome) {
  extra = extra_days(state.current.due, tried.born)
  new_first = tried.findings.sorted_by(it => is_also_in(it, tried, state.planned))
  gone =
    state.planned.findings.filter(it => not tried.findings.any(other => other.issue == it.issue))

  <section class="panel">
    <header><h2>"Checked again"</h2><ProblemCount worked={tried}/></header>
    if extra > 0 {
      <p class="alert success">
        "A birth more than {premature_weeks} weeks early adds {extra} days to the shared pool."
      </p>
    }
    if tried.findings.is_empty() {
      <p class="muted">"There would be no overlaps, gaps or unpaid days."</p>
    }
    <ul class="findings">
      for index, finding in new_first key index {
        <FindingCard finding={finding}>
          <span class="novelty">
            if is_also_in(finding, tried, state.planned) {
              "Already in your plan"
            } else {
              "Caused by this date"
            }
          </span>
        </FindingCard>
      }
    </ul>
    for index, finding in gone key index {
      <p class="muted gone">
        "No longer applies: “{advice.headline(state.current, finding.issue)}”"
      </p>
    }
  </section>
}

// The one application that both parents sign.
import fields { Fields }
import extra/data_table { column }
import ../rules/application { Row, Total, figures }
import ../rules/certainty { certainty }
import ../rules/listing { Listing }
import ../rules/scheme { Parent }
import ../state
import ../words
import ./paper { Paper, Signatures, listed_dates, or_blank }
import ./parts { one_page }

data PeriodRow { id: Int, parent: Text, dates: Text, certainty: Text, share: Text, charged: Text }
data AllowanceRow { name: Text, granted: Text, mother: Text, partner: Text, unused: Text }
PeriodRow is Fields
AllowanceRow is Fields

pub view Application(listing: Listing, is_draft: Bool) {
  live applied = figures(listing)
  plan = listing.plan

  <Paper title="Application for parental leave" is_draft={is_draft}>
    <dl class="facts">
      for parent in Parent.all { <Applicant parent={parent}/> }
      <div>
        <dt>"Child"</dt>
        <dd>
          "Due {words.date(plan.due)}"
          if plan.born is some(born) { ", born {words.date(born)}" }
          <small>"Leave at {plan.rate.percent}% pay"</small>
        </dd>
      </div>
    </dl>
    <h3>"We apply for these periods"</h3>
    <PeriodTable periods={@applied.rows}/>
    <h3>"Days from each allowance"</h3>
    <AllowanceTable totals={@applied.totals}/>
    <Signatures names={[plan.mother.name, plan.partner.name]}/>
  </Paper>
}

view Applicant(parent: Parent) {
  person = state.current.person(parent)

  <div>
    <dt>{words.role(parent)}</dt>
    <dd>
      {or_blank(person.name)}
      for index, job in person.jobs key index {
        if job.employer.is_blank() { continue }
        <small>"{job.employer.trim()}, {words.hours(job.hours)}"</small>
      }
    </dd>
  </div>
}

view PeriodTable(periods: [Row]) {
  live columns = [
    column("parent", "Parent", sortable: false),
    column("dates", "Dates", sortable: false),
    column("share", "Leave", sortable: false),
    column("charged", "Charged to", sortable: false, cell_class: "wrap"),
  ]
  live rows = periods.map(row => period_row(row))
  live table = data_table.table(@rows, row => "{row.id}", @columns, one_page)

  <data_table.Table table={@table} label="Periods" class="applied" empty="No leave is planned yet.">
    view cell(row, field) {
      <span>
        {@table.cell_text(row, field)}
        if field == "dates" { <small>{row.certainty}</small> }
      </span>
    }
  </data_table.Table>
}

fn period_row(row: Row) -> PeriodRow {
  (period, parts) = (row.entry.period, row.cost.parts())
  PeriodRow {
    id: period.id,
    parent: words.name(state.current, period.parent),
    dates: listed_dates(row.entry),
    certainty: certainty(state.current, period).label,
    share: "{period.share}%",
    charged: if row.entry.reason == :has_days {
      parts.map(((source, amount)) => words.part(source, amount)).join(", ")
    } else {
      "No days yet"
    },
  }
}

view AllowanceTable(totals: [Total]) {
  live columns = [
    column("name", "Allowance", sortable: false),
    column("granted", "Granted", sortable: false, numeric: true),
    column("mother", words.name(state.current, :mother), sortable: false, numeric: true),
    column("partner", words.name(state.current, :partner), sortable: false, numeric: true),
    column("unused", "Unused", sortable: false, numeric: true),
  ]
  live rows = totals.map(total => allowance_row(total))
  live table = data_table.table(@rows, row => row.name, @columns, one_page)

  <data_table.Table table={@table} label="Allowances" class="totals"/>
}

fn allowance_row(total: Total) -> AllowanceRow {
  AllowanceRow {
    name: words.allowance(state.current, total.allowance),
    granted: words.number(total.granted),
    mother: words.number(total.mother),
    partner: words.number(total.partner),
    unused: words.number(total.unused),
  }
}

// Every charge, one to a row, for parents who want to check the sums themselves.
import fields { Fields }
import icons { Icon }
import time { Date }
import zone
import extra/data_table { DataTable, column }
import widgets/dialog { Dialog }
import ../rules/calendar { date_of }
import ../rules/ledger { Charge }
import ../state
import ../words

type Days = Decimal(2)

// An amount is none where it would be zero, so that the eye finds the others.
data Row {
  id: Text,
  date: Date,
  written_date: Text,
  parent: Text,
  leave: Days?,
  before_birth: Days?,
  reserved: Days?,
  shared: Days?,
  unpaid: Days?,
}

Row is Fields

pub view StatementButton() {
  var is_open = false

  <button class="small" on.click={@is_open = true}><Icon name={icons.list}/>"Day by day"</button>
  if @is_open {
    <Dialog class="statement" aria-labelledby="statement-title" on.close={@is_open = false}>
      <header>
        <h2 id="statement-title">"What each day is charged to"</h2>
        <button on.click={@is_open = false}>"Close"</button>
      </header>
      <Statement/>
    </Dialog>
  }
}

view Statement() {
  live columns = [
    column("date", "Date", also_shows: ["written_date"]),
    column("parent", "Parent", filter: true),
    column("leave", "Leave"),
    column("before_birth", "Pre-birth"),
    column("reserved", "Reserved"),
    column("shared", "Shared"),
    column("unpaid", "Unpaid"),
  ]
  live rows = state.planned.ledger.charges.map(charge => row_for(charge))
  live table = data_table.table(@rows, row => row.id, @columns, default_sort: "date")

  <DataTable table={@table} label="Charges" empty="No leave is planned yet.">
    view cell(row, field) {
      if field == "date" { {row.written_date} } else { {@table.cell_text(row, field)} }
    }
  </DataTable>
}

fn row_for(charge: Charge) -> Row {
  date = date_of(charge.leave.day)
  Row {
    id: "{date} {charge.leave.parent.name}",
    date,
    written_date: zone.format("%a %-d %b %Y", date.start_of_day()),
    parent: words.name(state.current, charge.leave.parent),
    leave: days(charge.leave.share),
    before_birth: days(charge.paid.before_birth),
    reserved: days(charge.paid.mother + charge.paid.partner),
    shared: days(charge.paid.shared),
    unpaid: days(charge.unpaid),
  }
}

fn days(hundredths: Int) -> Days? {
  if hundredths == 0 { none } else { Days.units(hundredths) }
}

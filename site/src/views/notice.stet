// The notice to one employer. It says nothing of the other parent, or of any other job.
import fields { Fields }
import extra/data_table { column }
import ../rules/certainty { certainty }
import ../rules/notices { Notice, hours_at_work }
import ../rules/scheme { whole_day }
import ../state
import ../words
import ./paper { Paper, Signatures, listed_dates, or_blank, sample_label }
import ./parts { one_page }

const title = "Notice of parental leave"

data Row { id: Int, dates: Text, certainty: Text, share: Text, work: Text }
Row is Fields

pub view NoticePaper(notice: Notice, is_draft: Bool) {
  live columns = [
    column("dates", "Dates", sortable: false, cell_class: "wrap"),
    column("certainty", "Timing", sortable: false),
    column("share", "Leave", sortable: false),
    column("work", "Work", sortable: false),
  ]
  live table = data_table.table(rows(notice), row => "{row.id}", @columns, one_page)

  <Paper title={title} is_draft={is_draft}>
    <p><strong>{greeting(notice)}</strong></p>
    <p class="opening">{opening(notice)}</p>
    <data_table.Table table={@table} label="Periods" class="away"/>
    <p class="closing">{closing(notice)}</p>
    <Signatures names={[sender(notice)]}/>
  </Paper>
}

// The same notice, to paste into an email.
pub fn as_text(notice: Notice) -> Text {
  periods =
    rows(notice).map(row => "- {row.dates}: {row.share} leave. Work: {row.work}. {row.certainty}.")
  [
    "{title} ({sample_label})",
    greeting(notice),
    opening(notice),
    periods.join("\n"),
    closing(notice),
    sender(notice),
  ].join("\n\n")
}

fn sender(notice: Notice) -> Text { or_blank(state.current.person(notice.parent).name) }
fn greeting(notice: Notice) -> Text { "To {or_blank(notice.job.employer)}" }

fn opening(notice: Notice) -> Text {
  verb = if state.current.born is none { "is due" } else { "was born" }
  post = if notice.job.title.is_blank() { "" } else { " as {notice.job.title.trim()}" }
  "Our child {verb} on {words.long_date(state.current.birth())}. "
    + "I’m giving notice of the following leave from my job{post}, which is {words.hours(notice.job.hours)}."
}

fn closing(notice: Notice) -> Text {
  back = "I plan to be back at my usual hours on {words.long_date(notice.back_on())}."
  may_move = notice.entries.any(it => certainty(state.current, it.period) is not :final | :fixed)
  if not may_move { return back }
  "{back} The dates that depend on the birth go by the due date, and I’ll confirm them once the baby is born."
}

fn rows(notice: Notice) -> List<Row> {
  notice.entries.map(entry => {
    period = entry.period
    Row {
      id: period.id,
      dates: listed_dates(entry),
      certainty: certainty(state.current, period).label,
      share: "{period.share}%",
      work: if period.share == whole_day {
        "None"
      } else {
        words.hours(hours_at_work(notice.job, period.share))
      },
    }
  })
}

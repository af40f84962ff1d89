// What the application and the notices have in common.
import ../rules/calendar { Span }
import ../rules/periods { Period }
import ../words

pub const sample_label = "Sample scheme · not an official NAV form"

pub view Paper(title: Str, is_draft: Bool, children: view()) {
  <article class="paper light">
    <header>
      <div>
        <p class="sample">{sample_label}</p>
        <h2>{title}</h2>
      </div>
      if is_draft { <span class="stamp">"Draft"</span> }
    </header>
    children()
  </article>
}

pub view Signatures(names: [Text]) {
  <footer class="signatures">
    for index, name in names key index {
      <p>{or_blank(name)}<small>"Place, date and signature"</small></p>
    }
  </footer>
}

pub fn or_blank(text: Str) -> Text {
  if text.is_blank() { "(not given)" } else { text.trim() }
}

// A period that's listed with no days is on standby, or runs from the due date until the birth.
pub fn listed_dates(period: Period, span: Span) -> Text {
  if not span.is_empty() { return words.dates(span) }
  if period.ends_by is some(last) { return "Up to {words.date(last)}, if the birth leaves room" }

  "From {words.date(span.first_date())}, if the baby hasn’t come"
}

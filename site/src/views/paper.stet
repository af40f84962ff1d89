// What the application and the notices have in common.
import ../rules/listing { Entry }
import ../words

pub const sample_label = "Sample scheme · not an official NAV form"

pub view Paper(title: Str, is_draft: Bool, children: view()) {
  <article class="paper light">
    <header>
      <div>
        <p class="sample">{sample_label}</p>
        <h2>{title}</h2>
      </div>
      if is_draft { <span class="stamp">"Draft"</span> }
    </header>
    children()
  </article>
}

pub view Signatures(names: [Text]) {
  <footer class="signatures">
    for index, name in names key index {
      <p>{or_blank(name)}<small>"Place, date and signature"</small></p>
    }
  </footer>
}

pub fn or_blank(text: Str) -> Text {
  if text.is_blank() { "(not given)" } else { text.trim() }
}

pub fn listed_dates(entry: Entry) -> Text {
  match entry.reason {
    :has_days => words.dates(entry.span)
    :if_overdue => "From {words.date(entry.span.first_date())}, if the baby hasn’t come"
    :on_standby(latest) => "Up to {words.date(latest)}, if the birth leaves room"
  }
}

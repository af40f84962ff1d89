// The last step, where the papers are read and printed, one at a time.
import icons { Icon }
import time { Date }
import widgets/tabs { Tabs }
import ../rules/listing { LeftOut, Listing }
import ../rules/notices { Notice }
import ../rules/obstacles { Obstacle }
import ../sharing
import ../state
import ../words
import ./application { Application }
import ./notice { NoticePaper, as_text }
import ./steps { Step, go_to }

pub view PapersStep() {
  // The application is paper 0, and the notices follow it.
  var chosen = 0

  // The date on the device, in its own time zone, as the step is opened.
  var today = time.date(Clock.now() + 1m * Window.utc_offset_minutes())

  live listing = Listing(state.current)
  live notices = notices.notices(@listing)
  live selected = if @chosen <= @notices.size { @chosen } else { 0 }
  live open_notice = @notices.get(@selected - 1)
  live obstacles = obstacles.obstacles(@listing, @today)
  live is_draft = not @obstacles.is_empty()

  <div class="desk">
    <section class="panel no-print">
      <h2>"Your papers"</h2>
      <Readiness obstacles={@obstacles} today={@today}/>
      for left_out in @listing.left_out key left_out.period.id {
        <LeftOutWarning left_out={left_out}/>
      }
      for index, notice in @notices key index {
        if notice.is_urgent(@today) { <LateWarning notice={notice}/> }
      }
      <Tabs
        id="papers"
        class="papers"
        aria-label="Papers"
        is_vertical={true}
        items={List<Int>.filled_by(@notices.size + 1, number => number)}
        selected={@selected}
        on.select={@chosen = value}
      >
        view label(number) {
          <PaperName notice={@notices.get(number - 1)} today={@today}/>
        }
      </Tabs>
      <button class="primary" disabled={@is_draft} on.click={Window.print()}>
        <Icon name={icons.printer}/>"Print or save as PDF"
      </button>
      if @open_notice is some(notice) {
        <button
          disabled={@is_draft}
          on.click={sharing.copy_text(as_text(notice), "The notice was copied.")}
        >
          <Icon name={icons.clipboard_copy}/>"Copy as text"
        </button>
      }
    </section>
    <tabs.Panel id="papers" class="step">
      if @open_notice is some(notice) {
        <NoticePaper notice={notice} is_draft={@is_draft}/>
      } else {
        <Application listing={@listing} is_draft={@is_draft}/>
      }
    </tabs.Panel>
  </div>
}

view PaperName(notice: Notice?, today: Date) {
  <Icon name={if notice is none { icons.file_text } else { icons.mail }}/>
  <span class="paper-name">
    if notice is some(found) {
      when = if found.is_past_due(today) { "was due" } else { "by" }
      <strong>
        if found.job.employer.is_blank() { "Employer" } else { {found.job.employer} }
      </strong>
      <small>
        "From {words.name(state.current, found.parent)}, {when} {words.date(found.hand_in_by())}"
      </small>
    } else {
      <strong>"Application"</strong>
      <small>"From you both"</small>
    }
  </span>
}

view LeftOutWarning(left_out: LeftOut) {
  name = words.name(state.current, left_out.period.parent)

  <p class="alert warning left-out">
    "{name}’s period is left out of the papers, since it would start on {words.date(left_out.start)}, "
    "after its latest last day, {words.date(left_out.latest)}."
  </p>
}

view LateWarning(notice: Notice) {
  employer = if notice.job.employer.is_blank() {
    "{words.name(state.current, notice.parent)}’s employer"
  } else {
    "{notice.job.employer.trim()}"
  }

  <p class="alert warning late">
    "The notice to {employer} was due on {words.date(notice.hand_in_by())}. "
    "If you haven’t handed it in, do so now."
  </p>
}

view Readiness(obstacles: [Obstacle], today: Date) {
  if obstacles.is_empty() {
    basis = if state.current.born is none { "the due date" } else { "the date of birth" }
    <p class="alert success">
      "Ready to sign. The papers go by {basis}, {words.date(state.current.birth())}."
    </p>
    warnings = state.planned.findings.size
    if warnings > 0 {
      <button class="link" on.click={go_to(:leave)}>
        "Look at {warnings.with_noun("warning", "warnings")} first"
      </button>
    }
  } else {
    <p class="alert danger">"These are drafts until you’ve done the following."</p>
    for obstacle in obstacles key obstacle {
      (step, advice) = remedy(obstacle, today)
      <button class="link remedy" on.click={go_to(step)}>{advice}</button>
    }
  }
}

fn remedy(obstacle: Obstacle, today: Date) -> (Step, Text) {
  match obstacle {
    :future_birth =>
      (:family, "Correct the date of birth, which is after today, {words.date(today)}")
    :no_name(parent) => (:family, "Give the {parent.name}’s name")
    :no_employer(parent) => (:family, "Name the {parent.name}’s employer")
    :problems(count) => (:leave, "Fix {count.with_noun("problem", "problems")} in the plan")
  }
}

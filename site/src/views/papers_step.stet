// The last step, where the papers are read and printed, one at a time.
import icons { Icon }
import ../rules/papers { Obstacle }
import ../state
import ../words
import ./application { Application }
import ./steps { Step, go_to }

pub view PapersStep() {
  live obstacles = papers.obstacles(state.current, state.planned)
  live is_draft = not @obstacles.is_empty()

  <div class="desk">
    <section class="panel no-print">
      <h2>"Your papers"</h2>
      <Readiness obstacles={@obstacles}/>
      <button class="primary" disabled={@is_draft} on.click={Window.print()}>
        <Icon name={icons.printer}/>"Print or save as PDF"
      </button>
    </section>
    <Application is_draft={@is_draft}/>
  </div>
}

view Readiness(obstacles: [Obstacle]) {
  if obstacles.is_empty() {
    basis = if state.current.born is none { "the due date" } else { "the date of birth" }
    <p class="alert success">
      "Ready to sign. The papers go by {basis}, {words.date(state.current.birth())}."
    </p>
    warnings = state.planned.findings.size
    if warnings > 0 {
      <button class="link" on.click={go_to(:leave)}>
        "Look at {warnings.with_noun("warning", "warnings")} first"
      </button>
    }
  } else {
    <p class="alert danger">"These are drafts until you’ve done the following."</p>
    for obstacle in obstacles key obstacle {
      (step, advice) = remedy(obstacle)
      <button class="link remedy" on.click={go_to(step)}>{advice}</button>
    }
  }
}

fn remedy(obstacle: Obstacle) -> (Step, Text) {
  match obstacle {
    :no_name(parent) => (:family, "Give the {parent.name}’s name")
    :no_employer(parent) => (:family, "Name the {parent.name}’s employer")
    :problems(count) => (:leave, "Fix {count.with_noun("problem", "problems")} in the plan")
  }
}

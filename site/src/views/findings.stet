// The list of what the checks have found.
import icons { Icon }
import ../advice
import ../rules/checks { Finding }
import ../rules/outcome { Outcome }
import ../rules/suggestions { gap_filler }
import ../state
import ../words
import ./editor
import ./parts { severity }

pub view Checks() {
  <section class="panel checks">
    <header>
      <h2>"Checks"</h2>
      <ProblemCount worked={state.planned}/>
    </header>
    if state.planned.findings.is_empty() {
      <p class="muted">"There are no overlaps or gaps, and every day of leave is paid."</p>
    }
    <ul class="findings">
      for index, finding in state.planned.findings key index {
        <FindingCard finding={finding}>
          if gap_filler(state.planned, finding) is some(period) {
            <button class="link" on.click={editor.open(period)}>
              "Add leave for {words.dates(finding.span)}"
            </button>
          }
        </FindingCard>
      }
    </ul>
  </section>
}

pub view ProblemCount(worked: Outcome) {
  problems = worked.problem_count()

  <span role="status" class="badge {if problems > 0 { "danger" } else { "success" }}">
    if problems > 0 { "{problems} to fix" } else { "Nothing to fix" }
  </span>
}

pub view FindingCard(finding: Finding, children: view()) {
  <li class="finding {severity(finding.issue)}">
    <Icon name={if finding.issue.must_be_fixed() { icons.octagon_alert } else { icons.info }}/>
    <div>
      if finding.issue.must_be_fixed() { <span class="sr-only">"Must be fixed."</span> }
      <strong>{advice.headline(state.current, finding.issue)}</strong>
      <p class="when">{advice.when(state.current, finding)}</p>
      <p class="muted">{advice.explanation(finding.issue)}</p>
      children()
    </div>
  </li>
}

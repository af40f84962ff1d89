// The steps of the application. The address says which is open, so Back and a reload work.
import icons { Icon }
import router
import widgets/tabs { Tabs }

pub table Step | label: Str {
  family       | "Your family"
  leave        | "Plan the leave"
  birth        | "If the baby is early"
  papers       | "Apply"
}

pub live current = Step.from_name(router.query("step") else "") else :leave

pub fn go_to(step: Step) {
  if step != @current { router.push("?step={step.name}") }
}

pub view StepTabs() {
  <Tabs
    id="steps"
    class="steps"
    aria-label="Steps"
    items={Step.all}
    selected={@current}
    on.select={go_to(value)}
  >
    view label(step) { {step.label} }
  </Tabs>
}

pub view NextStep(step: Step) {
  fn advance() {
    go_to(step)
    Window.focus("top")
  }

  <button class="primary next" on.click={advance()}>
    "Next: {step.label}"<Icon name={icons.arrow_right}/>
  </button>
}

// The top of the page: its title, the buttons that act on the whole plan, and a word on the
// example.
import icons { Icon }
import widgets/dialog
import ../sharing
import ../state
import ./scheme_notes { SchemeButton }
import ./steps

pub view Masthead() {
  <header class="masthead no-print" id="top" tabindex="-1">
    <span class="logo"><Icon name={icons.baby}/></span>
    <hgroup>
      <h1>"Parental leave application"</h1>
      <p>"A sample scheme modeled on Norway’s. These aren’t NAV’s rules, and nothing is sent."</p>
    </hgroup>
    <Toolbar/>
  </header>
  if state.is_unreadable {
    <p class="alert warning unreadable no-print" role="alert">
      "The plan that’s saved in this browser couldn’t be opened, so this is the example."
    </p>
  }
  if state.current.is_example {
    <aside class="example no-print">
      <p>"Ingrid and Jonas are an example. Play with their plan to see how it works."</p>
      <button class="primary small" on.click={start_over()}>"Start your own"</button>
    </aside>
  }
}

action start_over() {
  skip if running

  if state.is_saved {
    detail = "This clears your dates, names, jobs and periods."
    if not await dialog.confirm(
      "Start over?",
      detail: detail,
      accept: "Clear the plan",
      is_destructive: true,
    ) {
      return
    }
  }

  state.clear()
  steps.go_to(:family)
}

view Toolbar() {
  <div class="toolbar">
    <SchemeButton/>
    <button
      class="ghost icon"
      aria-label="Undo"
      data-tip="Undo"
      disabled={not state.can_undo}
      on.click={state.undo()}
    >
      <Icon name={icons.undo_2}/>
    </button>
    <button
      class="ghost icon"
      aria-label="Redo"
      data-tip="Redo"
      disabled={not state.can_redo}
      on.click={state.redo()}
    >
      <Icon name={icons.redo_2}/>
    </button>
    <button
      class="ghost icon"
      aria-label="Copy a link to this plan"
      data-tip="Copy a link to this plan"
      on.click={sharing.copy_link()}
    >
      <Icon name={icons.share_2}/>
    </button>
    <button
      class="ghost icon"
      aria-label="Start over"
      data-tip="Start over"
      on.click={start_over()}
    >
      <Icon name={icons.file_plus}/>
    </button>
  </div>
}

// A leave application for two parents, which charges each period to the right allowance.
import icons { Icon }
import widgets/shortcuts { Command, Listener }
import widgets/tabs
import widgets/toasts { ToastList }
import widgets/tooltips { Tooltips }
import ./state
import ./views/editor { Editor }
import ./views/family_step { FamilyStep }
import ./views/leave_step { LeaveStep }
import ./views/steps { StepTabs }

type Shortcut = undo | redo

const commands = [
  Command { id: Shortcut.undo, label: "Undo", keys: "mod+z" },
  Command { id: Shortcut.redo, label: "Redo", keys: "mod+shift+z" },
]

view Page() {
  var keys = Listener()

  fn press(key: KeyEvent) {
    shortcut = @keys.press(key, commands) else return
    if shortcut == :undo { state.undo() } else { state.redo() }
  }

  <div class="page" on.keydown={press(event)}>
    <header class="masthead" id="top" tabindex="-1">
      <span class="logo"><Icon name={icons.baby}/></span>
      <hgroup>
        <h1>"Parental leave"</h1>
        <p>"A sample scheme modeled on Norway’s. These aren’t NAV’s rules, and nothing is sent."</p>
      </hgroup>
      <Toolbar/>
    </header>
    <StepTabs/>
    <main>
      <tabs.Panel id="steps" class="step">
        match steps.current {
          :family => <FamilyStep/>
          :leave => <LeaveStep/>
        }
      </tabs.Panel>
    </main>
    <Editor/>
    <ToastList/>
    <Tooltips/>
  </div>
}

view Toolbar() {
  <div class="toolbar">
    <button
      class="ghost icon"
      aria-label="Undo"
      data-tip="Undo"
      disabled={not state.can_undo}
      on.click={state.undo()}
    >
      <Icon name={icons.undo_2}/>
    </button>
    <button
      class="ghost icon"
      aria-label="Redo"
      data-tip="Redo"
      disabled={not state.can_redo}
      on.click={state.redo()}
    >
      <Icon name={icons.redo_2}/>
    </button>
  </div>
}

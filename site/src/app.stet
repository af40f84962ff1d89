// A leave application for two parents, which charges each period to the right allowance.
import widgets/dialog { ConfirmDialog }
import widgets/shortcuts { Command, Listener }
import widgets/tabs
import widgets/toasts { ToastList }
import widgets/tooltips { Tooltips }
import ./sharing { LinkOpener }
import ./state
import ./views/birth_step { BirthStep }
import ./views/editor { Editor }
import ./views/family_step { FamilyStep }
import ./views/leave_step { LeaveStep }
import ./views/masthead { Masthead }
import ./views/papers_step { PapersStep }
import ./views/steps { StepTabs }

type Shortcut = undo | redo

const commands = [
  Command { id: Shortcut.undo, label: "Undo", keys: "mod+z" },
  Command { id: Shortcut.redo, label: "Redo", keys: "mod+shift+z" },
]

view Page() {
  var keys = Listener()

  fn press(key: KeyEvent) {
    shortcut = @keys.press(key, commands) else return
    if shortcut == :undo { state.undo() } else { state.redo() }
  }

  <div class="page" on.keydown={press(event)} on.focusout={state.end_typing()}>
    <Masthead/>
    <StepTabs/>
    <main>
      <tabs.Panel id="steps" class="step">
        match steps.current {
          :family => <FamilyStep/>
          :leave => <LeaveStep/>
          :birth => <BirthStep/>
          :papers => <PapersStep/>
        }
      </tabs.Panel>
    </main>
    <Editor/>
    <LinkOpener/>
    <ConfirmDialog/>
    <ToastList/>
    <Tooltips/>
  </div>
}

// A leave application for two parents, which charges each period to the right allowance.
import icons { Icon }
import widgets/tooltips { Tooltips }
import ./views/editor { Editor }
import ./views/leave_step { LeaveStep }

view Page() {
  <div class="page">
    <header class="masthead">
      <span class="logo"><Icon name={icons.baby}/></span>
      <hgroup>
        <h1>"Parental leave"</h1>
        <p>"A sample scheme modeled on Norway’s. These aren’t NAV’s rules, and nothing is sent."</p>
      </hgroup>
    </header>
    <main class="step">
      <LeaveStep/>
    </main>
    <Editor/>
    <Tooltips/>
  </div>
}

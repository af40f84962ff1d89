// The step where the parents lay out their leave.
import ../chart { Axis }
import ../rules/scheme { Parent }
import ../state
import ./allowances { Allowances }
import ./findings { Checks }
import ./period_list { PeriodList }
import ./steps { NextStep }
import ./timeline { Legend, Timeline }

pub view LeaveStep() {
  <section class="panel">
    <header><h2>"Your leave"</h2><Legend/></header>
    <Timeline worked={state.planned} axis={Axis.around([state.planned])}/>
    <Allowances worked={state.planned}/>
  </section>
  <div class="panels">
    for parent in Parent.all { <PeriodList parent={parent}/> }
    <Checks/>
  </div>
  <NextStep step={:birth}/>
}

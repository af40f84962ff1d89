// The step where the parents lay out their leave.
import ../rules/scheme { Parent }
import ./findings { Checks }
import ./period_list { PeriodList }
import ./planner { Planner }
import ./statement { StatementButton }
import ./steps { NextStep }
import ./timeline { Legend }

pub view LeaveStep() {
  <section class="panel">
    <header><h2>"Your leave"</h2><div class="row"><Legend/><StatementButton/></div></header>
    <Planner/>
  </section>
  <div class="panels">
    for parent in Parent.all { <PeriodList parent={parent}/> }
    <Checks/>
  </div>
  <NextStep step={:birth}/>
}

// The step where the parents lay out their leave.
import ../chart { Axis }
import ../state
import ./allowances { Allowances }
import ./timeline { Legend, Timeline }

pub view LeaveStep() {
  <section class="panel">
    <header><h2>"Your leave"</h2><Legend/></header>
    <Timeline worked={state.planned} axis={Axis.around([state.planned])}/>
    <Allowances worked={state.planned}/>
  </section>
}

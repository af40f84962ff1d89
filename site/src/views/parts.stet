// Small pieces that several views draw.
import icons { Icon }
import extra/data_table { Query }
import ../rules/checks { Issue }
import ../rules/ledger { Cost }
import ../rules/periods { Timing }
import ../rules/scheme { Allowance }
import ../words

// A table with no pages only draws the rows that are in view, and so can't be printed. With this
// query, it draws them all.
pub const one_page = Query { page_size: 1_000_000 }

// The class that gives an element an allowance's color.
pub table tone(source: Allowance?) -> Literal {
  some(:before_birth) => "tone-before_birth"
  some(:mother)       => "tone-mother"
  some(:partner)      => "tone-partner"
  some(:shared)       => "tone-shared"
  none                => "tone-unpaid"
}

pub view TimingIcon(timing: Timing) {
  match timing.start() {
    some(:fixed(_)) => <Icon name={icons.pin}/>
    some(:after_period(_)) => <Icon name={icons.corner_down_right}/>
    else => <Icon name={icons.link}/>
  }
  if timing.lasts_while_paid() { <Icon name={icons.hourglass} class="while-paid"/> }
}

// How many days each allowance pays for.
pub view CostChips(cost: Cost) {
  <p class="costs">
    for (source, amount) in cost.parts() key source {
      <span class="cost {tone(source)}">{words.part(source, amount)}</span>
    }
  </p>
}

// The class that gives a finding its color.
pub fn severity(issue: Issue) -> Literal {
  if issue.must_be_fixed() { "must-fix" } else { "heads-up" }
}

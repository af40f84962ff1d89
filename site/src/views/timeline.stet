// Both parents' leave on one calendar. A bar's colors say which allowances pay for it, and their
// height is the share of each day.
import icons { Icon }
import ../advice
import ../chart { Axis }
import ../rules/calendar { weekday_from }
import ../rules/outcome { Outcome }
import ../rules/periods { Period, Placed }
import ../rules/scheme { Parent, whole_day }
import ../state
import ../words
import ./parts { TimingIcon, severity, tone }

// `outlines` says where the periods were, and those that have since moved are marked.
// `controls` is drawn over each bar.
pub view Timeline(
  worked: Outcome,
  axis: Axis,
  outlines: [Placed] = [],
  controls: view(Period) = view(_) {},
) {
  due = state.current.due

  <div class="timeline" role="group" aria-label="Timeline">
    <div class="track">
      <Months axis={axis}/>
      <Flags worked={worked} axis={axis}/>
      if worked.born != due {
        <div class="marker due" style.left="{axis.left(weekday_from(due))}%"></div>
      }
      for parent in Parent.all {
        <Lane worked={worked} axis={axis} parent={parent} outlines={outlines} controls={controls}/>
      }
      <Arrows worked={worked} axis={axis}/>
      <div class="marker birth" style.left="{axis.left(worked.terms.birth)}%">
        <span>
          <Icon name={icons.baby}/>
          "{if worked.born == due and state.current.born is none { "Due" } else { "Born" }} {words.date(worked.born)}"
        </span>
      </div>
    </div>
  </div>
}

view Months(axis: Axis) {
  for tick in axis.ticks() {
    <div class="month" aria-hidden="true" style.left="{axis.left(tick.day)}%">
      <span>
        {tick.month}
        if tick.year is some(year) { <b>" ’{(year % 100).zero_pad(2)}"</b> }
      </span>
    </div>
  }
}

// The list of checks says the same in words, so screen readers skip these.
view Flags(worked: Outcome, axis: Axis) {
  // The list is reversed so that what must be fixed is drawn on top.
  for index, finding in worked.findings.reversed() key index {
    <div
      class="flag {severity(finding.issue)}"
      aria-hidden="true"
      data-tip={advice.summary(state.current, finding)}
      style.left="{axis.left(finding.span.start)}%"
      style.width="{axis.width(finding.span)}%"
    ></div>
  }
}

// The bars' labels and the list of periods say the same in words.
view Arrows(worked: Outcome, axis: Axis) {
  for arrow in chart.arrows(worked.placed) {
    <div
      class="arrow"
      class.rising={arrow.to.row < arrow.from.row}
      aria-hidden="true"
      style.left="{axis.left(arrow.wait.start)}%"
      style.width="{axis.width(arrow.wait)}%"
      style.--lane="{min(arrow.from.lane, arrow.to.lane)}"
      style.--row="{min(arrow.from.row, arrow.to.row)}"
      style.--lanes="{(arrow.to.lane - arrow.from.lane).abs()}"
      style.--rows="{(arrow.to.row - arrow.from.row).abs()}"
    ></div>
  }
}

view Lane(worked: Outcome, axis: Axis, parent: Parent, outlines: [Placed], controls: view(Period)) {
  live periods = chart.bars(worked.placed, parent)
  live rows = chart.rows(@periods)

  <div class="lane tone-{parent.name}" style.--rows="{chart.row_count(@rows)}">
    <h3>{words.name(state.current, parent)}</h3>
    for period in @periods {
      <div
        class="bar"
        class.dashed={chart.is_dashed(period)}
        class.starved={period.why_empty() == :starved}
        data-period="{period.id}"
        style.left="{axis.left(period.span.start)}%"
        style.width="{axis.width(period.span)}%"
        style.--row="{@rows.get(period.id) else 0}"
      >
        <BarFace worked={worked} period={period}/>
        if state.current.period(period.id) is some(saved) { controls(saved) }
      </div>
    }
    for was in outlines
        if was.parent == parent and not was.span.is_empty() and not worked.placed.has(was) {
      <div
        class="outline"
        style.left="{axis.left(was.span.start)}%"
        style.width="{axis.width(was.span)}%"
      ></div>
    }
  </div>
}

view BarFace(worked: Outcome, period: Placed) {
  length = F64(period.span.length())

  <div class="face">
    <span class="label" class.part-time={period.share < whole_day}>
      if state.current.period(period.id) is some(saved) { <TimingIcon timing={saved.timing}/> }
      <span>
        if period.share < whole_day { <span class="percent">"{period.share}%"</span> }
        <span class="length">
          if period.share < whole_day { " · " }
          {words.length(period.span.length())}
        </span>
      </span>
    </span>
    for index, stripe in chart.stripes(worked.ledger, period) key index {
      <i
        class="stripe {tone(stripe.source)}"
        style.left="{stripe.from * 100.0 / length}%"
        style.width="{(stripe.to - stripe.from) * 100.0 / length}%"
        style.--share="{period.share}"
      ></i>
    }
  </div>
}

pub view Legend(has_outlines: Bool = false) {
  <ul class="legend" aria-label="Legend">
    <li><Icon name={icons.link}/>"Tied to the birth"</li>
    <li><Icon name={icons.pin}/>"Fixed dates"</li>
    if state.current.periods.any(it => it.timing.link() is not none) {
      <li><Icon name={icons.corner_down_right}/>"After another period"</li>
    }
    if state.current.periods.any(it => it.timing.lasts_while_paid()) {
      <li><Icon name={icons.hourglass}/>"As long as the paid days last"</li>
    }
    <li><i class="swatch tone-unpaid"></i>"Unpaid"</li>
    if has_outlines { <li><i class="swatch planned"></i>"As planned"</li> }
  </ul>
}

// Finds the overlaps, the gaps and the other things that parents should know before they apply.
import ./calendar { Span }
import ./following { have_own_ids }
import ./leave_days { extent, is_on_leave, period_on }
import ./ledger { Ledger, charges_each_day_once }
import ./periods { Placed, is_cut_off }
import ./scheme { Parent, Terms, whole_day }

pub type Issue =
  | asked_twice(Parent)
  | too_early(Parent)
  | too_late(Parent)
  | short_recovery
  | starved(parent: Parent, period_id: Int)
  | out_of_days(Parent)
  | both_home
  | nobody_home
  | partly_covered
  | stops_before_birth

// Every issue but `starved`, which is about a period and not about any of its days.
const all_issues: List<Issue> = [
  :asked_twice(:mother), :asked_twice(:partner), :too_early(:mother), :too_early(:partner),
  :too_late(:mother), :too_late(:partner), :short_recovery, :out_of_days(:mother),
  :out_of_days(:partner), :both_home, :nobody_home, :partly_covered, :stops_before_birth,
]

// These break the scheme's rules. A family may have chosen any of the others on purpose.
pub fn Issue.must_be_fixed(self) -> Bool {
  self is :asked_twice(_) | :too_early(_) | :too_late(_) | :short_recovery | :starved(_, _)
}

pub fn Issue.is_gap_or_overlap(self) -> Bool {
  self is :asked_twice(_) | :both_home | :nobody_home | :partly_covered | :stops_before_birth
}

// An unbroken run of days that have the same issue. For `starved`, it's the day on which the period
// would have started.
pub data Finding { issue: Issue, span: Span }

// What the checks go by. `days` holds all the leave and the mother's recovery, and `unpaid` has the
// days of leave that weren't paid in full.
data Facts { periods: [Placed], terms: Terms, days: Span, unpaid: Set<(Parent, Int)> }

// How much of this day the parent has off.
pub fn share_on(periods: [Placed], parent: Parent, day: Int) -> Int {
  claim every period in periods {
    if period.covers(parent, day) { period.share <= result }
  }

  claim result == 0 or periods.any(period => period.covers(parent, day) and period.share == result)

  period_on(periods, parent, day)?.share else 0
}

// How much of this day the two parents have off between them.
fn cover_on(periods: [Placed], day: Int) -> Int {
  share_on(periods, :mother, day) + share_on(periods, :partner, day)
}

fn Facts.has(self, issue: Issue, day: Int) -> Bool {
  match issue {
    :asked_twice(parent) => @periods.count(period => period.covers(parent, day)) > 1
    :too_early(parent) => day < @terms.window(parent).start and share_on(@periods, parent, day) > 0
    :too_late(parent) => day >= @terms.expiry and share_on(@periods, parent, day) > 0
    :short_recovery => @terms.recovery.has(day) and share_on(@periods, :mother, day) < whole_day
    :starved(_, _) => false
    :out_of_days(parent) => @terms.window(parent).has(day) and @unpaid.has((parent, day))
    :both_home => cover_on(@periods, day) > whole_day
    :nobody_home => @needs_cover(day) and cover_on(@periods, day) == 0
    :partly_covered => @needs_cover(day) and 0 < cover_on(@periods, day) < whole_day
    :stops_before_birth => @terms.opening <= day < @terms.birth
      and share_on(@periods, :mother, day) == 0
      and @periods.any(it => it.parent == :mother and not it.span.is_empty() and it.span.end <= day)
  }
}

// A hole in the mother's recovery has an issue of its own, and the end of all leave isn't a gap.
fn Facts.needs_cover(self, day: Int) -> Bool {
  @terms.recovery.end <= day < min(@days.end, @terms.expiry)
}

pub spec fn is_flagged(findings: [Finding], issue: Issue, day: Int) -> Bool {
  any finding in findings { finding.issue == issue and finding.span.has(day) }
}

// No run of days is cut in two.
pub spec fn are_whole_runs(findings: [Finding]) -> Bool {
  every finding in findings { not is_flagged(findings, finding.issue, finding.span.end) }
}

pub spec fn has_leave_from(periods: [Placed], day: Int) -> Bool {
  any period in periods { not period.span.is_empty() and day < period.span.end }
}

// An overlap or a gap is flagged on each day that has one, and on no other.
pub spec fn flags_overlaps_and_gaps(findings: [Finding], periods: [Placed], terms: Terms) -> Bool {
  every parent: Parent, day: Int {
    cover = share_on(periods, :mother, day) + share_on(periods, :partner, day)
    is_between = terms.recovery.end <= day < terms.expiry and has_leave_from(periods, day)
    is_waiting = terms.opening <= day < terms.birth and mother_has_started(periods, day)
    is_flagged(findings, :asked_twice(parent), day)
        == (periods.count(it => it.covers(parent, day)) > 1)
      and is_flagged(findings, :both_home, day) == (cover > 100)
      and is_flagged(findings, :nobody_home, day) == (is_between and cover == 0)
      and is_flagged(findings, :partly_covered, day) == (is_between and 0 < cover < 100)
      and is_flagged(findings, :stops_before_birth, day)
        == (is_waiting and not is_on_leave(periods, :mother, day))
      and is_flagged(findings, :short_recovery, day)
        == (terms.recovery.has(day) and share_on(periods, :mother, day) < 100)
  }
}

pub spec fn mother_has_started(periods: [Placed], day: Int) -> Bool {
  any period in periods {
    period.parent == :mother and not period.span.is_empty() and period.span.start <= day
  }
}

// Once the mother's leave or the child's life has begun, and while there's leave to come, no day
// on which both parents are expected at work goes unremarked. This names no kind of finding.
pub spec fn flags_every_break(findings: [Finding], periods: [Placed], terms: Terms) -> Bool {
  every day in terms.opening..terms.expiry {
    has_begun = day >= terms.birth or mother_has_started(periods, day)
    is_anyone_away = is_on_leave(periods, :mother, day) or is_on_leave(periods, :partner, day)
    if has_begun and has_leave_from(periods, day) and not is_anyone_away {
      findings.any(finding => finding.span.has(day))
    }
  }
}

pub spec fn first_day_for(parent: Parent, terms: Terms) -> Int {
  if parent == :mother { terms.opening } else { terms.birth }
}

pub spec fn goes_unpaid(ledger: Ledger, parent: Parent, day: Int) -> Bool {
  ledger.charges.any(it => it.leave.parent == parent and it.leave.day == day and it.unpaid > 0)
}

// Leave that's too early, too late or past the end of the allowances is flagged as just that, on
// each day that it is, and on no other. Only the first two hold the papers back.
pub spec fn flags_why_pay_is_lost(
  findings: [Finding],
  periods: [Placed],
  terms: Terms,
  ledger: Ledger,
) -> Bool {
  every parent: Parent, day: Int {
    is_away = is_on_leave(periods, parent, day)
    (is_early, is_late) = (day < first_day_for(parent, terms), day >= terms.expiry)
    is_unpaid = goes_unpaid(ledger, parent, day)
    is_flagged(findings, :too_early(parent), day) == (is_away and is_early)
      and is_flagged(findings, :too_late(parent), day) == (is_away and is_late)
      and is_flagged(findings, :out_of_days(parent), day)
        == (is_unpaid and not is_early and not is_late)
  }
}

// Nobody loses pay for a day without being told.
pub spec fn flags_lost_pay(findings: [Finding], ledger: Ledger) -> Bool {
  every charge in ledger.charges {
    (parent, day) = (charge.leave.parent, charge.leave.day)
    charge.unpaid == 0
      or is_flagged(findings, :out_of_days(parent), day)
      or is_flagged(findings, :too_early(parent), day)
      or is_flagged(findings, :too_late(parent), day)
  }
}

// A paid-days period that gets no days is flagged where it would have started, unless that's after
// its latest last day. No other period is flagged as starved.
pub spec fn flags_starved_periods(findings: [Finding], periods: [Placed]) -> Bool {
  every parent: Parent, id: Int, day: Int {
    is_flagged(findings, :starved(parent, id), day) == any period in periods {
      period.parent == parent
        and period.id == id
        and period.kept_back is not none
        and period.span.end <= period.span.start
        and period.span.start == day
        and not is_cut_off(period, day)
    }
  }
}

// What README.md says has to be fixed. This goes by the periods, and not by any finding or by
// `must_be_fixed`.
pub spec fn breaks_the_scheme(periods: [Placed], terms: Terms, parent: Parent, day: Int) -> Bool {
  periods.count(it => it.covers(parent, day)) > 1
    or (is_on_leave(periods, parent, day)
      and not (first_day_for(parent, terms) <= day < terms.expiry))
    or (parent == :mother and terms.recovery.has(day) and share_on(periods, parent, day) < 100)
}

pub spec fn keeps_to_the_scheme(periods: [Placed], terms: Terms) -> Bool {
  (every parent: Parent, day: Int { not breaks_the_scheme(periods, terms, parent, day) })
    and every period in periods {
      period.kept_back is none
        or period.span.start < period.span.end
        or is_cut_off(period, period.span.start)
    }
}

pub proof fn only_breaches_must_be_fixed(
  findings: [Finding],
  periods: [Placed],
  terms: Terms,
  ledger: Ledger,
) {
  require flags_overlaps_and_gaps(findings, periods, terms)
  require flags_why_pay_is_lost(findings, periods, terms, ledger)
  require flags_starved_periods(findings, periods)
  require every finding in findings { not finding.span.is_empty() }
  claim (findings.count(it => it.issue.must_be_fixed()) == 0) == keeps_to_the_scheme(periods, terms)

  // A finding that must be fixed shows a breach on its first day.
  if findings.first_where(it => it.issue.must_be_fixed()) is some(finding) {
    day = finding.span.start
    match finding.issue {
      :asked_twice(parent) | :too_early(parent) | :too_late(parent) => {
        prove breaks_the_scheme(periods, terms, parent, day)
      }
      :starved(parent, id) => { prove is_flagged(findings, :starved(parent, id), day) }
      else => { prove breaks_the_scheme(periods, terms, :mother, day) }
    }
  } else if periods.first_where(it => it.why_empty() == :starved) is some(period) {
    prove is_flagged(findings, :starved(period.parent, period.id), period.span.start)
  }
}

pub fn check(periods: [Placed], terms: Terms, ledger: Ledger) -> List<Finding> {
  proved require not terms.recovery.is_empty() and terms.recovery.start == terms.birth
  proved require charges_each_day_once(ledger, periods) and have_own_ids(periods)
  claim flags_starved_periods(result, periods)
  claim flags_overlaps_and_gaps(result, periods, terms)
  claim flags_why_pay_is_lost(result, periods, terms, ledger)
  claim flags_lost_pay(result, ledger)
  claim flags_every_break(result, periods, terms)
  claim are_whole_runs(result)
  claim every finding in result { not finding.span.is_empty() }

  unpaid = ledger.charges.filter(it => it.unpaid > 0).map(it => (it.leave.parent, it.leave.day))
  days = extent(periods).joined(terms.recovery)
  facts = Facts { periods, terms, days, unpaid: Set.of(unpaid) }

  // These two tie the facts to the claims' words, which keeps the proof short.
  prove every parent: Parent, day: Int {
    is_on_leave(periods, parent, day) == (days.has(day) and share_on(periods, parent, day) > 0)
  }

  prove every parent: Parent, day: Int {
    goes_unpaid(ledger, parent, day) == (days.has(day) and facts.unpaid.has((parent, day)))
  }

  in_order(facts.findings(), starved_findings(periods))
}

// What must be fixed comes first, and then the rest, each in the order of their days.
fn in_order(runs: [Finding], starved: [Finding]) -> List<Finding> {
  claim every finding in result { runs.has(finding) or starved.has(finding) }
  claim every issue: Issue, day: Int {
    is_flagged(result, issue, day)
      == (is_flagged(runs, issue, day) or is_flagged(starved, issue, day))
  }

  (runs + starved).sorted_by(it => (not it.issue.must_be_fixed(), it.span.start))
}

fn starved_findings(periods: [Placed]) -> List<Finding> {
  proved require have_own_ids(periods)
  claim are_whole_runs(result)
  claim flags_starved_periods(result, periods)
  claim every finding in result {
    finding.issue is :starved(_, _) and not finding.span.is_empty()
  }

  periods.filter(it => it.why_empty() == :starved).map(it => Finding {
    issue: :starved(it.parent, it.id),
    span: Span { start: it.span.start, end: it.span.start + 1 },
  })
}

fn Facts.findings(self) -> List<Finding> {
  claim are_whole_runs(result)
  claim every finding in result {
    not finding.span.is_empty() and finding.issue is not :starved(_, _)
  }

  claim every issue: Issue, day: Int {
    is_flagged(result, issue, day) == (@days.has(day) and @has(issue, day))
  }

  var found = List<Finding>()
  for at, next in all_issues {
    invariant every run in found { @stops_after(run) }
    invariant every issue: Issue, day: Int {
      is_flagged(found, issue, day)
        == (all_issues[..at].has(issue) and @days.has(day) and @has(issue, day))
    }

    found.append(@runs_of(next))
  }

  found
}

spec fn Facts.stops_after(self, run: Finding) -> Bool {
  not (@days.has(run.span.end) and @has(run.issue, run.span.end))
}

fn Facts.runs_of(self, issue: Issue) -> List<Finding> {
  claim every run in result {
    run.issue == issue and not run.span.is_empty() and @stops_after(run)
  }

  claim every day: Int {
    is_flagged(result, issue, day) == (@days.has(day) and @has(issue, day))
  }

  var runs = List<Finding>(), start = @days.start
  for today in @days.start..@days.end {
    invariant @days.start <= start <= today
    invariant every day: Int {
      (is_flagged(runs, issue, day) or start <= day < today)
        == (@days.start <= day < today and @has(issue, day))
    }

    if @has(issue, today) { continue }
    if start < today {
      runs.push(Finding { issue, span: Span { start, end: today } })
    }

    start = today + 1
  }

  if start < @days.end {
    runs.push(Finding { issue, span: Span { start, end: @days.end } })
  }

  runs
}

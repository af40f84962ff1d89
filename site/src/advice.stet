// What the page tells parents about each thing that the checks find.
import ./rules/checks { Finding, Issue }
import ./rules/plan { Plan }
import ./rules/scheme { earliest_start_weeks, recovery_weeks, years_to_use }
import ./words

pub fn headline(plan: Plan, issue: Issue) -> Text {
  match issue {
    :asked_twice(parent) => "Overlap: {words.name(plan, parent)} has two periods at once"
    :too_early(parent) => "{words.name(plan, parent)} starts too early"
    :too_late(parent) => "{words.name(plan, parent)} finishes too late"
    :short_recovery => "{words.name(plan, :mother)} needs full leave after the birth"
    :starved(_, _) => "No days are left for this period"
    :out_of_days(parent) => "{words.name(plan, parent)} runs out of paid days"
    :both_home => "Overlap: you’re both at home"
    :nobody_home => "Gap: nobody is on leave"
    :partly_covered => "Gap: only part of each day is covered"
    :stops_before_birth => "Gap: {words.name(plan, :mother)}’s leave stops before the birth"
  }
}

pub fn explanation(issue: Issue) -> Text {
  match issue {
    :asked_twice(_) =>
      "Each day is charged just once, at the larger share. Move or shorten a period."
    :too_early(:mother) =>
      "Leave can start {earliest_start_weeks} weeks before the due date at the earliest."
    :too_early(:partner) => "A partner’s leave can’t start before the birth."
    :too_late(_) => "Leave has to end before the child turns {years_to_use}."
    :short_recovery => "The first {recovery_weeks} weeks are set aside for the mother to recover."
    :starved(_, _) => "Its first day can’t be paid, or another period has it. Keep days back in an earlier period, or change or remove this one."
    :out_of_days(_) => "What the allowances can’t cover goes in the application as unpaid leave."
    :both_home => "That’s allowed, but each of you is charged, so the days go faster."
    :nobody_home => "That’s allowed, if you have vacation or other care for these days."
    :partly_covered => "Your shares add up to less than a whole day."
    :stops_before_birth =>
      "That’s allowed, if she’ll be at work or on vacation. “Until the birth” leaves no gap."
  }
}

// The headline and the days, on one line.
pub fn summary(plan: Plan, finding: Finding) -> Text {
  if finding.issue is :starved(_, _) {
    return "{headline(plan, finding.issue)}: {when(plan, finding)}"
  }

  "{headline(plan, finding.issue)}, {words.dates(finding.span)}"
}

pub fn when(plan: Plan, finding: Finding) -> Text {
  if finding.issue is :starved(parent, _) {
    return "{words.name(plan, parent)}’s, which would start on {words.dates(finding.span)}"
  }

  "{words.dates(finding.span)} · {words.length(finding.span.length())}"
}

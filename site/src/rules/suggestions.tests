import ./fixtures {
  Sketch, after, due_date, fixed, handover_plan, paid_after, plan_with, pregnancy_leave_and,
  relay_plan, span_with, tied,
}
import ./outcome { work_out }

fn suggested(made: Plan, parent: Parent) -> Timing {
  next_period(made, work_out(made, made.birth()), parent).timing
}

test "a new period follows the one that ends last, where that's allowed" {
  expect suggested(relay_plan(), :partner) == after(4, 25)
  var starved = handover_plan()
  starved.add_period(:mother, paid_after(3), 100)
  expect suggested(starved, :mother) == after(3, 20)

  // Leave until the birth can't be followed, and the partner can't start before the birth.
  expect suggested(pregnancy_leave_and([]), :mother) == tied(0, 75)
  early = plan_with([(:mother, fixed("2027-05-17", "2027-05-21"), 100)])
  expect suggested(early, :partner) == tied(0, 75)
}

test "a recovery at part time isn't filled with a second period" {
  worked = work_out(plan_with([(:mother, tied(0, 30), 50)]), due_date)
  expect gap_filler(worked, worked.findings[0]) is none
}

test "a period that's offered for a gap closes it, and breaks no rule" (sketch: Sketch) {
  made = sketch.plan()
  was = work_out(made, made.birth())
  for finding in was.findings {
    filler = gap_filler(was, finding) else continue
    now = work_out(made.with_period(filler).0, made.birth())
    expect span_with(made, filler) == finding.span
    expect now.findings.filter(it => it.issue == finding.issue)
      == was.findings.filter(it => it.issue == finding.issue and it != finding)
    expect now.problem_count() <= was.problem_count()
  }
}

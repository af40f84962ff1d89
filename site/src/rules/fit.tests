import ./calendar { Span }
import ./checks { Issue }
import ./fixtures {
  Sketch, after, date, daycare_plan, due_date, ending_by, fixed, handover_plan, paid_after,
  paid_from_birth, partners_break_plan, plan_with, planned, pregnancy_leave_and, relay_plan, rows,
  span_with, tied,
}
import ./legs { Leg, Menu }
import ./periods { Length, Timing }
import ./plan { unsaved_id }

fn fitted(plan: Plan) -> Timing? { fitted_period(plan, plan.periods[0])?.timing }

test "part-time leave is fitted to the last day that's paid in full" {
  // 155 days last for 221.4 days at 70%.
  expect fitted(plan_with([(:mother, tied(0, each(1, 400)), 70)])) == tied(0, 221)
}

test "fitting leaves the shared days that the other parent needs later" {
  plan =
    plan_with([(:mother, fixed("2027-06-07", "2027-06-07"), 100), (:partner, tied(200, 100), 100)])
  expect fitted(plan) == fixed("2027-06-07", "2027-12-03")
}

test "fitting stops at the parent's next period, and gives up if nothing is left" {
  expect fitted(plan_with([(:mother, tied(0, 5), 100), (:mother, tied(42, 5), 100)])) == tied(0, 42)
  expect fitted(plan_with([(:mother, tied(155, 5), 100), (:mother, tied(0, 155), 100)])) is none
}

test "fitting pushes the followers along, but leaves them their pay and clear of other periods" {
  var made = relay_plan()
  expect fitted_period(made, made.periods[1])?.timing == tied(0, 135)
  made.add_period(:partner, fixed("2028-04-19", "2028-10-31"), 1)
  expect fitted_period(made, made.periods[1])?.timing == tied(0, 105)
}

test "fitting can shorten a paid-days period, but leaves it a day" {
  expect fitted(plan_with([(:mother, tied(0, 5), 100), (:mother, paid_after(1), 100)]))
    == tied(0, 154)
  expect fitted(plan_with([(:mother, tied(100, 5), 100), (:mother, paid_from_birth(), 100)]))
    == tied(100, 55)
}

test "fitting goes up to the period's latest last day, if the paid days last that long" {
  (last, length) = each(("2028-07-16", some(78)), ("2028-12-31", some(90)), ("2028-03-28", none))
  made = daycare_plan(last: last)
  expect fitted_period(made, made.periods[2])
    == length.map(days => Period(3, :partner, after(2, days), 100, ends_by: date(last)))
}

test "fitting doesn't push a follower past its latest last day" {
  made = daycare_plan(last: "2028-04-05")
  expect fitted_period(made, made.periods[1])?.timing == tied(0, 145)
}

// How the plan works out once its second period has been fitted.
fn after_fitting(made: Plan) -> Outcome {
  planned(made.with_period(fitted_period(made, made.periods[1]) else panic("Fit is off")).0)
}

test "fitting goes on past the lengths at which a follower would meet a fixed period" {
  made = partners_break_plan()
  worked = after_fitting(made)
  expect rows(worked)[..2] == [
    "15 Sep 2027 – 4 Apr 2028, 75 reserved days, 70 shared days",
    "5 Apr – 18 Jul 2028, 65 reserved days, 10 shared days",
  ]
  expect worked.ledger.left.shared == 0 and worked.problem_count() == 0
  for typed in [25, 145] {
    expect fitted_period(made, Period(2, :mother, tied(0, typed), 100))?.timing == tied(0, 145)
  }

  expect rows(after_fitting(partners_break_plan(first: "2028-01-31", last: "2028-02-04")))[0]
    == "15 Sep 2027 – 11 Apr 2028, 75 reserved days, 75 shared days"
}

test "fitting the mother's only period leaves its follower's pay" {
  var made =
    plan_with([(:mother, fixed("2027-08-25", "2028-01-25"), 100), (:partner, after(1, 100), 100)])
  made.set_dates(date("2027-09-15"), none)
  expect fitted(made) == fixed("2027-08-25", "2028-03-14")
}

fn with_first_weeks(take made: Plan) -> Plan {
  made.add_period(:partner, tied(0, 10), 100)
  made
}

test "fitting leaves a follower a day, and clear of a fixed period" {
  var made = pregnancy_leave_and([(:mother, tied(0, 100), 100), (:partner, after(2, 40), 100)])
  made = with_first_weeks(made)
  expect rows(after_fitting(ending_by(made, 3, "2028-03-31")))[..2] == [
    "15 Sep 2027 – 30 Mar 2028, 75 reserved days, 67 shared days",
    "31 Mar 2028, 1 reserved day",
  ]
  made.add_period(:partner, fixed("2028-04-17", "2028-05-12"), 100)
  expect rows(after_fitting(made))[..2] == [
    "15 Sep 2027 – 18 Feb 2028, 75 reserved days, 38 shared days",
    "21 Feb – 14 Apr 2028, 40 reserved days",
  ]
}

// The mother has 28 weeks, the partner follows for 15, and then she has a last period.
fn with_last_period(timing: Timing, last: Str) -> Plan {
  made = pregnancy_leave_and([
    (:mother, tied(0, 140), 100),
    (:partner, after(2, 75), 100),
    (:mother, timing, 100),
  ])
  ending_by(ending_by(made, 3, "2028-07-31"), 4, last)
}

test "fitting leaves a day for a paid-days period at the end of a chain" {
  worked = after_fitting(with_first_weeks(with_last_period(paid_after(3), "2028-07-31")))
  expect worked.span_of(2).length() == 144 and rows(worked)[2] == "18 Jul 2028, 1 shared day"
}

test "a period that has no days in the saved plan doesn't hold fitting back" {
  worked = after_fitting(with_last_period(after(3, 10), "2028-06-30"))
  expect worked.span_of(2).length() == 155
  expect rows(worked)[1..] == ["19 Apr – 31 Jul 2028, 74 reserved days", "No days"]
}

test "if every length leaves unpaid days, fitting leaves the fewest, and makes no overlap" {
  made = partners_break_plan(follower: 130)
  worked = after_fitting(made)
  expect [planned(made), worked].map(it => it.ledger.cost_of_parent(:partner).unpaid)
    == [4000, 3300]
  expect worked.span_of(2).last_date() == date("2028-03-03") and worked.problem_count() == 0
}

test "fitting gives up if even a day would cost the other parent pay" {
  made =
    pregnancy_leave_and([(:mother, tied(0, 100), 100), (:partner, after(2, 130, wait: 20), 100)])
  expect fitted_period(made, Period(unsaved_id, :mother, after(2, 20), 100)) is none
}

test "fitting keeps a day that costs no more pay than it does in the saved plan" {
  expect fitted(plan_with([
    (:partner, tied(1, 1), 1), (:partner, tied(2, 158), 98),
    (:partner, tied(0, 1), 16),
  ])) == tied(1, 1)
}

test "fitting may move an overlap that the plan has, but not trade it for another" {
  // The partner's two followers overlap by a week wherever they go.
  var made = pregnancy_leave_and([
    (:mother, tied(0, 100), 100), (:partner, after(2, 10), 100),
    (:partner, after(2, 5), 100),
  ])
  expect after_fitting(made).span_of(2).length() == 155

  // This follower overlaps one fixed week. At the longest lengths it would overlap the other.
  made = pregnancy_leave_and([
    (:mother, tied(0, 100), 100),
    (:partner, after(2, 20), 100),
    (:partner, fixed("2028-02-07", "2028-02-11"), 100),
    (:partner, fixed("2028-04-24", "2028-04-28"), 100),
    (:partner, fixed("2027-09-14", "2027-09-14"), 100),
  ])
  expect after_fitting(made).span_of(3).last_date() == date("2028-04-21")
}

test "fitting stops where a period starts once the paid-days period before it has made way" {
  made = pregnancy_leave_and([
    (:mother, tied(0, 30), 100),
    (:partner, paid_from_birth(kept_back: 10), 100),
    (:mother, after(3, 1), 100),
  ])
  for typed in [1, 30, 785] {
    expect fitted_period(made, Period(2, :mother, tied(0, typed), 100))?.timing == tied(0, 110)
  }
}

test "fitting stops at 785 weekdays, and at the end of 2099" {
  var made = plan_with([(:mother, fixed("2027-03-15", "2027-03-15"), 1)])
  expect span_with(made, fitted_period(made, made.periods[0]) else panic("Fit is off")).length()
    == 785
  made = plan_with([(:mother, fixed("2099-10-01", "2099-10-01"), 100)])
  made.set_dates(date("2099-10-01"), none)
  expect fitted(made) == fixed("2099-10-01", "2099-12-31")
}

// Whether the period is paid in full, overlaps none of its parent's, and takes nobody else's pay.
fn does_no_harm(others: Plan, period: Period) -> Bool {
  (changed, id) = others.with_period(period)
  (was, now) = (work_out(others, others.birth()), work_out(changed, others.birth()))
  span = now.span_of(id)
  now.ledger.cost_of_period(id).unpaid == 0 and was.placed.all(other => {
    (other.parent != period.parent or other.span.within(span).is_empty())
      and now.ledger.cost_of_period(other.id).unpaid == was.ledger.cost_of_period(other.id).unpaid
  })
}

test "a new period that's fitted does no harm, and one more day would" (sketch: Sketch) {
  var others = sketch.plan()
  period = others.periods.first_where(it => it.timing is not :until_birth(_)) else return
  others.remove_period(period.id)
  match fitted_period(others, period) {
    none => expect not does_no_harm(others, period.stretched(-max_days))
    some(longest) => {
      expect does_no_harm(others, longest)
      expect span_with(others, longest).length() == max_days
        or not does_no_harm(others, longest.stretched(1))
    }
  }
}

// These followers often meet fixed periods and latest last days.
const menu = Menu {
  beginnings: [
    :following(0), :following(0), :following(10), :after_birth(0),
    :on(date("2027-10-25")), :on(date("2028-01-03")), :on(date("2028-02-28")),
  ],
  endings: [:length(10), :length(40), :length(75), :length(130), :while_paid(0)],
  shares: [100, 100, 70],
  latest_last_days: [none, none, date("2027-12-20"), date("2028-04-17")],
}

type Legs = List<Leg> where 1 <= it.size <= 4
type FirstWeeks = Int where 4 <= it <= 34

fn unpaid_of(worked: Outcome) -> List<Int> {
  Parent.all.map(parent => worked.ledger.cost_of_parent(parent).unpaid)
}

fn days_flagged(worked: Outcome, issue: Issue) -> Int {
  worked.findings.sum(it => if it.issue == issue { it.span.length() } else { 0 })
}

fn meet(one: Span, other: Span) -> Bool { one.start < other.end and other.start < one.end }

fn is_no_worse(finding: Finding, now: Outcome, was: Outcome) -> Bool {
  if days_flagged(now, finding.issue) > days_flagged(was, finding.issue) { return false }
  :asked_twice(parent) = finding.issue else return true
  own = now.placed.filter(it => it.parent == parent and not it.span.is_empty())
  clashing = own.filter(it => meet(it.span, finding.span))
  was.findings.any(known => {
    known.issue == finding.issue
      and known.span.length() >= finding.span.length()
      and (meet(known.span, finding.span)
        or clashing.all(it => not was.span_of(it.id).within(known.span).is_empty()))
  })
}

// Sets the length as two drags of the bar's end would: all the way in to one day, and then out.
fn dragged_to(period: Period, length: Int) -> Period {
  period.stretched(-max_days).stretched(length - 1)
}

// README.md's rule, tried on every length that one parent's allowances could pay for together.
fn length_by_the_rule(made: Plan, period: Period) -> Int? {
  was = planned(made)
  var faultless: Int? = none, fallback: Int? = none, least_unpaid = Int.max_value()
  granted = was.terms.granted
  for length in 1..=min((granted.total() - granted.partner) / period.share, 785) {
    (changed, id) = made.with_period(dragged_to(period, length))
    now = planned(changed)
    span = now.span_of(id)
    others = now.placed.filter(it => it.id != id and it.parent == period.parent)
    if span.length() < length or others.any(it => not it.span.within(span).is_empty()) { continue }
    if now.ledger.cost_of_period(id).unpaid > 0 { continue }
    if was.placed.any(it => not it.span.is_empty() and now.span_of(it.id).is_empty()) { continue }

    (unpaid, to_fix) = (unpaid_of(now), now.findings.filter(it => it.issue.must_be_fixed()))
    if unpaid == [0, 0] and to_fix.is_empty() { faultless = length }
    costs_pay = unpaid[0] > unpaid_of(was)[0] or unpaid[1] > unpaid_of(was)[1]
    if costs_pay or not to_fix.all(it => is_no_worse(it, now, was)) { continue }
    if unpaid.sum() <= least_unpaid { (fallback, least_unpaid) = (length, unpaid.sum()) }
  }

  if faultless is none { fallback } else { faultless }
}

// The form is for a new period, or for a saved one whose length and share may have been changed.
test "fitting gives the length that its rule does, whatever length was in the form" (
  weeks: FirstWeeks,
  legs: Legs,
  chosen: u8?,
  added: Leg?,
  new_share: u8?,
  typed: Length,
) {
  set_time_limit(120s)
  var made = plan_with([(:mother, tied(0, weeks * 5), 100)])
  for at, leg in legs { made.put_period(menu.period(leg, at + 2)) }
  var opened = made.periods[Int(chosen else 0) % made.periods.size]
  if chosen is not none and added is some(leg) { opened = menu.period(leg, made.periods.size + 1) }
  if not opened.timing.can_stretch() { opened = made.periods[0] }

  share = new_share.map(number => menu.share(number)) else opened.share
  entered = Period(opened.id, opened.parent, opened.timing, share, ends_by: opened.ends_by)
  expect fitted_period(made, dragged_to(entered, typed))
    == length_by_the_rule(made, entered).map(length => dragged_to(entered, length))
}

test "fitting gives the length that its rule does at any share and rate, and for any birth" (
  sketch: Sketch,
) {
  set_time_limit(120s)
  made = sketch.plan()
  period = made.periods.first_where(it => it.timing.can_stretch()) else return
  expect fitted_period(made, period).map(it => span_with(made, it).length())
    == length_by_the_rule(made, period)
}

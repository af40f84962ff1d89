import json
import ./fixtures {
  after, date, dates, fixed, handover_plan, paid_after, paid_from, paid_from_birth, plan_with,
  relay_plan, tied,
}
import ./periods { Timing }
import ./plan { Plan, read_plan }

fn period_in(made: Plan, id: Int) -> Period { made.period(id) else panic("it's in the plan") }

test "a follower starts its wait after the period that it follows, and moves with that one's end" {
  var made = relay_plan()
  expect [3, 4].map(id => made.span_of(id))
    == [dates("2028-02-02", "2028-04-11"), dates("2028-04-26", "2028-05-23")]
  expect made.place(date("2027-09-08"))[3].span == dates("2028-04-19", "2028-05-16")
  made.put_period(period_in(made, 2).stretched(5))
  expect [3, 4].map(id => made.span_of(id))
    == [dates("2028-02-09", "2028-04-18"), dates("2028-05-03", "2028-05-30")]
}

test "a period can follow one that was added after it" {
  var made = plan_with(List.filled(3, (:mother, tied(0, 5), 100)))
  for id in [1, 2] {
    made.put_period(Period(id, :partner, after(id + 1, 5, wait: 1), 100))
  }

  expect made.span_of(1) == dates("2027-06-23", "2027-06-29")
}

test "moving a follower changes its wait, within the limits" {
  last = period_in(relay_plan(), 4)
  expect [3, -11, 900].map(days => last.moved(days).timing)
    == [after(3, 20, wait: 13), after(3, 20), after(3, 20, wait: 785)]
}

test "no period can follow leave until the birth, itself or a missing period" {
  made = relay_plan()
  for leader in [0, 1, 2, 3, 4, 5] {
    expect not made.can_take(Period(2, :mother, after(leader, 5), 100))
    expect made.can_take(Period(4, :mother, after(leader, 5), 100)) == (leader is 2 | 3)
    expect made.can_take(Period(0, :mother, after(leader, 5), 100)) == (leader is 2..=4)
  }

  expect [2, 3, 4].map(id => made.can_take(Period(id, :mother, :until_birth(5), 100)))
    == [false, false, true]
}

test "a saved plan is refused whole if a period follows one that it may not, or waits too long" {
  text = json.encode(relay_plan())
  expect read_plan(text) == relay_plan()
  for leader in [1, 3, 4, 5] {
    expect read_plan(text.replace(`"leader":2`, "\"leader\":{leader}")) is none
  }

  expect read_plan(text.replace(`"wait":10`, `"wait":786`)) is none
}

test "periods that are numbered afresh follow the same periods" {
  text = json.encode(relay_plan())
    .replace(`"id":3`, `"id":9000000000`)
    .replace(`"leader":3`, `"leader":9000000000`)
    .replace(`"next_id":5`, `"next_id":9000000001`)
  expect text.contains(`"leader":9000000000`) and read_plan(text) == relay_plan()
}

// Period 2 is removed, and this is what its two followers become. A follower of theirs is
// untouched.
fn heirs_of(removed: Timing) -> List<Timing> {
  var made = plan_with([
    (:mother, tied(0, 30), 100),
    (:partner, removed, 100),
    (:mother, after(2, 10, wait: 4), 50),
    (:partner, after(2, 1), 100),
    (:partner, after(4, 7, wait: 2), 100),
  ])
  made.remove_period(2)
  expect made.period(5)?.timing == after(4, 7, wait: 2)
  [3, 4].map(id => period_in(made, id).timing)
}

test heirs_of {
  tied(40, 5)                           => [tied(40, 10), tied(40, 1)]
  after(1, 5, wait: 3)                  => [after(1, 10, wait: 3), after(1, 1, wait: 3)]

  paid_from("2027-09-06", kept_back: 9) => [fixed("2027-09-06", "2027-09-17"), fixed("2027-09-06", "2027-09-06")]

  // This starts on a Saturday.
  fixed("2027-09-04", "2027-12-31")     => [fixed("2027-09-04", "2027-09-17"), fixed("2027-09-04", "2027-09-06")]
  fixed("2099-12-28", "2099-12-28")     => [fixed("2099-12-28", "2099-12-31"), fixed("2099-12-28", "2099-12-28")]
}

test "a follower that lasts as long as the paid days still does when it takes over a start" {
  var made = handover_plan(kept_back: 20)
  made.add_period(:mother, paid_after(3, kept_back: 7, wait: 4), 100)
  expect read_plan(json.encode(made).replace(`"next_id":5`, `"next_id":9000000000`)) == made
  made.remove_period(3)
  expect made.period(4)?.timing == paid_after(2, kept_back: 7)
  made.remove_period(2)
  expect made.period(4)?.timing == paid_from_birth(kept_back: 7)
}

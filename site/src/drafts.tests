import json
import ./rules/fixtures {
  after, date, daycare_plan, due_date, fixed, handover_plan, paid_after, paid_from, paid_from_birth,
  relay_plan, saved_with_dates, span_with, tied,
}

fn draft_of(timing: Timing) -> Draft { Draft.of(Period(1, :mother, timing, 60), Plan(due_date)) }

fn mistake_in(draft: Draft) -> Text {
  _ = draft.period() catch mistake { return mistake.message }
  ""
}

test "a period that's opened and saved is unchanged" (offset: Offset, length: Length) {
  for timing in [tied(offset, length), :until_birth(offset), fixed("2027-07-03", "2027-08-01")] {
    expect draft_of(timing).period() == Period(1, :mother, timing, 60)
  }
}

test "a period keeps its days when it's pinned, and when it's tied again" {
  var draft = draft_of(tied(7, 5))
  draft.length = Count { weeks: "2", days: "" }
  draft.switch_to(:fixed, Plan(due_date))
  expect draft.period().timing == fixed("2027-06-16", "2027-06-29")
  draft.switch_to(:after_birth, Plan(due_date))
  expect draft.period() == Period(1, :mother, tied(7, 10), 60)
}

test "wrong numbers are explained" {
  draft = draft_of(tied(0, 5))
  for share in ["", "0", "101", "12.5"] {
    expect mistake_in(Draft { ..draft, share }) == "Give a whole percentage from 1 to 100."
  }

  for weeks in ["-1", "1.5", "many", "9223372036854775807"] {
    expect mistake_in(Draft { ..draft, length: Count { weeks, days: "9" } })
      == "Give weeks and days as whole numbers, from 0 up."
  }

  expect mistake_in(Draft { ..draft, length: Count.of(0) })
    == "A period needs at least one weekday."
  expect mistake_in(Draft { ..draft, length: Count.of(786) })
    == "A period can last three years at most."
  expect mistake_in(Draft { ..draft, offset: Count.of(786) })
    == "Start within three years of the birth."
}

test "wrong dates are explained" {
  draft = draft_of(fixed("2027-07-03", "2027-08-01"))
  expect mistake_in(Draft { ..draft, last: none }) == "Give the first day and the last."
  expect mistake_in(Draft { ..draft, last: date("2027-07-02") })
    == "The last day can’t be before the first."
  expect mistake_in(Draft { ..draft, last: date("2027-07-04") })
    == "A period needs at least one weekday."
  expect mistake_in(Draft { ..draft, first: date("0027-07-03") })
    == "Give a year from 2000 to 2099."
}

expect mistake_in(Draft { ..draft_of(:until_birth(5)), parent: :partner })
  == "Only the mother has leave before the birth."

test "the form and a saved plan take the same dates" {
  typed_over = Period(1, :mother, tied(0, 5), 60)
  for first in date("2027-06-03").through(date("2027-06-08")) {
    for days in [-3, -2, -1, 0, 1, 2, 1097, 1098, 1099, 1100, 1101] {
      last = calendar.add_days(first, days)
      typed = Draft { ..draft_of(tied(0, 5)), kind: :fixed, first, last }
      saved = json.try_decode<Plan>(saved_with_dates("{first}", "{last}"))
      expect (typed.read(Plan(due_date), typed_over) is :valid(_)) == (saved is not none)
    }
  }
}

test "leave until the birth that's handed to the partner can still be given fixed dates" {
  var draft = Draft { ..draft_of(:until_birth(5)), parent: :partner }
  draft.switch_to(:fixed, Plan(due_date))
  expect draft.period() == Period(1, :partner, fixed("2027-05-31", "2027-06-04"), 60)
}

test "a follower reads back as it was opened, and keeps its days when it's pinned" (
  wait: Offset,
  length: Length,
) {
  period = Period(4, :mother, after(3, length, wait: wait), 60)
  var draft = Draft.of(period, relay_plan())
  expect draft.period() == period
  expect mistake_in(Draft { ..draft, wait: Count.of(786) }) == "Wait three years at most."
  draft.switch_to(:fixed, relay_plan())
  expect span_with(relay_plan(), draft.period()) == span_with(relay_plan(), period)
}

test "a period that's made to follow starts with no wait, after the one that ends nearest" {
  var draft = Draft.of(Period(0, :partner, fixed("2028-04-17", "2028-04-21"), 100), relay_plan())
  draft.switch_to(:after_period, relay_plan())
  expect draft.period().timing == after(3, 5)
}

test "a paid-days period that's opened and saved is unchanged" (
  offset: Offset,
  kept_back: KeptBack,
) {
  for timing in [
    paid_from_birth(kept_back: kept_back, offset: offset),
    paid_from("2027-10-02", kept_back: kept_back),
    paid_after(2, kept_back: kept_back, wait: offset),
  ] {
    period = Period(3, :partner, timing, 60)
    expect Draft.of(period, handover_plan()).period() == period
  }
}

test "the days to keep back are a whole number from 0 to 999" {
  draft = draft_of(paid_from("2027-10-02"))
  for kept_back in ["-1", "1000", "0.5", "some"] {
    expect mistake_in(Draft { ..draft, kept_back })
      == "Keep back a whole number of days, from 0 to 999."
  }

  expect Draft { ..draft, kept_back: " ", last: none }.timing() == paid_from("2027-10-02")
  expect mistake_in(Draft { ..draft, first: none }) == "Give the first day."
}

test "a paid-days period keeps its ending when it's pinned, and its days when it's given a last day" {
  made = handover_plan(kept_back: 20, partners_share: 60)
  var draft = Draft.of(made.periods[2], made)
  draft.switch_to(:fixed, made)
  expect draft.timing() == paid_from("2028-03-22")
  draft.switch_ending(false, made)
  expect draft.timing() == fixed("2028-03-22", "2028-10-27")
}

test "a period with a latest last day is unchanged when it's opened and saved" (length: Length) {
  for timing in [
    tied(140, length),
    after(2, length),
    fixed("2028-03-29", "2028-07-25"),
    paid_after(2),
  ] {
    for last in ["2000-01-01", "2028-07-16", "2099-12-31"] {
      period = Period(3, :partner, timing, 60, ends_by: date(last))
      expect Draft.of(period, daycare_plan()).read(daycare_plan(), daycare_plan().periods[2])
        == :valid(period)
    }
  }
}

test "the latest last day and the typed length outlast a change of kind, even if the day is wrong" {
  made = daycare_plan(last: "2028-07-16")
  var draft = Draft.of(made.periods[2], made)
  draft.switch_to(:fixed, made)
  expect draft.period()
    == Period(3, :partner, fixed("2028-03-29", "2028-07-25"), 100, ends_by: date("2028-07-16"))
  draft.ends_by = :date(date(each("1999-12-31", "2100-01-01")))
  draft.switch_to(:after_birth, made)
  expect draft.timing() == tied(140, 85)
  expect mistake_in(draft) == "Give a year from 2000 to 2099."
}

test "leave until the birth is saved without the latest last day, which the form still remembers" {
  var draft = Draft { ..draft_of(tied(0, 5)), ends_by: :date(date("2028-07-31")) }
  draft.switch_to(:until_birth, Plan(due_date))
  expect draft.period().ends_by is none
  draft.switch_to(:after_birth, Plan(due_date))
  expect draft.period().ends_by == date("2028-07-31")
}

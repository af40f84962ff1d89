// Compares the rules with a slow model, which walks through real dates and pays a hundredth of a
// day at a time. The model shares no code with the rules, and writes the scheme's numbers out
// again.
import ./calendar
import ./checks { Issue }
import ./fixtures { due_date, tied }
import ./legs { Leg, Menu }
import ./periods { Period, Timing }
import ./scheme { Parent, Rate, Share }

type Kind = until_birth | after_birth | fixed
type Start = Int where 0 <= it <= 200
type Days = Int where 1 <= it <= 200
type Shift = Int where -126 <= it <= 21
type DayOfYear = Int where 0 <= it <= 365

// A request's start is counted from near one of the scheme's edges. That's so many weekdays after
// the birth for a tied period, and so many days after the due date for a fixed one.
table Edge       | after_birth: Int | after_due: Int {
  opening        | 0                | -140
  birth          | 0                | -40
  second_year    | 200              | 300
  last_months    | 585              | 900
  third_birthday | 780              | 1090
}

data Request { parent: Parent, kind: Kind, edge: Edge, start: Start, days: Days, share: Share }
type Requests = List<Request> where it.size <= 6

fn plus(date: Date, days: Int) -> Date { date.plus_days(days) else panic("it's in range") }

fn weekdays(first: Date, last: Date) -> List<Date> {
  first.through(last).filter(it => it.weekday() <= 5)
}

fn Request.offset(self) -> Int { min(@edge.after_birth + @start, 785) }
fn Request.first(self, due: Date) -> Date { plus(due, @edge.after_due + @start) }

fn Request.timing(self, due: Date) -> Timing {
  match @kind {
    :until_birth => :until_birth(@start)
    :after_birth => tied(@offset(), @days)
    :fixed => :from(:fixed(@first(due)), :last_day(plus(@first(due), @days)))
  }
}

fn Request.dates(self, due: Date, born: Date) -> List<Date> {
  match @kind {
    :until_birth => {
      lead = weekdays(plus(due, -300), plus(due, -1)).reversed()
      (lead[..@start] + weekdays(due, born)).filter(date => date < born)
    }
    :after_birth => weekdays(born, plus(born, 1400))[@offset()..@offset() + @days]
    :fixed => weekdays(@first(due), plus(@first(due), @days))
  }
}

// No plan can hold the others, since neither the form nor a saved plan lets them in.
fn Request.is_possible(self, due: Date) -> Bool {
  match @kind {
    :until_birth => @parent == :mother
    :after_birth => true
    :fixed => not @dates(due, due).is_empty()
  }
}

// A period's weekdays, and the one on which it starts or would have.
data Spell { parent: Parent, share: Share, first: Date, dates: List<Date> }

fn Request.spell(self, due: Date, born: Date) -> Spell {
  dates = @dates(due, born)
  Spell { parent: @parent, share: @share, first: dates.first() else born, dates }
}

// A charge's amounts are those from before the birth, the mother, the partner, the pool and
// nowhere.
data Books { charges: List<(Date, Parent, List<Int>)> = [], flags: Set<(Date, Issue)> = Set() }

fn granted(rate: Rate, due: Date, born: Date) -> List<Int> {
  var days: List<Int> = if rate == :full {
    [1500, 7500, 7500, 8000]
  } else {
    [1500, 9500, 9500, 10_100]
  }

  if plus(born, 49) < due { days[3] += 100 * weekdays(born, plus(due, -1)).size }
  days
}

fn model(spells: [Spell], rate: Rate, due: Date, born: Date) -> Books {
  var left = granted(rate, due, born), asked = Map<(Date, Parent), List<Int>>()
  for spell in spells {
    for date in spell.dates {
      asked.get_or_insert((date, spell.parent), []).push(spell.share)
    }
  }

  last_day = asked.keys().map(it => it.0).max() else born
  var books = Books {}
  for date in weekdays(plus(due, -300), max(last_day, plus(born, 42))) {
    var together = 0
    for parent in Parent.all {
      shares = asked.get((date, parent)) else []
      share = shares.max() else 0
      sources = sources_for(parent, date, due, born)
      var amounts = List.filled(5, 0)
      for _ in 0..share {
        source = sources.first_where(it => left[it] > 0) else 4
        amounts[source] += 1
        if source < 4 { left[source] -= 1 }
      }

      if shares.size > 1 { books.flags.add((date, :asked_twice(parent))) }
      if amounts[4] > 0 {
        issue: Issue = if has_turned_three(born, date) {
          :too_late(parent)
        } else if sources.is_empty() {
          :too_early(parent)
        } else {
          :out_of_days(parent)
        }

        books.flags.add((date, issue))
      }

      if parent == :mother and share < 100 and born <= date < plus(born, 42) {
        books.flags.add((date, :short_recovery))
      }

      if parent == :mother and share == 0 and plus(due, -84) <= date < born {
        has_started = books.charges.any(it => it.1 == :mother)
        if has_started { books.flags.add((date, :stops_before_birth)) }
      }

      if share > 0 { books.charges.push((date, parent, amounts)) }
      together += share
    }

    if together > 100 { books.flags.add((date, :both_home)) }
    if together < 100 and plus(born, 42) <= date <= last_day and not has_turned_three(born, date) {
      books.flags.add((date, if together == 0 { :nobody_home } else { :partly_covered }))
    }
  }

  books
}

fn has_turned_three(born: Date, date: Date) -> Bool {
  day = if born.month == 2 and born.day == 29 { 28 } else { Int(born.day) }
  (Int(date.year), Int(date.month), Int(date.day)) >= (Int(born.year) + 3, Int(born.month), day)
}

fn sources_for(parent: Parent, date: Date, due: Date, born: Date) -> List<Int> {
  if has_turned_three(born, date) { return [] }
  if date >= born {
    return if parent == :mother { [1, 3] } else { [2, 3] }
  }

  if parent == :partner or date < plus(due, -84) { return [] }
  if date < plus(due, -21) { [3] } else { [0, 3] }
}

fn books_of(outcome: Outcome) -> Books {
  var books = Books {}
  for charge in outcome.ledger.charges {
    paid = charge.paid
    amounts: List<Int> = [paid.before_birth, paid.mother, paid.partner, paid.shared, charge.unpaid]
    books.charges.push((calendar.date_of(charge.leave.day), charge.leave.parent, amounts))
  }

  for finding in outcome.findings {
    for day in finding.span.start..finding.span.end {
      books.flags.add((calendar.date_of(day), finding.issue))
    }
  }

  books
}

fn expect_agreement(requests: [Request], rate: Rate, due: Date, born: Date) {
  var plan = Plan(due)
  plan.rate = rate
  for request in requests {
    plan.add_period(request.parent, request.timing(due), request.share)
  }

  expected = model(requests.map(it => it.spell(due, born)), rate, due, born)
  expect_books(work_out(plan, born), expected)
}

fn expect_books(worked: Outcome, expected: Books) {
  actual = books_of(worked)
  expect actual.charges == expected.charges
  expect actual.flags == expected.flags

  // Each unbroken run of days with an issue is one finding, so "3 to fix" counts none twice.
  var runs = 0
  for (date, issue) in expected.flags {
    previous = plus(date, if date.weekday() == 1 { -3 } else { -1 })
    if not expected.flags.has((previous, issue)) { runs += 1 }
  }

  expect worked.findings.size == runs
}

test "the charges and the flags agree with the model" (
  drawn: Requests,
  rate: Rate,
  day_of_year: DayOfYear,
  shift: Shift,
) {
  set_time_limit(120s)
  due = plus(due_date, day_of_year)
  expect_agreement(drawn.filter(it => it.is_possible(due)), rate, due, plus(due, shift))
}

// These births are from February 24 to March 4, 2028, so one is on a leap day.
test "leave that crosses the third birthday agrees with the model, whichever day that is" {
  born = plus(due_date, each(262..272))
  request = Request {
    parent: each(Parent.mother, Parent.partner),
    kind: each(Kind.after_birth, Kind.fixed),
    edge: :third_birthday,
    start: 0,
    days: 10,
    share: 60,
  }

  expect_agreement([request], :full, born, born)
  dates = request.dates(born, born)
  expect 0 < dates.count(date => has_turned_three(born, date)) < dates.size
}

// This is 75 weekdays after the due date.
const handover = fixtures.date("2027-09-20")

// These periods often start together, and run out on the same day. The first two of the latest last
// days are on either side of `handover`, and the third is a Saturday.
const menu = Menu {
  beginnings: [
    :after_birth(0),
    :after_birth(75),
    :on(handover),
    :following(0),
    :following(0),
    :following(3),
  ],
  endings: [:length(2), :length(75), :while_paid(0), :while_paid(1), :while_paid(79)],
  shares: [100, 70, 30],
  latest_last_days: [
    none,
    none,
    fixtures.date("2027-09-19"),
    handover,
    fixtures.date("2028-01-08"),
    fixtures.date("2028-04-22"),
  ],
}

type Legs = List<Leg> where 1 <= it.size <= 6

fn is_too_late(period: Period, date: Date) -> Bool {
  period.ends_by is some(latest) and date > latest
}

// The weekday that's `count` after the first one from `date`.
fn later(date: Date, count: Int) -> Date { weekdays(date, plus(date, count * 2 + 7))[count] }

fn Spell.next_day(self) -> Date { later(@first, @dates.size) }

// Whether the parent's own days, and what the pool has above `kept_back`, cover the whole share.
fn Spell.can_be_paid(
  self,
  date: Date,
  kept_back: Int,
  books: Books,
  rate: Rate,
  born: Date,
) -> Bool {
  earlier = books.charges.filter(it => (it.0, Int(it.1)) < (date, Int(@parent)))
  @share <= sources_for(@parent, date, due_date, born).sum(source => {
    left = granted(rate, due_date, born)[source] - earlier.sum(it => it.2[source])
    if source == 3 { max(left - kept_back * 100, 0) } else { left }
  })
}

test "followers and paid-days periods agree with the model" (legs: Legs, rate: Rate, shift: Shift) {
  set_time_limit(120s)
  expect_legs_agree(Menu { ..menu, latest_last_days: [none] }, legs, rate, shift)
}

test "periods that have a latest last day agree with the model" (
  legs: Legs,
  rate: Rate,
  shift: Shift,
) {
  set_time_limit(120s)
  expect_legs_agree(menu, legs, rate, shift)
}

// The model only takes the number of a paid-days period's days from the rules, and then checks
// that the period could have its last day, and couldn't have the next.
fn expect_legs_agree(choices: Menu, legs: [Leg], rate: Rate, shift: Shift) {
  var plan = Plan(due_date)
  plan.rate = rate
  for at, leg in legs { plan.put_period(choices.period(leg, at + 1)) }
  born = plus(due_date, shift)
  worked = work_out(plan, born)

  var spells = List<Spell>()
  for at, period in plan.periods {
    :from(start, ending) = period.timing else panic("no leg is leave until the birth")
    first = match start {
      :after_birth(offset) => later(born, offset)
      :fixed(day) => later(day, 0)
      :after_period(link) => later(spells[link.leader - 1].next_day(), link.wait)
    }

    count = match ending {
      :length(length) => length
      :last_day(last) => weekdays(first, last).size
      :while_paid(_) => worked.placed[at].span.length()
    }

    dates = weekdays(first, plus(later(first, count), -1)).filter(it => not is_too_late(period, it))
    spells.push(Spell { parent: period.parent, share: period.share, first, dates })
    expect worked.placed[at].span.first_date() == first
  }

  var books = model(spells, rate, due_date, born)
  for at, spell in spells {
    :from(_, :while_paid(kept_back)) = plan.periods[at].timing else continue
    others = spells[..at] + spells[at + 1..]
    taken = Set.of(others.filter(it => it.parent == spell.parent).flat_map(it => it.dates))
    expect spell.dates.size <= 785 and not spell.dates.any(date => taken.has(date))
    match spell.dates.last() {
      some(last) => expect spell.can_be_paid(last, kept_back, books, rate, born)
      none => if not is_too_late(plan.periods[at], spell.first) {
        books.flags.add((spell.first, :starved(spell.parent, at + 1)))
      }
    }

    // README.md's one exception is for a day on which the mother changes periods.
    stop = spell.next_day()
    mothers = others.filter(it => it.parent == :mother)
    is_close_call = spell.parent == :partner
      and mothers.any(it => it.first == stop)
      and mothers.any(it => it.next_day() == stop)
      and not spell.can_be_paid(stop, kept_back + 1, books, rate, born)
    expect spell.dates.size == 785
      or is_too_late(plan.periods[at], stop)
      or taken.has(stop)
      or is_close_call
      or not spell.can_be_paid(stop, kept_back, books, rate, born)
  }

  expect_books(worked, books)
}

// Which periods the papers list, which they leave out with a warning, and why. The application, the
// notices and the obstacles all go by one Listing.
import time { Date }
import ./calendar { PlanDate, Span, falls_on }
import ./periods { Period, Placed, span_in }
import ./plan { Plan, a_latest_last_day_cuts_just_the_days_after_it }
import ./standby { on_standby }

part proofs/listing

// Why a period is listed. Only the first kind has days yet.
pub type Reason =
  | has_days
  // It runs from the due date until the birth.
  | if_overdue
  | on_standby(latest: PlanDate)

pub data Entry { period: Period, span: Span, reason: Reason }

// A period that isn't listed because it would start after its latest last day.
pub data LeftOut { period: Period, start: Date, latest: PlanDate }

// It goes by the plan's own date of birth, so a date that's only being tried can't get into it.
pub type Listing {
  pub readonly plan: Plan,
  pub readonly entries: List<Entry>,
  pub readonly left_out: List<LeftOut>,
}
  claim @plan.placed() returns _ and on_standby(@plan) returns _
  claim lists_what_belongs(@entries, @plan)
  claim every entry in @entries { has_its_days_and_reason(entry, @plan) }
  claim are_in_date_order(@entries)
  claim warns_of_those_too_late(@left_out, @plan)

pub fn Listing.new(take plan: Plan) -> Listing {
  claim result.plan == old plan

  (placed, standby) = (plan.placed(), on_standby(plan))
  var entries = List<Entry>(), left_out = List<LeftOut>()
  for at, period in plan.periods {
    invariant is_listed_so_far(entries, left_out, plan.periods[..at], plan)

    proof an_empty_period_has_its_reason(plan, at)
    span = placed[at].span
    match (placed[at].why_empty(), period.ends_by) {
      (none, _) => entries.push(Entry { period, span, reason: :has_days })
      (some(:birth_comes_first), _) if plan.born is none =>
        entries.push(Entry { period, span, reason: :if_overdue })
      (some(:misses_its_cutoff), some(latest)) if standby.has(placed[at]) =>
        entries.push(Entry { period, span, reason: :on_standby(latest) })
      (some(:misses_its_cutoff), some(latest)) =>
        left_out.push(LeftOut { period, start: span.first_date(), latest })

      // Starved periods are flagged by the checks, and the rest are leave until an earlier birth.
      else => {}
    }
  }

  prove is_listed_so_far(entries, left_out, plan.periods, plan)
  spec unsorted = entries
  entries.sort_by(it => (it.span.start, it.reason == :has_days, Int(it.period.parent)))
  proof sorting_lists_the_same(unsorted, entries, plan)
  Listing { plan, entries, left_out }
}

// Leave from the due date until the birth has no days yet, but will have if the baby is late.
pub spec fn belongs_in_the_papers(period: Period, plan: Plan, placed: [Placed]) -> Bool {
  not span_in(placed, period.id).is_empty()
    or (plan.born is none and period.timing is :until_birth(0))
    or on_standby(plan).any(own => own.id == period.id)
}

pub spec fn lists_what_belongs(entries: [Entry], plan: Plan) -> Bool {
  is_permutation(
    entries.map(it => it.period),
    plan.periods.filter(it => belongs_in_the_papers(it, plan, plan.placed())),
  )
}

pub spec fn has_its_days_and_reason(entry: Entry, plan: Plan) -> Bool {
  period = entry.period
  entry.span == span_in(plan.placed(), period.id)
    and (entry.reason == :has_days) == not entry.span.is_empty()
    and match entry.reason {
      :has_days => true
      :if_overdue => plan.born is none and period.timing is :until_birth(0)
      :on_standby(latest) =>
        period.ends_by == latest and on_standby(plan).any(it => it.id == period.id)
    }
}

// One that has no days yet goes before the others that start on its day.
pub spec fn are_in_date_order(entries: [Entry]) -> Bool {
  every at in 1..entries.size {
    (earlier, later) = (entries[at - 1].span, entries[at].span)
    earlier.start < later.start
      or (earlier.start == later.start and (earlier.is_empty() or not later.is_empty()))
  }
}

pub spec fn is_too_late_to_list(period: Period, plan: Plan) -> Bool {
  start = falls_on(span_in(plan.placed(), period.id).start)
  period.ends_by is some(latest)
    and start > latest.day_number()
    and not belongs_in_the_papers(period, plan, plan.placed())
}

pub spec fn warns_of_those_too_late(left_out: [LeftOut], plan: Plan) -> Bool {
  left_out.map(it => it.period) == plan.periods.filter(it => is_too_late_to_list(it, plan))
    and every it in left_out { has_its_dates(it, plan) }
}

pub spec fn has_its_dates(left_out: LeftOut, plan: Plan) -> Bool {
  start = span_in(plan.placed(), left_out.period.id).start
  left_out.period.ends_by == left_out.latest and left_out.start.day_number() == falls_on(start)
}

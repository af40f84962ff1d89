// What goes in the notices to employers, and when they're due.
import time { Date }
import ./calendar { Span, add_days, date_of, falls_on, weekday_after }
import ./listing { Entry, Listing, an_empty_period_has_its_reason, belongs_in_the_papers }
import ./periods { Placed }
import ./plan { Hours, Job, Plan }
import ./scheme { Parent, Share, notice_weeks, whole_day }
import ./standby { on_standby }

part proofs/notices

// `leave` runs from the parent's first day of leave to their last. If they only have periods on
// standby, it goes by the last day that each of those may have.
pub data Notice { parent: Parent, job: Job, entries: List<Entry>, leave: Span }

pub spec fn takes_leave(plan: Plan, parent: Parent) -> Bool {
  plan.placed().any(period => period.parent == parent and not period.span.is_empty())
    or on_standby(plan).any(period => period.parent == parent)
}

// A notice has each of its parent's periods once, and none of the other's. Its `leave` holds all
// those that have days, and starts and ends with one of those. If none has, the same goes for the
// last days that those on standby may have.
pub spec fn has_just_its_parents_leave(notice: Notice, plan: Plan) -> Bool {
  placed = plan.placed()
  own = plan.periods.filter(
    it => it.parent == notice.parent and belongs_in_the_papers(it, plan, placed)
  )
  with_days = placed.filter(it => it.parent == notice.parent and not it.span.is_empty())
  is_permutation(notice.entries.map(it => it.period), own)
    and if with_days.is_empty() {
      spans_the_last_chances(notice.leave, notice.parent, on_standby(plan))
    } else {
      with_days.all(it => notice.leave.start <= it.span.start and it.span.end <= notice.leave.end)
        and with_days.any(it => it.span.start == notice.leave.start)
        and with_days.any(it => it.span.end == notice.leave.end)
    }
}

spec fn spans_the_last_chances(leave: Span, parent: Parent, standby: [Placed]) -> Bool {
  own = standby.filter(it => it.parent == parent)
  (every it in own {
    it.cutoff is some(cutoff) and leave.start < cutoff <= leave.end
  })
    and (any it in own { it.cutoff is some(cutoff) and cutoff == leave.start + 1 })
    and any it in own { it.cutoff is some(cutoff) and cutoff == leave.end }
}

// One notice for each job of each parent who has any days of leave, or a period on standby.
pub fn notices(listing: Listing) -> List<Notice> {
  spec plan = listing.plan
  claim every parent: Parent {
    jobs = result.filter(it => it.parent == parent).map(it => it.job)
    if takes_leave(plan, parent) { jobs == plan.person(parent).jobs } else { jobs.is_empty() }
  }

  claim every notice in result { has_just_its_parents_leave(notice, plan) }

  (mothers, partners) = (notices_from(listing, :mother), notices_from(listing, :partner))
  proof notices_part_by_parent(mothers, partners)
  mothers + partners
}

pub fn notices_from(listing: Listing, parent: Parent) -> List<Notice> {
  spec plan = listing.plan
  claim if takes_leave(plan, parent) {
    result.map(it => it.job) == plan.person(parent).jobs
  } else {
    result.is_empty()
  }

  claim every notice in result {
    notice.parent == parent and has_just_its_parents_leave(notice, plan)
  }

  entries = listing.entries.filter(it => it.period.parent == parent)
  proof entries_match_the_periods(listing, parent, entries)
  leave = whole_leave(entries) else return []
  found = listing.plan.person(parent).jobs.map(job => Notice { parent, job, entries, leave })
  prove every notice in found { has_just_its_parents_leave(notice, plan) } by {
    the_leave_spans_the_periods(notice, plan)
  }

  found
}

// From the first day of leave to the last. If there are none yet, it goes by the last weekday that
// each period on standby may have, and without those either, it's none.
fn whole_leave(entries: [Entry]) -> Span? {
  claim (result is none) == entries.all(it => it.reason == :if_overdue)
  claim if result is some(leave) { spans_the_entries(leave, entries) }

  with_days = entries.filter(it => it.reason == :has_days).map(it => it.span)
  spans = if with_days.is_empty() { entries.filter_map(it => last_chance(it)) } else { with_days }
  Span { start: try spans.map(it => it.start).min(), end: try spans.map(it => it.end).max() }
}

fn last_chance(entry: Entry) -> Span? {
  :on_standby(latest) = entry.reason else return none
  Span { start: weekday_after(latest) - 1, end: weekday_after(latest) }
}

pub fn Notice.hand_in_by(self) -> Date {
  claim result.day_number() + 28 == falls_on(@leave.start)

  add_days(@leave.first_date(), -notice_weeks * 7)
}

pub fn Notice.is_past_due(self, today: Date) -> Bool {
  claim result == (falls_on(@leave.start) - today.day_number() < 28)

  today > @hand_in_by()
}

// The parent is reminded of a late notice through their first day of leave.
pub fn Notice.is_urgent(self, today: Date) -> Bool {
  claim result == (0 <= falls_on(@leave.start) - today.day_number() < 28)

  @is_past_due(today) and today <= @leave.first_date()
}

pub fn Notice.back_on(self) -> Date {
  claim result.day_number() == falls_on(@leave.end)

  date_of(@leave.end)
}

// Leave takes the same share of each of a parent's jobs. This is to the nearest hundredth.
pub fn hours_at_work(job: Job, share: Share) -> Hours {
  claim -50 < result.units * 100 - job.hours.units * (100 - share) <= 50

  Hours.units((job.hours.units * (whole_day - share) + whole_day / 2) / whole_day)
}

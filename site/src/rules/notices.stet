// What goes in the notices to employers, and when they're due.
import time { Date }
import ./calendar { Span, add_days, date_of, falls_on }
import ./leave_days { extent }
import ./listing { applied_for, belongs_in_the_papers, on_standby }
import ./periods { Period, Placed }
import ./plan { Hours, Job, Plan }
import ./scheme { Parent, Share, notice_weeks, whole_day }

// `leave` runs from the parent's first day of leave to their last. If they only have periods on
// standby, it goes by the last day that each of those may have.
pub data Notice { parent: Parent, job: Job, periods: List<Period>, leave: Span }

pub spec fn takes_leave(plan: Plan, parent: Parent) -> Bool {
  plan.placed().any(period => period.parent == parent and not period.span.is_empty())
    or on_standby(plan).any(period => period.parent == parent)
}

// A notice has each of its parent's periods once, and none of the other's. Its `leave` holds all
// those that have days, and starts and ends with one of those. If none has, the same goes for the
// last days that those on standby may have.
pub spec fn has_just_its_parents_leave(notice: Notice, plan: Plan) -> Bool {
  placed = plan.placed()
  own = plan.periods.filter(
    it => it.parent == notice.parent and belongs_in_the_papers(it, plan, placed)
  )
  with_days = placed.filter(it => it.parent == notice.parent and not it.span.is_empty())
  is_permutation(notice.periods, own)
    and if with_days.is_empty() {
      spans_the_last_chances(notice.leave, notice.parent, on_standby(plan))
    } else {
      with_days.all(it => notice.leave.start <= it.span.start and it.span.end <= notice.leave.end)
        and with_days.any(it => it.span.start == notice.leave.start)
        and with_days.any(it => it.span.end == notice.leave.end)
    }
}

spec fn spans_the_last_chances(leave: Span, parent: Parent, standby: [Placed]) -> Bool {
  own = standby.filter(it => it.parent == parent)
  (every it in own {
    it.cutoff is some(cutoff) and leave.start < cutoff <= leave.end
  })
    and (any it in own { it.cutoff is some(cutoff) and cutoff == leave.start + 1 })
    and any it in own { it.cutoff is some(cutoff) and cutoff == leave.end }
}

// One notice for each job of each parent who has any days of leave, or a period on standby.
pub fn notices(plan: Plan) -> List<Notice> {
  claim every parent: Parent {
    jobs = result.filter(it => it.parent == parent).map(it => it.job)
    if takes_leave(plan, parent) { jobs == plan.person(parent).jobs } else { jobs.is_empty() }
  }

  claim every notice in result { has_just_its_parents_leave(notice, plan) }

  (mothers, partners) = (notices_from(plan, :mother), notices_from(plan, :partner))
  proof notices_part_by_parent(mothers, partners)
  mothers + partners
}

proof fn notices_part_by_parent(mothers: [Notice], partners: [Notice]) {
  require mothers.all(it => it.parent == :mother) and partners.all(it => it.parent == :partner)
  claim (mothers + partners).filter(it => it.parent == :mother) == mothers
  claim (mothers + partners).filter(it => it.parent == :partner) == partners
}

pub fn notices_from(plan: Plan, parent: Parent) -> List<Notice> {
  claim if takes_leave(plan, parent) {
    result.map(it => it.job) == plan.person(parent).jobs
  } else {
    result.is_empty()
  }

  claim every notice in result {
    notice.parent == parent and has_just_its_parents_leave(notice, plan)
  }

  with_days = plan.placed().filter(period => period.parent == parent and not period.span.is_empty())
  leave = if with_days.is_empty() {
    last_chances(on_standby(plan), parent)
  } else {
    extent(with_days)
  }

  if leave.is_empty() { return [] }
  periods = applied_for(plan).filter(period => period.parent == parent)
  plan.person(parent).jobs.map(job => Notice { parent, job, periods, leave })
}

// The days that the parent's periods on standby would span, if each had just the last that it may.
fn last_chances(standby: [Placed], parent: Parent) -> Span {
  claim result.is_empty() == not standby.any(it => it.parent == parent)
  claim result.is_empty() or spans_the_last_chances(result, parent, standby)

  cutoffs = standby
    .filter(it => it.parent == parent)
    .map(it => it.cutoff else panic("a period on standby has a latest last day"))
  (some(first), some(last)) = (cutoffs.min(), cutoffs.max()) else return Span { start: 0, end: 0 }
  Span { start: first - 1, end: last }
}

pub fn Notice.hand_in_by(self) -> Date {
  claim result.day_number() + 28 == falls_on(@leave.start)

  add_days(@leave.first_date(), -notice_weeks * 7)
}

pub fn Notice.is_past_due(self, today: Date) -> Bool {
  claim result == (falls_on(@leave.start) - today.day_number() < 28)

  today > @hand_in_by()
}

// The parent is reminded of a late notice through their first day of leave.
pub fn Notice.is_urgent(self, today: Date) -> Bool {
  claim result == (0 <= falls_on(@leave.start) - today.day_number() < 28)

  @is_past_due(today) and today <= @leave.first_date()
}

pub fn Notice.back_on(self) -> Date {
  claim result.day_number() == falls_on(@leave.end)

  date_of(@leave.end)
}

// Leave takes the same share of each of a parent's jobs. This is to the nearest hundredth.
pub fn hours_at_work(job: Job, share: Share) -> Hours {
  claim -50 < result.units * 100 - job.hours.units * (100 - share) <= 50

  Hours.units((job.hours.units * (whole_day - share) + whole_day / 2) / whole_day)
}

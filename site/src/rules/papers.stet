// What goes in the notices to employers, and what has to be done before any paper is final.
import time { Date }
import ./calendar { Span, add_days, date_of }
import ./leave_days { extent }
import ./outcome { Outcome }
import ./periods { Period }
import ./plan { Hours, Job, Plan }
import ./scheme { Parent, Share, notice_weeks, whole_day }

// `leave` runs from the parent's first day of leave to their last.
pub data Notice { parent: Parent, job: Job, periods: List<Period>, leave: Span }

// The periods that are applied for, in order. One that the birth has left with no days isn't.
pub fn applied_for(plan: Plan) -> List<Period> {
  plan.periods_in_order().filter(period => not plan.span_of(period.timing).is_empty())
}

// One notice for each job of each parent who takes any leave.
pub fn notices(plan: Plan) -> List<Notice> {
  Parent.all.flat_map(parent => notices_from(plan, parent))
}

fn notices_from(plan: Plan, parent: Parent) -> List<Notice> {
  periods = applied_for(plan).filter(period => period.parent == parent)
  if periods.is_empty() { return [] }
  leave = extent(periods.map(period => period.place(plan.due, plan.birth())))
  plan.person(parent).jobs.map(job => Notice { parent, job, periods, leave })
}

pub fn Notice.hand_in_by(self) -> Date { add_days(@leave.first_date(), -notice_weeks * 7) }
pub fn Notice.back_on(self) -> Date { date_of(@leave.end) }

// Leave takes the same share of each of a parent's jobs. This is to the nearest hundredth.
pub fn hours_at_work(job: Job, share: Share) -> Hours {
  Hours.units((job.hours.units * (whole_day - share) + whole_day / 2) / whole_day)
}

pub type Obstacle = no_name(Parent) | no_employer(Parent) | problems(Int)

// The papers are drafts for as long as there are any of these.
pub fn obstacles(plan: Plan, worked: Outcome) -> List<Obstacle> {
  claim if result.is_empty() {
    every finding in worked.findings { not finding.issue.must_be_fixed() }
  }

  var found = List<Obstacle>()
  for parent in Parent.all {
    if plan.person(parent).name.is_blank() { found.push(:no_name(parent)) }
    if notices_from(plan, parent).any(it => it.job.employer.is_blank()) {
      found.push(:no_employer(parent))
    }
  }

  if worked.problem_count() > 0 { found.push(:problems(worked.problem_count())) }
  found
}

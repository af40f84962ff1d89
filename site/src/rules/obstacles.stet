// What has to be done before any paper is final.
import time { Date }
import ./calendar { add_days }
import ./checks { keeps_to_the_scheme }
import ./listing { Listing, belongs_in_the_papers }
import ./notices { notices, notices_from, takes_leave }
import ./outcome { work_out }
import ./periods { Period, Placed, span_in }
import ./plan { Job, Plan, a_latest_last_day_cuts_just_the_days_after_it, is_possible_birth }
import ./scheme { Parent, Terms }
import ./standby { has_days_if_born, is_on_standby, on_standby }

part proofs/obstacles

pub type Obstacle = future_birth | no_name(Parent) | no_employer(Parent) | problems(Int)

pub spec fn lacks_an_employer(plan: Plan, parent: Parent) -> Bool {
  takes_leave(plan, parent) and plan.person(parent).jobs.any(job => job.employer.is_blank())
}

// The papers are drafts for as long as there are any of these. This works the plan out itself, so
// that no caller can have it judged by a date that's only being tried.
pub fn obstacles(listing: Listing, today: Date) -> List<Obstacle> {
  spec plan = listing.plan
  claim result.has(:future_birth)
    == (plan.born is some(born) and born.day_number() > today.day_number())
  claim every parent: Parent {
    result.has(:no_name(parent)) == plan.person(parent).name.is_blank()
      and result.has(:no_employer(parent)) == lacks_an_employer(plan, parent)
  }

  spec worked = work_out(plan, plan.birth())
  claim result.any(it => it is :problems(_)) == not keeps_to_the_scheme(worked.placed, worked.terms)

  var found = missing_details(listing, :mother) + missing_details(listing, :partner)
  if listing.plan.born is some(born) and born > today { found.push(:future_birth) }
  problems = work_out(listing.plan, listing.plan.birth()).problem_count()
  if problems > 0 { found.push(:problems(problems)) }
  found
}

fn missing_details(listing: Listing, parent: Parent) -> List<Obstacle> {
  spec plan = listing.plan
  claim every obstacle: Obstacle {
    result.has(obstacle) == match obstacle {
      :no_name(whose) => whose == parent and plan.person(parent).name.is_blank()
      :no_employer(whose) => whose == parent and lacks_an_employer(plan, parent)
      :future_birth | :problems(_) => false
    }
  }

  var found = List<Obstacle>()
  if listing.plan.person(parent).name.is_blank() { found.push(:no_name(parent)) }
  if notices_from(listing, parent).any(it => it.job.employer.is_blank()) {
    found.push(:no_employer(parent))
  }

  found
}

// Which periods may follow which, and where that puts the followers.
import ./periods { Period, Placed, Timing, span_in }

// Each follower follows a period that's there and can be followed, and none follows itself.
pub fn are_linked(periods: [Period]) -> Bool {
  periods.all(it => has_its_leader(it.timing, periods)) and looped(periods).is_empty()
}

pub fn has_its_leader(timing: Timing, periods: [Period]) -> Bool {
  link = timing.link() else return true
  periods.any(it => it.id == link.leader and it.timing is not :until_birth(_))
}

// The periods that follow themselves, and all that follow from those. They're what's left when
// every period that follows none of the rest has been taken away, again and again.
fn looped(periods: [Period]) -> List<Period> {
  var rest: List<Period> = periods
  loop {
    kept = rest.filter(
      it => it.timing.link() is some(link) and rest.any(other => other.id == link.leader)
    )
    if kept.size == rest.size { return kept }
    rest = kept
  }
}

// A follower starts just its wait after the period that it follows.
pub spec fn followers_keep_their_wait(placed: [Placed]) -> Bool {
  every follower in placed {
    every leader in placed {
      if follower.link is some(link) and link.leader == leader.id {
        follower.span.start == leader.span.end + link.wait
      }
    }
  }
}

// Moves each follower to its place. Each pass settles at least one more step of every chain.
pub fn line_up(edit placed: List<Placed>) {
  loop {
    var has_moved = false
    for at in 0..placed.size {
      link = placed[at].link else continue
      start = span_in(placed, link.leader).end + link.wait
      if placed[at].span.start == start { continue }
      placed[at].span = placed[at].span.shifted(start - placed[at].span.start)
      has_moved = true
    }

    if not has_moved { return }
  }
}

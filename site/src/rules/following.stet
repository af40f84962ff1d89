// Which periods may follow which, and where that puts the followers.
import ./periods { Period, Placed, Timing, is_at_its_longest }

// Each follower follows a period that's there and can be followed, and none follows itself.
pub fn are_linked(periods: [Period]) -> Bool {
  periods.all(it => has_its_leader(it.timing, periods)) and looped(periods).is_empty()
}

pub fn has_its_leader(timing: Timing, periods: [Period]) -> Bool {
  link = timing.link() else return true
  periods.any(it => it.id == link.leader and it.timing is not :until_birth(_))
}

// Each period with one of these ids follows one of them, as all those in a loop do.
pub spec fn is_knot(periods: [Period], ids: [Int]) -> Bool {
  every period in periods {
    if ids.has(period.id) { period.timing.link() is some(link) and ids.has(link.leader) }
  }
}

// The periods that follow themselves, and all that follow from those. They're what's left when
// every period that follows none of the rest has been taken away, again and again.
fn looped(periods: [Period]) -> List<Period> {
  claim every period in result { periods.has(period) and follows_one_of(period, result) }
  claim every ids: List<Int> {
    if is_knot(periods, ids) and periods.all(it => has_its_leader(it.timing, periods)) {
      every period in periods {
        if ids.has(period.id) { result.has(period) }
      }
    }
  }

  var rest: List<Period> = periods
  loop {
    if rest.all(it => follows_one_of(it, rest)) { return rest }
    rest = rest.filter(it => follows_one_of(it, rest))
  }
}

fn follows_one_of(period: Period, others: [Period]) -> Bool {
  period.timing.link() is some(link) and others.any(it => it.id == link.leader)
}

pub spec fn are_distinct(periods: [Period]) -> Bool {
  every period in periods {
    every other in periods { other.id != period.id or other == period }
  }
}

// `now` is `was` after the removal, where `removed` has handed its start on to its followers.
pub spec fn is_heir(was: Period, removed: Period, now: Period) -> Bool {
  now.id == was.id
    and (now.timing is :until_birth(_)) == (was.timing is :until_birth(_))
    and now.timing.link()
      == if was.follows(removed.id) { removed.timing.link() } else { was.timing.link() }
}

// A loop after a removal would have been one before it, perhaps through the removed period.
pub proof fn removing_makes_no_loop(periods: [Period], removed: Period, now: [Period]) {
  require are_linked(periods) and are_distinct(periods) and periods.has(removed)
  require every heir in now {
    any was in periods { was.id != removed.id and is_heir(was, removed, heir) }
  }

  require every was in periods {
    was.id == removed.id or any heir in now { is_heir(was, removed, heir) }
  }

  claim are_linked(now)

  prove not removed.follows(removed.id) by { prove not is_knot(periods, [removed.id]) }
  prove now.all(it => has_its_leader(it.timing, now))

  knot = looped(now)
  ids = knot.map(it => it.id)
  is_through = removed.timing.link() is some(link) and ids.has(link.leader)
  before = periods.map(it => it.id).filter(id => ids.has(id) or (is_through and id == removed.id))
  prove every id in ids { before.has(id) and id != removed.id }
  prove every was in periods {
    if ids.has(was.id) {
      any heir in knot { is_heir(was, removed, heir) }
    }
  }

  prove is_knot(periods, before)
  prove every was in periods { not before.has(was.id) }
}

// Nothing follows a period that's just been added, so it can't close a loop.
pub proof fn adding_makes_no_loop(periods: [Period], added: Period, now: [Period]) {
  require are_linked(periods) and has_its_leader(added.timing, periods)
  require are_distinct(periods)
  require now == periods + [added] and every period in periods { period.id != added.id }
  claim are_linked(now)

  prove now.all(it => has_its_leader(it.timing, now))

  knot = looped(now)
  ids = knot.map(it => it.id)
  prove every period in knot {
    period.timing.link() is some(link) and link.leader != added.id
  }

  prove is_knot(periods, ids.filter(id => id != added.id))
}

pub spec fn have_own_ids(placed: [Placed]) -> Bool {
  every later in 0..placed.size {
    every earlier in 0..later { placed[earlier].id != placed[later].id }
  }
}

// The period starts just its wait after the one that it follows.
pub spec fn keeps_its_wait(follower: Placed, placed: [Placed]) -> Bool {
  every leader in placed {
    if follower.link is some(link) and link.leader == leader.id {
      follower.span.start == leader.span.end + link.wait
    }
  }
}

pub spec fn followers_keep_their_wait(placed: [Placed]) -> Bool {
  every follower in placed { keeps_its_wait(follower, placed) }
}

pub spec fn is_same_request(was: Placed, now: Placed) -> Bool {
  now.id == was.id
    and now.parent == was.parent
    and now.share == was.share
    and now.link == was.link
    and now.kept_back == was.kept_back
    and now.full_length == was.full_length
    and now.cutoff == was.cutoff
}

// Only followers have moved, and each that has is as long as it may be there.
pub spec fn only_followers_move(was: [Placed], now: [Placed]) -> Bool {
  now.size == was.size and every at in 0..was.size {
    is_same_request(was[at], now[at])
      and (now[at].span == was[at].span
        or (was[at].link is not none and is_at_its_longest(now[at])))
  }
}

// Any follower that's out of place starts after this day, and its place isn't before it.
pub spec fn is_in_place_through(placed: [Placed], day: Int) -> Bool {
  every follower in placed {
    if follower.link is some(link) {
      follower.span.start <= follower.span.end
        and follower.full_length >= 0
        and every leader in placed {
          if link.leader == leader.id and follower.span.start != leader.span.end + link.wait {
            follower.span.start > day and leader.span.end >= day
          }
        }
    }
  }
}

// Whatever has moved was to start after this day, and now starts on it at the earliest.
pub spec fn only_later_periods_move(was: [Placed], now: [Placed], day: Int) -> Bool {
  every at in 0..was.size {
    now[at].span == was[at].span or (was[at].span.start > day and now[at].span.start >= day)
  }
}

// Moves each follower to its place. Each pass settles at least one more step of every chain.
pub fn line_up(edit placed: List<Placed>) {
  proved require have_own_ids(placed)
  claim followers_keep_their_wait(placed)
  claim only_followers_move(old placed, placed)
  claim every day: Int {
    if is_in_place_through(old placed, day) { only_later_periods_move(old placed, placed, day) }
  }

  loop {
    var has_moved = false
    for at in 0..placed.size {
      invariant has_moved or every done in 0..at { keeps_its_wait(placed[done], placed) }

      link = placed[at].link else continue
      leader = placed.find_where(it => it.id == link.leader)
        else panic("no period in a plan follows nothing")
      start = placed[leader].span.end + link.wait
      if start == placed[at].span.start { continue }
      placed[at].span = placed[at].span_from(start)
      has_moved = true
    }

    if not has_moved { return }
  }
}

// The definitions and lemmas behind the claims on the walk through the days.
part of paid_days

pub spec fn is_sound(placed: [Placed]) -> Bool {
  have_own_ids(placed) and followers_keep_their_wait(placed) and every period in placed {
    (period.link is none or period.full_length >= 0)
      and if period.kept_back is none {
        is_at_its_longest(period)
      } else {
        period.full_length == 785
          and 0 <= period.span.end - period.span.start <= 785
          and (period.span.end == period.span.start or not is_cut_off(period, period.span.end - 1))
      }
  }
}

spec fn are_uncut_from(placed: [Placed], day: Int) -> Bool {
  every period in placed {
    period.kept_back is none or period.span.end < day or is_at_its_longest(period)
  }
}

spec fn are_uncut_after(placed: [Placed], day: Int) -> Bool {
  every period in placed {
    period.kept_back is none or period.span.end <= day or is_at_its_longest(period)
  }
}

spec fn is_settled_before(placed: [Placed], terms: Terms, today: Int) -> Bool {
  every day: Int {
    day >= today or is_settled(placed, day, left_on(placed, terms, day), terms)
  }
}

// No start or end that's before this day has changed.
spec fn agree_before(was: [Placed], now: [Placed], day: Int) -> Bool {
  now.size == was.size and every at in 0..was.size {
    is_same_request(was[at], now[at])
      and min(now[at].span.start, day) == min(was[at].span.start, day)
      and min(now[at].span.end, day) == min(was[at].span.end, day)
  }
}

// One period now ends before this day, and only followers that hadn't started have moved.
spec fn ends_one(was: [Placed], now: [Placed], ended: Int, day: Int) -> Bool {
  now.size == was.size and every at in 0..was.size {
    (before, after) = (was[at].span, now[at].span)
    is_same_request(was[at], now[at])
      and if at == ended {
        after.start == before.start and after.end == day
      } else {
        after == before
          or (was[at].link is not none
            and before.start > day
            and after.start >= day
            and is_at_its_longest(now[at]))
      }
  }
}

proof fn the_share_stands(was: [Placed], now: [Placed], parent: Parent, day: Int) {
  require now.size == was.size and every at in 0..was.size {
    is_same_request(was[at], now[at])
      and (was[at].parent != parent or has_day(was[at], day) == has_day(now[at], day))
  }

  claim share_asked(now, parent, day) == share_asked(was, parent, day)

  if was.size > 0 {
    the_share_stands(was[..was.size - 1], now[..now.size - 1], parent, day)
  }
}

proof fn the_balance_stands(was: [Placed], now: [Placed], terms: Terms, today: Int, day: Int) {
  require agree_before(was, now, today) and day <= today
  claim left_on(now, terms, day) == left_on(was, terms, day)
  decreases day - terms.opening

  if day > terms.opening {
    the_balance_stands(was, now, terms, today, day - 1)
    the_share_stands(was, now, :mother, day - 1)
    the_share_stands(was, now, :partner, day - 1)
  }
}

proof fn a_past_day_stands(
  was: [Placed],
  now: [Placed],
  morning: Balance,
  terms: Terms,
  today: Int,
  day: Int,
) {
  require agree_before(was, now, today) and day < today
  require is_settled(was, day, morning, terms)
  claim is_settled(now, day, morning, terms)
}

// What's done on one day changes nothing on those before it.
proof fn the_past_stands(was: [Placed], now: [Placed], terms: Terms, today: Int) {
  require agree_before(was, now, today) and is_settled_before(was, terms, today)
  claim is_settled_before(now, terms, today)
  claim left_on(now, terms, today) == left_on(was, terms, today)

  the_balance_stands(was, now, terms, today, today)
  prove every day: Int {
    if day < today { is_settled(now, day, left_on(now, terms, day), terms) }
  } by {
    a_past_day_stands(was, now, left_on(was, terms, day), terms, today, day)
  }
}

spec fn Today.can_pay(self, placed: [Placed], period: Placed) -> Bool {
  is_payable(period, @day, at_turn(balance_of(@left), placed, @terms, period.parent, @day), @terms)
}

spec fn Today.may_have(self, placed: [Placed], period: Placed) -> Bool {
  @can_pay(placed, period) and not any other in placed {
    other.kept_back is none and other.parent == period.parent and has_day(other, @day)
  }
}

spec fn Today.can_all_go_on(self, placed: [Placed], parent: Parent) -> Bool {
  every period in placed {
    if period.kept_back is not none and period.parent == parent and has_day(period, @day) {
      @can_pay(placed, period) and not is_taken(period, @day, placed)
    }
  }
}

// It can't be paid, or another period has the day that won't have to give it up for want of pay.
spec fn Today.must_give_way(self, placed: [Placed], period: Placed) -> Bool {
  not @can_pay(placed, period) or any other in placed {
    other.id != period.id
      and other.parent == period.parent
      and has_day(other, @day)
      and (other.kept_back is none or @can_pay(placed, other))
  }
}

// A period that's been ended today still has its reason. The partner's were judged with the
// mother's day settled, so only a follower of hers can take that away.
spec fn Today.has_reason(self, placed: [Placed], period: Placed) -> Bool {
  if period.parent == :mother { return @must_give_way(placed, period) }
  if not mother_takes_over(placed, @day) {
    return @must_give_way(placed, period) and @can_all_go_on(placed, :mother)
  }

  not @can_pay(placed, period)
    or is_taken(period, @day, placed)
    or is_close_call(period, @day, placed)
}

spec fn Today.has_reasons(self, placed: [Placed]) -> Bool {
  every period in placed {
    if period.kept_back is not none and period.span.end == @day and not is_at_its_longest(period) {
      @has_reason(placed, period)
    }
  }
}

// `now` is `was` after an end that `next_to_end` called for.
spec fn Today.rightly_ends(self, was: [Placed], now: [Placed], ended: Int) -> Bool {
  have_own_ids(was)
    and 0 <= ended < was.size
    and was[ended].kept_back is not none
    and has_day(was[ended], @day)
    and @must_give_way(was, was[ended])
    and ends_one(was, now, ended, @day)
    and (was[ended].parent == :mother or @can_all_go_on(was, :mother))
}

// With no follower of hers starting, an end of the partner's leaves the mother's day as it was.
proof fn the_mothers_day_stands(today: Today, was: [Placed], now: [Placed], ended: Int) {
  require today.rightly_ends(was, now, ended) and was[ended].parent == :partner
  require not mother_takes_over(now, today.day)
  claim share_asked(now, :mother, today.day) == share_asked(was, :mother, today.day)
  claim today.can_all_go_on(now, :mother)
}

// Whatever the end starts, it leaves no more for the partner, and takes no day from another.
proof fn an_end_keeps_its_reason(today: Today, was: [Placed], now: [Placed], ended: Int) {
  require today.rightly_ends(was, now, ended) and was[ended].parent == :partner
  claim not today.can_pay(now, now[ended]) or is_taken(now[ended], today.day, now)
}

proof fn a_reason_outlasts_an_end(today: Today, was: [Placed], now: [Placed], ended: Int, at: Int) {
  require today.rightly_ends(was, now, ended) and 0 <= at < was.size
  require at == ended or (was[at].span.end == today.day and today.has_reason(was, was[at]))
  claim today.has_reason(now, now[at])

  if was[at].parent == :partner and not mother_takes_over(now, today.day) {
    the_mothers_day_stands(today, was, now, ended)
  } else if was[at].parent == :partner and at == ended {
    // A follower of the mother's starts today, which may change what's left for the partner.
    an_end_keeps_its_reason(today, was, now, ended)
  }
}

proof fn reasons_outlast_an_end(today: Today, was: [Placed], now: [Placed], ended: Int) {
  require today.rightly_ends(was, now, ended)
  require is_sound(was) and are_uncut_after(was, today.day) and today.has_reasons(was)
  claim today.has_reasons(now)

  prove every at in 0..now.size {
    if now[at].kept_back is not none
        and now[at].span.end == today.day
        and not is_at_its_longest(now[at]) {
      today.has_reason(now, now[at])
    }
  } by {
    a_reason_outlasts_an_end(today, was, now, ended, at)
  }
}

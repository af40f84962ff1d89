// The definitions and lemmas behind the claims on the notices.
part of notices

proof fn notices_part_by_parent(mothers: [Notice], partners: [Notice]) {
  require mothers.all(it => it.parent == :mother) and partners.all(it => it.parent == :partner)
  claim (mothers + partners).filter(it => it.parent == :mother) == mothers
  claim (mothers + partners).filter(it => it.parent == :partner) == partners
}

spec fn spans_the_entries(leave: Span, entries: [Entry]) -> Bool {
  if entries.any(it => it.reason == :has_days) {
    (every it in entries {
      it.reason != :has_days or (leave.start <= it.span.start and it.span.end <= leave.end)
    })
      and (any it in entries { it.reason == :has_days and it.span.start == leave.start })
      and any it in entries { it.reason == :has_days and it.span.end == leave.end }
  } else {
    (every it in entries {
      if it.reason is :on_standby(latest) { leave.start < weekday_after(latest) <= leave.end }
    })
      and (any it in entries {
        it.reason is :on_standby(latest) and weekday_after(latest) == leave.start + 1
      })
      and any it in entries {
        it.reason is :on_standby(latest) and weekday_after(latest) == leave.end
      }
  }
}

// The entry gives this period's days, or its latest last day if it's on standby.
spec fn stands_for(entry: Entry, period: Placed, plan: Plan) -> Bool {
  entry.period.parent == period.parent
    and entry.span == period.span
    and (entry.reason == :has_days) == not period.span.is_empty()
    and (entry.reason is :on_standby(_)) == on_standby(plan).has(period)
    and if entry.reason is :on_standby(latest) { period.cutoff == weekday_after(latest) }
}

proof fn an_entry_stands_for_its_period(listing: Listing, entry: Entry, at: Int) {
  spec plan = listing.plan

  require 0 <= at < plan.periods.size
    and listing.entries.has(entry)
    and entry.period == plan.periods[at]

  claim stands_for(entry, plan.placed()[at], plan)

  an_empty_period_has_its_reason(plan, at)
}

// The code goes by a parent's entries, and the claims by their periods. The two match one for one.
spec fn match_the_periods(entries: [Entry], parent: Parent, plan: Plan) -> Bool {
  placed = plan.placed()
  own = plan.periods.filter(it => it.parent == parent and belongs_in_the_papers(it, plan, placed))
  is_permutation(entries.map(it => it.period), own)
    and (every entry in entries {
      entry.period.parent == parent and any period in placed { stands_for(entry, period, plan) }
    })
    and every period in placed {
      if period.parent == parent and (not period.span.is_empty() or on_standby(plan).has(period)) {
        any entry in entries { stands_for(entry, period, plan) }
      }
    }
}

proof fn entries_match_the_periods(listing: Listing, parent: Parent, entries: [Entry]) {
  spec plan = listing.plan

  require entries == listing.entries.filter(it => it.period.parent == parent)

  claim match_the_periods(entries, parent, plan)

  prove every entry in entries {
    any period in plan.placed() { stands_for(entry, period, plan) }
  } by {
    prove listing.entries.map(it => it.period).has(entry.period)
    prove plan.periods.has(entry.period)
    if plan.periods.find(entry.period) is some(at) {
      an_entry_stands_for_its_period(listing, entry, at)
    }
  }

  prove every at in 0..plan.periods.size {
    period = plan.placed()[at]
    if period.parent == parent and (not period.span.is_empty() or on_standby(plan).has(period)) {
      any entry in entries { stands_for(entry, period, plan) }
    }
  } by {
    an_empty_period_has_its_reason(plan, at)
    prove listing.entries.map(it => it.period).has(plan.periods[at])
    if listing.entries.first_where(it => it.period == plan.periods[at]) is some(entry) {
      an_entry_stands_for_its_period(listing, entry, at)
    }
  }
}

proof fn the_leave_spans_the_periods(notice: Notice, plan: Plan) {
  require plan.placed() returns _ and on_standby(plan) returns _
  require match_the_periods(notice.entries, notice.parent, plan)
  require spans_the_entries(notice.leave, notice.entries)
  claim has_just_its_parents_leave(notice, plan)

  with_days = plan.placed().filter(it => it.parent == notice.parent and not it.span.is_empty())
  standby = on_standby(plan).filter(it => it.parent == notice.parent)
  prove every entry in notice.entries {
    if entry.reason == :has_days { with_days.any(it => it.span == entry.span) }
  }

  prove every period in with_days {
    notice.entries.any(it => it.reason == :has_days and it.span == period.span)
  }

  prove every entry in notice.entries {
    if entry.reason is :on_standby(latest) { standby.any(it => it.cutoff == weekday_after(latest)) }
  }

  prove every period in standby {
    notice.entries.any(
      it => it.reason is :on_standby(latest) and period.cutoff == weekday_after(latest)
    )
  }
}

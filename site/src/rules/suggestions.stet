// Periods that the page offers, so that parents needn't count days themselves.
import ./calendar { Span }
import ./leave_days { extent }
import ./outcome { Outcome }
import ./periods { Period, max_days }
import ./plan { unsaved_id }
import ./scheme { Parent, whole_day }

// This is offered when no allowance has a whole day left.
const usual_length = 20

// Full leave that follows all the rest, and uses up the parent's reserved days or else the pool.
pub fn next_period(worked: Outcome, parent: Parent) -> Period {
  left = worked.ledger.left
  reserved = if parent == :mother { left.mother } else { left.partner }
  length =
    [reserved / whole_day, left.shared / whole_day].first_where(days => days > 0) else usual_length
  start = max(extent(worked.placed).end, worked.terms.birth)
  tied_period(worked, parent, Span { start, end: start + length })
}

fn tied_period(worked: Outcome, parent: Parent, span: Span) -> Period {
  offset = (span.start - worked.terms.birth).clamp(0, max_days)
  Period {
    id: unsaved_id,
    parent,
    timing: :after_birth(offset, span.length().clamp(1, max_days)),
    share: whole_day,
  }
}

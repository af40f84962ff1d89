// How a timing is written in saved plans and links, whose text must never change. The names of a
// Start's cases and a Link's fields are in that text too.
part of periods

pub type SavedTiming =
  | until_birth(before_due: Offset)
  | after_birth(offset: Offset, length: Length)
  | fixed(first: PlanDate, last: PlanDate)
  | after_period(link: Link, length: Length)
  | while_paid(start: Start, kept_back: KeptBack)

pub Timing is StandIn {
  fn stand_in(self) -> SavedTiming {
    match self {
      :until_birth(before_due) => :until_birth(before_due)
      :from(:after_birth(offset), :length(length)) => :after_birth(offset, length)
      :from(:fixed(first), :last_day(last)) => :fixed(first, last)
      :from(:after_period(link), :length(length)) => :after_period(link, length)
      :from(start, :while_paid(kept_back)) => :while_paid(start, kept_back)
      else => panic("only periods are saved, and their timings are valid")
    }
  }

  fn from_stand_in(take saved: SavedTiming) -> Timing? {
    match saved {
      :until_birth(before_due) => Timing.until_birth(before_due)
      :after_birth(offset, length) => Timing.from(:after_birth(offset), :length(length))
      :fixed(first, last) => Timing.from(:fixed(first), :last_day(last))
      :after_period(link, length) => Timing.from(:after_period(link), :length(length))
      :while_paid(start, kept_back) => Timing.from(start, :while_paid(kept_back))
    }
  }
}

// A period's timing reads back as it was saved, and what's been read is saved as it was written.
pub proof fn saving_keeps_a_timing(period: Period, saved: SavedTiming) {
  claim Timing.from_stand_in(period.timing.stand_in()) == period.timing
  claim Timing.from_stand_in(saved) is some(timing) and timing.stand_in() == saved
}

// Draws periods that may follow others, last as long as the paid days or have a latest last day.
// Each test has a Menu of its own, with few values, so that its periods often meet.
import ./calendar { PlanDate, date_of, weekday_from }
import ./periods { Ending, Link, Offset, Period, Start, Timing }
import ./scheme { Parent, Share }

pub type Beginning = after_birth(Offset) | on(PlanDate) | following(wait: Offset)

// A value that's listed twice is drawn twice as often. An ending is a length or the paid days.
pub data Menu {
  beginnings: List<Beginning>,
  endings: List<Ending>,
  shares: List<Share>,
  latest_last_days: List<PlanDate?>,
}

// What's drawn for one period. `leader` counts back from the period before this one, and each of
// the other numbers picks from a list in a Menu.
pub data Leg { parent: Parent, beginning: u8, leader: u8, ending: u8, share: u8, latest: u8 }

fn pick<T: Copy>(choices: [T], number: u8) -> T { choices[Int(number) % choices.size] }

pub fn Menu.share(self, number: u8) -> Share { pick(@shares, number) }

// The plan's earlier periods must have the ids from 1 to `id - 1`.
pub fn Menu.period(self, leg: Leg, id: Int) -> Period {
  start: Start = match pick(@beginnings, leg.beginning) {
    :after_birth(offset) => :after_birth(offset)
    :on(first) => :fixed(first)
    :following(wait) if id == 1 => :after_birth(wait)
    :following(wait) => :after_period(Link { leader: id - 1 - Int(leg.leader) % (id - 1), wait })
  }

  timing: Timing = match (start, pick(@endings, leg.ending)) {
    (:fixed(first), :length(length)) =>
      :from(start, :last_day(date_of(weekday_from(first) + length - 1)))
    (_, ending) => :from(start, ending)
  }

  Period(id, leg.parent, timing, @share(leg.share), ends_by: pick(@latest_last_days, leg.latest))
}

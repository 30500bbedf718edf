// Estimates how much litter is lying on a block.
import time { DayNumber }
import ./rates { History, Stretch }

// The pieces lying there at the end of `day`, or none if the block has no rate yet.
pub fn lying(history: History, day: DayNumber) -> Int? {
  claim (result is none) == (rates.overall(history.days) is none)
  claim if result is some(pieces) { pieces >= 0 }

  // Nobody is sent to a block that was fully cleaned that very day.
  claim if any haul in history.days { haul.is_full and haul.day == day } { (result else 0) == 0 }

  // If nothing has been picked up since, it's the rate times the days, to the nearest piece.
  claim if rates.overall(history.days) is some(past)
      and result is some(pieces)
      and day >= past.to
      and every haul in history.days { haul.day <= past.to } {
    -past.days() <= 2 * (pieces * past.days() - past.pieces * (day - past.to)) <= past.days()
  }

  rate = try rates.overall(history.days)
  nearest_whole(shares_lying(history, rate, day), rate.days())
}

// This counts in shares, of which a piece has `rate.days()`, so that nothing is rounded on the way.
// A pickup that finds more than was expected leaves nothing, and the litter builds up from there.
fn shares_lying(history: History, rate: Stretch, day: DayNumber) -> Int {
  claim 0 <= result <= rate.pieces * max(0, day - rate.to)
  claim if every haul in history.days { haul.day <= rate.to } {
    result == rate.pieces * max(0, day - rate.to)
  }

  var shares = 0, counted_to = rate.to
  for haul in history.days {
    if counted_to < haul.day <= day {
      fallen = rate.pieces * (haul.day - counted_to)
      shares = max(0, shares + fallen - haul.pieces * rate.days())
      counted_to = haul.day
    }
  }

  shares + rate.pieces * max(0, day - counted_to)
}

pub fn nearest_whole(shares: Int, per_piece: Int) -> Int {
  (2 * shares + per_piece) / (2 * per_piece)
}

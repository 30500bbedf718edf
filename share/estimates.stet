// Estimates how much litter is lying on a block.
part proofs/estimates

import time { DayNumber }
import ./rates { Haul, History, Stretch }

// The pieces lying there at the end of `day`, or none if the block has no rate yet.
pub fn lying(history: History, day: DayNumber) -> Int? {
  claim (result is none) == (rates.overall(history.days) is none)
  claim if result is some(pieces) { pieces >= 0 }

  // Nobody is sent to a block that was fully cleaned that very day.
  claim if any haul in history.days { haul.is_full and haul.day == day } { (result else 0) == 0 }

  // If nothing has been picked up since, it's the rate times the days, to the nearest piece.
  claim if rates.overall(history.days) is some(past)
      and result is some(pieces)
      and day >= past.to
      and every haul in history.days { haul.day <= past.to } {
    -past.days() <= 2 * (pieces * past.days() - past.pieces * (day - past.to)) <= past.days()
  }

  // In any case, it's what counting day by day comes to, to the nearest piece.
  claim if rates.overall(history.days) is some(past) and result is some(pieces) {
    is_estimate(history.days, past, day, pieces)
  }

  // Picking up litter never adds to the estimate, and never takes off more than was picked up.
  claim if rates.overall(history.days) is some(past) and result is some(pieces) and day >= past.to {
    every fallen: Int {
      if rounds_to(past.pieces * (day - past.to), past.days(), fallen) {
        fallen - rates.collected(history.days, past.to, day) <= pieces <= fallen
      }
    }
  }

  rate = try rates.overall(history.days)
  proof pickups_take_no_more(history.days, rate, day)
  nearest_whole(shares_lying(history, rate, day), rate.days())
}

// Whether there's likely more than the estimate for `day`. A partial pickup leaves some litter, so
// if one took the estimate to zero, it's too low until the next full cleaning.
pub fn is_floor(history: History, day: DayNumber) -> Bool {
  claim result == any rate: Stretch {
    rates.is_rate(history.days, rate) and has_run_out(history.days, rate, day)
  }

  left = after_each_pickup(history)
  history.days.any(haul => haul.day <= day and haul.pieces > 0 and left.get(haul.day) == 0)
}

// This counts in shares, of which a piece has `rate.days()`, so that nothing is rounded on the way.
fn shares_lying(history: History, rate: Stretch, day: DayNumber) -> Int {
  claim 0 <= result <= rate.pieces * max(0, day - rate.to)
  claim if every haul in history.days { haul.day <= rate.to } {
    result == rate.pieces * max(0, day - rate.to)
  }

  claim result == shares_day_by_day(history.days, rate, day)

  var shares = 0, counted_to = rate.to
  for haul in history.days {
    invariant shares == shares_day_by_day(history.days, rate, counted_to)
    invariant rate.to <= counted_to <= max(rate.to, day)

    if counted_to < haul.day <= day {
      proof grows_between_hauls(history.days, rate, counted_to, haul.day - 1)
      shares = shares_left_by(haul, rate, shares, counted_to)
      counted_to = haul.day
    }
  }

  proof grows_between_hauls(history.days, rate, counted_to, max(counted_to, day))
  shares + rate.pieces * max(0, day - counted_to)
}

// The estimate for each day that has had a pickup since the last full cleaning, all in one pass.
pub fn after_each_pickup(history: History) -> Map<DayNumber, Int> {
  claim every haul in history.days {
    is_estimate_if_due(history.days, haul.day, result.get(haul.day))
  }

  var by_day = Map<DayNumber, Int>()
  rate = rates.overall(history.days) else return by_day
  var shares = 0, counted_to = rate.to
  for at, haul in history.days {
    invariant shares == shares_day_by_day(history.days, rate, counted_to)
    invariant counted_to == if at == 0 { rate.to } else { max(rate.to, history.days[at - 1].day) }
    invariant every day, pieces in by_day {
      rate.to < day and is_estimate(history.days, rate, day, pieces)
    }

    invariant every done in history.days[..at] { done.day <= rate.to or by_day.has(done.day) }

    if counted_to < haul.day {
      proof grows_between_hauls(history.days, rate, counted_to, haul.day - 1)
      shares = shares_left_by(haul, rate, shares, counted_to)
      counted_to = haul.day
      by_day[haul.day] = nearest_whole(shares, rate.days())
    }
  }

  by_day
}

// A pickup that finds more than was expected leaves nothing, and the litter builds up from there.
fn shares_left_by(haul: Haul, rate: Stretch, shares: Int, counted_to: DayNumber) -> Int {
  fallen = rate.pieces * (haul.day - counted_to)
  max(0, shares + fallen - haul.pieces * rate.days())
}

pub fn nearest_whole(shares: Int, per_piece: Int) -> Int {
  claim if shares >= 0 and per_piece > 0 { rounds_to(shares, per_piece, result) }

  (2 * shares + per_piece) / (2 * per_piece)
}

// ## The rule in NOTES.md, for the claims

pub spec fn is_estimate(hauls: [Haul], rate: Stretch, day: Int, pieces: Int) -> Bool {
  rounds_to(shares_day_by_day(hauls, rate, day), rate.to - rate.from, pieces)
}

// Whether some day after the last full cleaning had a partial pickup, and ended with an estimate
// of 0.
pub spec fn has_run_out(hauls: [Haul], rate: Stretch, today: Int) -> Bool {
  any day: Int {
    rate.to < day <= today
      and rates.collected(hauls, day - 1, day) > 0
      and is_estimate(hauls, rate, day, 0)
  }
}

// A day is due an estimate if there's a rate, and it's after the last full cleaning.
pub spec fn is_estimate_if_due(hauls: [Haul], day: Int, found: Int?) -> Bool {
  match found {
    some(pieces) => any rate: Stretch {
      rates.is_rate(hauls, rate) and rate.to < day and is_estimate(hauls, rate, day, pieces)
    }
    none => every rate: Stretch {
      if rates.is_rate(hauls, rate) { day <= rate.to }
    }
  }
}

// Each day after the last full cleaning adds a day's litter, and then that day's pickups take what
// they found, or all that there is.
pub spec fn shares_day_by_day(hauls: [Haul], rate: Stretch, day: Int) -> Int {
  decreases max(0, day - rate.to)

  if day <= rate.to { return 0 }
  taken = rates.collected(hauls, day - 1, day) * (rate.to - rate.from)
  max(0, shares_day_by_day(hauls, rate, day - 1) + rate.pieces - taken)
}

// A half is rounded up.
pub spec fn rounds_to(shares: Int, per_piece: Int, pieces: Int) -> Bool {
  -per_piece < 2 * (pieces * per_piece - shares) <= per_piece
}

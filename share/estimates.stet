// Estimates how much litter is lying on a block.
part proofs/estimates

import time { DayNumber }
import ./rates { Buildup, Haul, History }
import ./rounding

// An estimate supposes that litter has fallen at `rate` since the last full cleaning. The rate may
// have been measured up to an earlier one.
pub data Pace { rate: Buildup, since: DayNumber }

// The pieces lying there at the end of `day`.
pub fn lying(history: History, pace: Pace, day: DayNumber) -> Int {
  proved require rates.is_last_cleaning(history.days, pace.since)

  spec past = pace.rate
  spec fallen_shares = past.pieces * (day - pace.since)
  claim result >= 0

  // Nobody is sent to a block that was fully cleaned that very day.
  claim if any haul in history.days { haul.is_full and haul.day == day } { result == 0 }

  // If nothing has been picked up since, it's the rate times the days, to the nearest piece.
  claim if day >= pace.since and every haul in history.days { haul.day <= pace.since } {
    -past.days() <= 2 * (result * past.days() - fallen_shares) <= past.days()
  }

  // In any case, it's what counting day by day comes to, to the nearest piece.
  claim is_estimate(history.days, pace, day, result)

  // Picking up litter never adds to the estimate, and never takes off more than was picked up.
  claim if day >= pace.since {
    every fallen: Int {
      if rounding.rounds_to(fallen_shares, past.days(), fallen) {
        fallen - rates.collected(history.days, pace.since, day) <= result <= fallen
      }
    }
  }

  prove day <= pace.since or not rates.is_cleaned_on(history.days, day)
  proof pickups_take_no_more(history.days, pace, day)
  rounding.nearest_whole(shares_lying(history, pace, day), pace.rate.days())
}

// Whether there's likely more than the estimate for `day`. A partial pickup leaves some litter, so
// if one took the estimate to zero, it's too low until the next full cleaning.
pub fn is_floor(history: History, pace: Pace, day: DayNumber) -> Bool {
  claim result == has_run_out(history.days, pace, day)

  left = after_each_pickup(history, pace)
  history.days.any(haul => haul.day <= day and haul.pieces > 0 and left.get(haul.day) == 0)
}

// The estimate for each day that has had a pickup since the last full cleaning.
pub fn after_each_pickup(history: History, pace: Pace) -> Map<DayNumber, Int> {
  claim every haul in history.days {
    is_estimate_if_due(history.days, pace, haul.day, result.get(haul.day))
  }

  Map.of(levels(history, pace), level => (level.day, level.pieces(pace)))
}

fn shares_lying(history: History, pace: Pace, day: DayNumber) -> Int {
  claim 0 <= result <= pace.rate.pieces * max(0, day - pace.since)
  claim if every haul in history.days { haul.day <= pace.since } {
    result == pace.rate.pieces * max(0, day - pace.since)
  }

  claim result == shares_day_by_day(history.days, pace, day)

  latest = levels(history, pace).last_where(level => level.day <= day) else Level.clean(pace)
  proof grows_between_hauls(history.days, pace, latest.day, max(latest.day, day))
  latest.shares_by(max(latest.day, day), pace)
}

// ## The walk through the pickups

// What's lying there at the end of a day. It's counted in shares, of which a piece has
// `rate.days()`, so that nothing is rounded on the way.
data Level { day: DayNumber, shares: Int }

fn Level.clean(pace: Pace) -> Level { Level { day: pace.since, shares: 0 } }

fn Level.pieces(self, pace: Pace) -> Int { rounding.nearest_whole(@shares, pace.rate.days()) }

// What it grows to by a later day, if nothing is picked up.
fn Level.shares_by(self, day: DayNumber, pace: Pace) -> Int {
  @shares + pace.rate.pieces * (day - @day)
}

// The level after each pickup since the last full cleaning, oldest first.
fn levels(history: History, pace: Pace) -> List<Level> {
  claim result.map(it => it.day) == history.days.map(it => it.day).filter(day => day > pace.since)
  claim every level in result {
    level.shares == shares_day_by_day(history.days, pace, level.day)
  }

  var found = List<Level>(), level = Level.clean(pace)
  for at, haul in history.days {
    invariant level.shares == shares_day_by_day(history.days, pace, level.day)
    invariant level.day
      == if at == 0 { pace.since } else { max(pace.since, history.days[at - 1].day) }

    invariant every it in found { it.shares == shares_day_by_day(history.days, pace, it.day) }

    if haul.day <= pace.since { continue }
    proof grows_between_hauls(history.days, pace, level.day, haul.day - 1)

    // A pickup that finds more than was expected leaves nothing, and litter builds up from there.
    shares = max(0, level.shares_by(haul.day, pace) - haul.pieces * pace.rate.days())
    level = Level { day: haul.day, shares }
    found.push(level)
  }

  found
}

// ## The rule in NOTES.md, for the claims

pub spec fn is_estimate(hauls: [Haul], pace: Pace, day: Int, pieces: Int) -> Bool {
  rounding.rounds_to(shares_day_by_day(hauls, pace, day), pace.rate.to - pace.rate.from, pieces)
}

// Whether some day after the last full cleaning had a partial pickup, and ended with an estimate
// of 0.
pub spec fn has_run_out(hauls: [Haul], pace: Pace, today: Int) -> Bool {
  any day: Int {
    pace.since < day <= today
      and rates.collected(hauls, day - 1, day) > 0
      and is_estimate(hauls, pace, day, 0)
  }
}

// A day is due an estimate if it's after the last full cleaning.
pub spec fn is_estimate_if_due(hauls: [Haul], pace: Pace, day: Int, found: Int?) -> Bool {
  match found {
    some(pieces) => pace.since < day and is_estimate(hauls, pace, day, pieces)
    none => day <= pace.since
  }
}

// Each day after the last full cleaning adds a day's litter, and then that day's pickups take what
// they found, or all that there is.
pub spec fn shares_day_by_day(hauls: [Haul], pace: Pace, day: Int) -> Int {
  decreases max(0, day - pace.since)
  claim 0 <= result <= pace.rate.pieces * max(0, day - pace.since)

  if day <= pace.since { return 0 }
  taken = rates.collected(hauls, day - 1, day) * (pace.rate.to - pace.rate.from)
  max(0, shares_day_by_day(hauls, pace, day - 1) + pace.rate.pieces - taken)
}

// How a block stands today, and how it compares with its neighbors.
import time { DayNumber }
import ./estimates
import ./rates { History, Stretch }
import ./sawtooth { Tooth }

pub const days_until_neglected = 60

// How far back the small charts go. It's long enough to show a block that has been neglected.
pub const recent_days = 150

// `cleaned_on` is the day of the last full cleaning, and `lying` is the estimate for `today`.
pub data Reading {
  today: DayNumber,
  cleaned_on: DayNumber?,
  rate: Stretch?,
  lying: Int?,
  teeth: List<Tooth>,
}

pub fn Reading.new(history: History, today: DayNumber) -> Reading {
  Reading {
    today,
    cleaned_on: history.days.last_where(haul => haul.is_full)?.day,
    rate: rates.overall(history.days),
    lying: estimates.lying(history, today),
    teeth: sawtooth.teeth(history),
  }
}

pub fn Reading.days_since_clean(self) -> Int? {
  cleaned_on = try @cleaned_on

  // A cleaning can be ahead of today if the leader has just moved the time zone west.
  max(0, @today - cleaned_on)
}

pub fn Reading.is_neglected(self) -> Bool {
  @days_since_clean() is some(days) and days >= days_until_neglected
}

// A median is halfway between two rates, which are the same one if the number of rates is odd. It
// keeps them whole, since in floating point 1.5 × 1.1 is more than 1.65.
pub data Median { lower: Stretch, upper: Stretch }

pub fn Median.per_day(self) -> F64 { (@lower.per_day() + @upper.per_day()) / 2.0 }

// `typical` is the neighborhood's `typical_rate`.
pub fn Reading.is_fast(self, typical: Median?) -> Bool {
  rate = @rate else return false
  Median { lower, upper } = typical else return false
  median_pieces = i128(lower.pieces) * upper.days() + i128(upper.pieces) * lower.days()
  median_days = 2 * lower.days() * upper.days()
  rate.pieces >= rate.days()
    and 2 * i128(rate.pieces) * median_days >= 3 * median_pieces * rate.days()
}

// The median rate of the blocks that have one.
pub fn typical_rate(all: [Reading]) -> Median? {
  var known = all.filter_map(reading => reading.rate)
  if known.is_empty() { return none }
  known.sort_with((a, b) => a.is_slower_than(b))
  Median { lower: known[(known.size - 1) / 2], upper: known[known.size / 2] }
}

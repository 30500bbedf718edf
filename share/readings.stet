// How a block stands today, and how it compares with its neighbors.
import time { DayNumber }
import ./estimates
import ./rates { History, Stretch }
import ./sawtooth { Tooth }

pub const days_until_neglected = 60

// How far back the small charts go. It's long enough to show a block that has been neglected.
pub const recent_days = 150

// `cleaned_on` is the day of the last full cleaning, and `lying` is the estimate for `today`.
pub data Reading {
  today: DayNumber,
  cleaned_on: DayNumber?,
  rate: Stretch?,
  lying: Int?,
  teeth: List<Tooth>,
}

pub fn Reading.new(history: History, today: DayNumber) -> Reading {
  Reading {
    today,
    cleaned_on: history.days.last_where(haul => haul.is_full)?.day,
    rate: rates.overall(history.days),
    lying: estimates.lying(history, today),
    teeth: sawtooth.teeth(history),
  }
}

pub fn Reading.days_since_clean(self) -> Int? {
  cleaned_on = try @cleaned_on

  // A cleaning can be ahead of today if the leader has just moved the time zone west.
  max(0, @today - cleaned_on)
}

pub fn Reading.is_neglected(self) -> Bool {
  @days_since_clean() is some(days) and days >= days_until_neglected
}

// `typical` is the neighborhood's `typical_rate`.
pub fn Reading.is_fast(self, typical: F64?) -> Bool {
  @rate is some(rate) and typical is some(median) and rate.per_day() >= max(1.0, 1.5 * median)
}

// The median rate of the blocks that have one.
pub fn typical_rate(all: [Reading]) -> F64? {
  var per_day = all.filter_map(reading => reading.rate?.per_day())
  if per_day.is_empty() { return none }
  per_day.sort_with((a, b) => a < b)
  (per_day[(per_day.size - 1) / 2] + per_day[per_day.size / 2]) / 2.0
}

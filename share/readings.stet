// How a block stands today, and how it compares with its neighbors.
part proofs/readings

import time { DayNumber }
import ./estimates { Pace }
import ./periods
import ./rates { Buildup, Haul, History }
import ./sawtooth { Tooth }

pub const days_until_neglected = 60

// How far back the small charts go. It's long enough to show a block that has been neglected.
pub const recent_days = 150

// `started_on` and `cleaned_on` are the days of the first and last full cleanings, and `lying` is
// the estimate for `today`. `is_floor` says that there's likely more than that. `changes` has
// the days of the block's street changes, oldest first.
pub data Reading {
  today: DayNumber,
  started_on: DayNumber?,
  cleaned_on: DayNumber?,
  changes: List<DayNumber>,
  rate: Buildup?,
  is_still_measuring: Bool,
  lying: Int?,
  is_floor: Bool,
  teeth: List<Tooth>,
}

pub fn Reading.new(history: History, today: DayNumber, changes: [DayNumber] = []) -> Reading {
  claim result.today == today and result.changes == changes and result.has_figures_of(history.days)
  claim sawtooth.is_chart_of(history.days, result.pace(), result.teeth)

  (rate, cleaned_on) = (periods.block_rate(history, changes), history.cleaned_on())
  pace = pace_of(rate, cleaned_on)
  Reading {
    today,
    started_on: history.days.first_where(haul => haul.is_full)?.day,
    cleaned_on,
    changes: copy changes,
    rate,
    is_still_measuring: rate is not none
      and not changes.is_empty()
      and not periods.is_last_measured(history, changes),
    lying: if pace is some(known) { estimates.lying(history, known, today) } else { none },
    is_floor: pace is some(known) and estimates.is_floor(history, known, today),
    teeth: sawtooth.teeth(history, pace),
  }
}

fn pace_of(rate: Buildup?, cleaned_on: DayNumber?) -> Pace? {
  Pace { rate: try rate, since: try cleaned_on }
}

pub fn Reading.days_since_clean(self) -> Int? {
  cleaned_on = try @cleaned_on

  // A cleaning can be ahead of today if the leader has just moved the time zone west.
  max(0, @today - cleaned_on)
}

pub fn Reading.is_neglected(self) -> Bool {
  claim result == (@cleaned_on is some(day) and day + 60 <= @today)

  @days_since_clean() is some(days) and days >= days_until_neglected
}

// A median is halfway between two rates, which are the same one if the number of rates is odd. It
// keeps them whole, since in floating point 1.5 × 1.1 is more than 1.65.
pub data Median { lower: Buildup, upper: Buildup }

pub fn Median.per_day(self) -> F64 { (@lower.per_day() + @upper.per_day()) / 2.0 }

// `typical` is the neighborhood's `typical_rate`.
pub fn Reading.is_fast(self, typical: Median?) -> Bool {
  // It gets at least a piece a day, and at least one and a half times the median.
  claim result
    == (@rate is some(own)
      and typical is some(median)
      and Fraction.of(own).is_at_least(Fraction { over: 1, under: 1 })
      and Fraction.of(own).is_at_least(median.exactly().times(3, 2)))

  rate = @rate else return false
  Median { lower, upper } = typical else return false
  median_pieces = i128(lower.pieces) * upper.days() + i128(upper.pieces) * lower.days()
  median_days = 2 * lower.days() * upper.days()
  rate.pieces >= rate.days()
    and 2 * i128(rate.pieces) * median_days >= 3 * median_pieces * rate.days()
}

// The median rate of the blocks that have one.
pub fn typical_rate(all: [Reading]) -> Median? {
  claim is_median_of(all, result)

  spec rated = all.filter_map(reading => reading.rate)
  var known = all.filter_map(reading => reading.rate)
  if known.is_empty() { return none }
  known.sort_with((a, b) => a.is_slower_than(b))
  proof sorting_gives_rank(rated, known, (known.size - 1) / 2)
  proof sorting_gives_rank(rated, known, known.size / 2)
  Median { lower: known[(known.size - 1) / 2], upper: known[known.size / 2] }
}

// A block is never called fast while a dirtier one isn't.
pub proof fn dirtier_is_fast_too(one: Reading, other: Reading, typical: Median?) {
  claim if one.is_fast(typical)
      and one.rate is some(rate)
      and other.rate is some(others)
      and Fraction.of(others).is_at_least(Fraction.of(rate)) {
    other.is_fast(typical)
  }
}

// A block never shows a plain 0 if its last pickup left some litter.
pub proof fn plain_zero_means_clean(hauls: [Haul], reading: Reading) {
  require reading.has_figures_of(hauls)
  claim if reading.lying == 0 and not reading.is_floor {
    reading.cleaned_on is some(day) and rates.collected(hauls, day, reading.today) == 0
  }

  if reading.pace() is some(pace) { estimates.zero_has_run_out(hauls, pace, reading.today) }
}

// ## For the claims

// Whether its first and last full cleanings, its rate and its estimate are the ones that these
// hauls and its street changes give.
pub spec fn Reading.has_figures_of(self, hauls: [Haul]) -> Bool {
  has_cleanings = match @cleaned_on {
    some(last) => rates.is_last_cleaning(hauls, last)
      and @started_on is some(first)
      and rates.is_first_cleaning(hauls, first)
    none => @started_on is none and every day: Int { not rates.is_cleaned_on(hauls, day) }
  }

  has_cleanings and match @rate {
    some(rate) => periods.is_block_rate(hauls, @changes, rate)
      and @is_still_measuring
        == (@changes.size > 0 and not periods.is_measured(hauls, @changes, @changes.size))
      and @pace() is some(pace)
      and @lying is some(pieces)
      and estimates.is_estimate(hauls, pace, @today, pieces)
      and @is_floor == estimates.has_run_out(hauls, pace, @today)
    none => @lying is none
      and not @is_floor
      and not @is_still_measuring
      and every rate: Buildup { not rates.is_rate(hauls, rate) }
  }
}

pub spec fn Reading.pace(self) -> Pace? { Pace { rate: try @rate, since: try @cleaned_on } }

spec data Fraction { over: Int, under: Int }

spec fn Fraction.of(rate: Buildup) -> Fraction {
  Fraction { over: rate.pieces, under: rate.to - rate.from }
}

spec fn Fraction.plus(self, other: Fraction) -> Fraction {
  Fraction { over: @over * other.under + other.over * @under, under: @under * other.under }
}

spec fn Fraction.times(self, over: Int, under: Int) -> Fraction {
  Fraction { over: @over * over, under: @under * under }
}

spec fn Fraction.is_at_least(self, other: Fraction) -> Bool {
  @over * other.under >= other.over * @under
}

spec fn Median.exactly(self) -> Fraction {
  Fraction.of(@lower).plus(Fraction.of(@upper)).times(1, 2)
}

pub spec fn is_median_of(all: [Reading], typical: Median?) -> Bool {
  median = typical else return every reading in all { reading.rate is none }
  rated = all.filter_map(reading => reading.rate)
  has_rank(rated, median.lower, (rated.size - 1) / 2)
    and has_rank(rated, median.upper, rated.size / 2)
}

// Whether `rate` would be at the index `rank`, if the rates were lined up from the slowest.
spec fn has_rank(rated: [Buildup], rate: Buildup, rank: Int) -> Bool {
  slower = rated.count(other => not Fraction.of(other).is_at_least(Fraction.of(rate)))
  no_faster = rated.count(other => Fraction.of(rate).is_at_least(Fraction.of(other)))
  slower <= rank < no_faster
}

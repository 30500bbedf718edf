// A block's street changes cut its history into periods, which say whether each change worked.
// `changes` is always their days, oldest first.
import time { DayNumber }
import ./rates { Buildup, Haul, History }
import ./rounding

pub const days_to_measure = 14

// The period before each change, and then the one after the last. A period's stretches join end to
// end, so it's given as one buildup, or as none if it has no stretches.
pub fn cut(history: History, changes: [DayNumber]) -> List<Buildup?> {
  claim are_periods(history.days, changes, result)

  List.filled_by(changes.size + 1, at => period_at(history.days, changes, at))
}

fn period_at(hauls: [Haul], changes: [DayNumber], at: Int) -> Buildup? {
  require 0 <= at <= changes.size
  claim is_period(hauls, changes, at, result)

  rates.overall(hauls.filter(haul => {
    (at == 0 or haul.day >= changes[at - 1]) and (at == changes.size or haul.day <= changes[at])
  }))
}

// The period, if it's long enough to have a rate.
pub fn measured(period: Buildup?) -> Buildup? {
  claim result == if period is some(known) and known.to - known.from >= 14 { period } else { none }

  known = try period
  if known.days() >= days_to_measure { known } else { none }
}

// The latest measured period, or else all of the block's stretches.
pub fn block_rate(history: History, changes: [DayNumber]) -> Buildup? {
  claim if result is some(rate) { is_block_rate(history.days, changes, rate) }

  // Street changes never take away a rate, and a block that has none pools all of its stretches.
  claim (result is not none) == any a in history.days {
    any b in history.days { a.is_full and b.is_full and a.day < b.day }
  }

  claim if changes.is_empty() { result == rates.overall(history.days) }

  for at in reverse 0..changes.size + 1 {
    if measured(period_at(history.days, changes, at)) is some(rate) { return rate }
  }

  rates.overall(history.days)
}

// Whether a block's rate pools all of its stretches, because no period is measured. The rate itself
// shows that. A measured period is long enough and has no change inside it, and if the pooled
// stretches were like that too, they'd be a measured period.
pub fn is_pooled(rate: Buildup, changes: [DayNumber]) -> Bool {
  measured(rate) is none or is_split(rate, changes)
}

pub proof fn pooled_means_none_measured(hauls: [Haul], changes: [DayNumber], rate: Buildup) {
  require are_in_order(changes) and is_block_rate(hauls, changes, rate)
  claim is_pooled(rate, changes)
    == every at in 0..=changes.size { not is_measured(hauls, changes, at) }
}

pub fn is_last_measured(history: History, changes: [DayNumber]) -> Bool {
  claim result == is_measured(history.days, changes, changes.size)

  measured(period_at(history.days, changes, changes.size)) is not none
}

// Whether a change falls strictly inside it. A stretch that's split is in no period.
pub fn is_split(buildup: Buildup, changes: [DayNumber]) -> Bool {
  changes.any(day => buildup.from < day < buildup.to)
}

// Every stretch counts whole in exactly one period, or in none if a change falls inside it.
pub proof fn counts_once(hauls: [Haul], changes: [DayNumber], all: [Buildup?], stretch: Buildup) {
  require are_in_order(changes) and are_periods(hauls, changes, all)
  require rates.is_stretch(hauls, stretch)
  claim if is_split(stretch, changes) {
    every period in all { not shares_a_day(period, stretch) }
  } else {
    any at in 0..all.size {
      all[at] is some(period)
        and period.from <= stretch.from
        and stretch.to <= period.to
        and every other in 0..all.size { other == at or not shares_a_day(all[other], stretch) }
    }
  }

  at = changes.partition_point(day => day <= stretch.from)
  prove is_split(stretch, changes) or is_within(changes, at, stretch.from, stretch.to)
}

// ## Whether a change worked

// The periods just before and just after a change.
pub data Comparison { before: Buildup?, after: Buildup? }

pub type Verdict = not_enough | up_from_zero | same | down(percent: Int) | up(percent: Int)

pub fn Comparison.verdict(self) -> Verdict {
  claim (result is :not_enough) == (measured(@before) is none or measured(@after) is none)
  claim if measured(@before) is some(was) and measured(@after) is some(now) {
    is_verdict(was, now, result)
  }

  // The city is never told that litter fell when it rose, or that more than all of it went.
  claim if result is :down(percent) {
    1 <= percent <= 100 and @before is some(was) and @after is some(now) and now.is_slower_than(was)
  }

  claim if result is :up(percent) {
    1 <= percent and @before is some(was) and @after is some(now) and was.is_slower_than(now)
  }

  (some(was), some(now)) = (measured(@before), measured(@after)) else return :not_enough
  if was.pieces == 0 {
    return if now.pieces == 0 { :same } else { :up_from_zero }
  }

  // Both rates are put over the same number of days, so that only the percentage is rounded.
  (earlier, later) = (i128(was.pieces) * now.days(), i128(now.pieces) * was.days())
  difference = if later < earlier { earlier - later } else { later - earlier }
  percent = Int((200 * difference + earlier) / (2 * earlier))
  if percent == 0 { :same } else if later < earlier { :down(percent) } else { :up(percent) }
}

pub fn Verdict.words(self) -> Text {
  match self {
    :not_enough => "Not enough cleanings"
    :up_from_zero => "Up from 0"
    :same => "About the same"
    :down(percent) => "Down {percent}%"
    :up(percent) => "Up {percent.with_commas()}%"
  }
}

// ## The rules in NOTES.md, for the claims

pub spec fn are_in_order(changes: [DayNumber]) -> Bool {
  every j in 0..changes.size {
    every i in 0..j { changes[i] < changes[j] }
  }
}

spec fn shares_a_day(period: Buildup?, stretch: Buildup) -> Bool {
  period is some(known) and known.from < stretch.to and stretch.from < known.to
}

// Whether those days start on or after the change before the period, and end on or before its next.
spec fn is_within(changes: [DayNumber], at: Int, from: Int, to: Int) -> Bool {
  (at <= 0 or changes.get(at - 1) is some(day) and day <= from)
    and (at >= changes.size or changes.get(at) is some(day) and to <= day)
}

// It runs from the period's first full cleaning through its last, and counts just those pieces.
pub spec fn is_period(hauls: [Haul], changes: [DayNumber], at: Int, found: Buildup?) -> Bool {
  match found {
    some(period) => rates.is_between_cleanings(hauls, period)
      and is_within(changes, at, period.from, period.to)
      and every day: Int {
        if rates.is_cleaned_on(hauls, day) and is_within(changes, at, day, day) {
          period.from <= day <= period.to
        }
      }
    none => not covers(hauls, changes, at, 1)
  }
}

pub spec fn are_periods(hauls: [Haul], changes: [DayNumber], all: [Buildup?]) -> Bool {
  all.size == changes.size + 1 and every at, period in all { is_period(hauls, changes, at, period) }
}

// Whether the period has two full cleanings that are at least that many days apart.
spec fn covers(hauls: [Haul], changes: [DayNumber], at: Int, days: Int) -> Bool {
  any from: Int {
    any to: Int {
      rates.is_cleaned_on(hauls, from)
        and rates.is_cleaned_on(hauls, to)
        and to - from >= days
        and is_within(changes, at, from, to)
    }
  }
}

pub spec fn is_measured(hauls: [Haul], changes: [DayNumber], at: Int) -> Bool {
  covers(hauls, changes, at, 14)
}

pub spec fn is_block_rate(hauls: [Haul], changes: [DayNumber], rate: Buildup) -> Bool {
  is_latest = any at in 0..=changes.size {
    is_period(hauls, changes, at, rate)
      and rate.to - rate.from >= 14
      and every later in at + 1..=changes.size { not is_measured(hauls, changes, later) }
  }

  is_pooled = rates.is_rate(hauls, rate)
    and every at in 0..=changes.size { not is_measured(hauls, changes, at) }
  is_latest or is_pooled
}

spec fn is_verdict(was: Buildup, now: Buildup, verdict: Verdict) -> Bool {
  // The later rate, less the earlier, is `gain / whole` percent of the earlier.
  whole = was.pieces * (now.to - now.from)
  gain = 100 * (now.pieces * (was.to - was.from) - whole)
  match verdict {
    :not_enough => false
    :up_from_zero => was.pieces == 0 and now.pieces > 0
    :same => (was.pieces == 0 and now.pieces == 0) or -whole < 2 * gain < whole
    :down(percent) => percent >= 1 and rounding.rounds_to(-gain, whole, percent)
    :up(percent) => percent >= 1 and rounding.rounds_to(gain, whole, percent)
  }
}

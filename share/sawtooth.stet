// The shape of a block's chart, which climbs as litter falls and drops at each pickup.
part proofs/sawtooth

import time { DayNumber }
import ./estimates { Pace }
import ./rates { Buildup, Haul, History }
import ./rounding

// A pickup, and the pieces that were left after it. That's unknown for a partial pickup before the
// first full cleaning, or while the block has no rate.
pub data Tooth { haul: Haul, left: Int? }

// A corner of the chart's line.
pub data Point { day: Int, pieces: Int }

// `pace` is none if the block has no rate. It only sets the heights since the last full cleaning.
pub fn teeth(history: History, pace: Pace?) -> List<Tooth> {
  proved require match pace {
    some(known) => rates.is_last_cleaning(history.days, known.since)
    none => every whole: Buildup { not rates.is_rate(history.days, whole) }
  }

  claim result.map(tooth => tooth.haul) == history.days
  claim is_chart_of(history.days, pace, result)
  claim every tooth in result { (tooth.left else 0) >= 0 }

  stretch_from = Map.of(history.stretches(), stretch => (stretch.from, stretch))
  estimated = if pace is some(known) {
    estimates.after_each_pickup(history, known)
  } else {
    Map<DayNumber, Int>()
  }

  var found = List<Tooth>(), cleaned_on: DayNumber? = none, collected = 0
  for at, haul in history.days {
    // Each tooth's height is settled as it's added.
    invariant every tooth in found { has_right_height(history.days, pace, tooth) }
    invariant match cleaned_on {
      some(start) => rates.is_cleaned_on(history.days, start)
        and at > 0
        and start <= history.days[at - 1].day
        and collected == rates.collected(history.days, start, history.days[at - 1].day)
        and every i in 0..at {
          if history.days[i].is_full { history.days[i].day <= start }
        }
      none => every i in 0..at { not history.days[i].is_full }
    }

    if haul.is_full {
      (cleaned_on, collected) = (haul.day, 0)
      found.push(Tooth { haul, left: 0 })
    } else if cleaned_on is some(start) {
      collected += haul.pieces
      proof rates.collected_through_next(history, start, at)
      left: Int? = match stretch_from.get(start) {
        some(stretch) => left_within(stretch, haul.day, collected)
        none => estimated.get(haul.day)
      }

      prove if stretch_from.get(start) is some(stretch) {
        rates.is_stretch(history.days, stretch) and stretch.from == start
      }

      prove start < haul.day and collected == rates.collected(history.days, start, haul.day)
      prove if stretch_from.get(start) is some(stretch) { haul.day < stretch.to }
      prove if stretch_from.get(start) is some(stretch) {
        left is some(n) and is_left_within(history.days, stretch, haul.day, n)
      } by {
        if stretch_from.get(start) is some(stretch) {
          left_within_is_right(history.days, stretch, haul.day, collected)
        }
      }

      prove has_right_height(history.days, pace, Tooth { haul, left })
      found.push(Tooth { haul, left })
    } else {
      found.push(Tooth { haul, left: none })
    }
  }

  proof has_every_day(history, pace, found)
  found
}

// A finished stretch is drawn at its own rate, so that it ends at just what was found.
fn left_within(stretch: Buildup, day: DayNumber, collected: Int) -> Int {
  claim if day >= stretch.from {
    rounding.rounds_to(
      max(0, stretch.pieces * (day - stretch.from) - collected * stretch.days()),
      stretch.days(),
      result,
    )
  }

  fallen = rounding.nearest_whole(stretch.pieces * (day - stretch.from), stretch.days())
  max(0, fallen - collected)
}

// The line through the teeth whose heights are known.
pub fn outline(drawn: [Tooth]) -> List<Point> {
  // It touches the foot of each of those teeth, and drops there by just that day's haul.
  spec known = drawn.filter(tooth => tooth.left is not none)
  claim result.size == max(0, 2 * known.size - 1)
  claim every i, tooth in known {
    result[2 * i].day == tooth.haul.day and result[2 * i].pieces == tooth.left
  }

  claim every i in 1..known.size {
    result[2 * i - 1].day == result[2 * i].day
      and result[2 * i - 1].pieces - result[2 * i].pieces == known[i].haul.pieces
  }

  var points = List<Point>()
  for at, tooth in drawn {
    spec done = drawn[..at].filter(it => it.left is not none)

    invariant points.size == 2 * done.size

    left = tooth.left else continue
    points.push(Point { day: tooth.haul.day, pieces: left + tooth.haul.pieces })
    points.push(Point { day: tooth.haul.day, pieces: left })
  }

  // Nobody knows how the first haul built up, so the line starts below it.
  if not points.is_empty() { _ = points.remove(0) }
  points
}

// The teeth from `day` on, and the one before, from which the line comes in.
pub fn since(all: [Tooth], day: Int) -> List<Tooth> {
  claim result.size <= all.size and result == all[all.size - result.size..]
  claim if all.sorted((a, b) => a.haul.day < b.haul.day) {
    (every i in 1..result.size { result[i].haul.day >= day })
      and (result.size == all.size or result.first() is some(first) and first.haul.day < day)
  }

  all[max(0, all.partition_point(tooth => tooth.haul.day < day) - 1)..]
}

// ## What a chart should show, for the claims

pub spec fn is_chart_of(hauls: [Haul], pace: Pace?, drawn: [Tooth]) -> Bool {
  are_right(hauls, pace, drawn) and every day: DayNumber { is_shown(hauls, drawn, day) }
}

pub spec fn is_chart_since(hauls: [Haul], pace: Pace?, drawn: [Tooth], first_day: Int) -> Bool {
  are_right(hauls, pace, drawn)
    and every day: DayNumber { day < first_day or is_shown(hauls, drawn, day) }
}

spec fn is_shown(hauls: [Haul], drawn: [Tooth], day: Int) -> Bool {
  not rates.has_pickup_on(hauls, day) or any tooth in drawn { tooth.haul.day == day }
}

spec fn are_right(hauls: [Haul], pace: Pace?, drawn: [Tooth]) -> Bool {
  are_in_order = every j in 0..drawn.size {
    every i in 0..j { drawn[i].haul.day < drawn[j].haul.day }
  }

  are_in_order and every tooth in drawn {
    rates.is_whole_day(hauls, tooth.haul) and has_right_height(hauls, pace, tooth)
  }
}

spec fn has_right_height(hauls: [Haul], pace: Pace?, tooth: Tooth) -> Bool {
  day = tooth.haul.day
  if tooth.haul.is_full { return tooth.left == 0 }
  match tooth.left {
    some(left) => (any stretch: Buildup {
      rates.is_stretch(hauls, stretch) and is_left_within(hauls, stretch, day, left)
    })
      or (pace is some(known)
        and known.since < day
        and estimates.is_estimate(hauls, known, day, left))
    none => every rate: Buildup {
      if rates.is_rate(hauls, rate) { day < rate.from }
    }
  }
}

// It's what had fallen by then at the stretch's own rate, less what had been picked up.
spec fn is_left_within(hauls: [Haul], stretch: Buildup, day: Int, left: Int) -> Bool {
  (fallen, taken) =
    (stretch.pieces * (day - stretch.from), rates.collected(hauls, stretch.from, day))
  stretch.from < day < stretch.to
    and rounding.rounds_to(max(0, fallen - taken * stretch.days()), stretch.days(), left)
}

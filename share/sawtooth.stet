// The shape of a block's chart, which climbs as litter falls and drops at each pickup.
import time { DayNumber }
import ./estimates
import ./rates { Haul, History, Stretch }

// A pickup, and the pieces that were left after it. That's unknown for a partial pickup before the
// first full cleaning, or while the block has no rate.
pub data Tooth { haul: Haul, left: Int? }

// A corner of the chart's line.
pub data Point { day: Int, pieces: Int }

pub fn teeth(history: History) -> List<Tooth> {
  stretch_from = Map.of(history.stretches(), stretch => (stretch.from, stretch))
  var found = List<Tooth>(), cleaned_on: DayNumber? = none, collected = 0
  for haul in history.days {
    if haul.is_full {
      (cleaned_on, collected) = (haul.day, 0)
      found.push(Tooth { haul, left: 0 })
    } else if cleaned_on is some(start) {
      collected += haul.pieces
      left: Int? = match stretch_from.get(start) {
        some(stretch) => left_within(stretch, haul.day, collected)
        none => estimates.lying(history, haul.day)
      }

      found.push(Tooth { haul, left })
    } else {
      found.push(Tooth { haul, left: none })
    }
  }

  found
}

// A finished stretch is drawn at its own rate, so that it ends at just what was found.
fn left_within(stretch: Stretch, day: DayNumber, collected: Int) -> Int {
  fallen = estimates.nearest_whole(stretch.pieces * (day - stretch.from), stretch.days())
  max(0, fallen - collected)
}

// The line through the teeth whose heights are known.
pub fn outline(drawn: [Tooth]) -> List<Point> {
  var points = List<Point>()
  for tooth in drawn {
    left = tooth.left else continue
    points.push(Point { day: tooth.haul.day, pieces: left + tooth.haul.pieces })
    points.push(Point { day: tooth.haul.day, pieces: left })
  }

  // Nobody knows how the first haul built up, so the line starts below it.
  if not points.is_empty() { _ = points.remove(0) }
  points
}

// The teeth from `day` on, and the one before, from which the line comes in.
pub fn since(all: [Tooth], day: Int) -> List<Tooth> {
  all[max(0, all.partition_point(tooth => tooth.haul.day < day) - 1)..]
}

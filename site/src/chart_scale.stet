// Where things go on a sawtooth chart.
import time { Date, DayNumber }
import ../../share/readings { Reading }
import ../../share/sawtooth { Point }

// A chart covers the `days` that end with `today`, and from no pieces up to `top`.
pub data Scale { today: DayNumber, days: Int, top: Int }

// A scale that fits all of these blocks' lines. A first haul isn't part of a line, since months of
// backlog would flatten everything else.
pub fn Scale.new(blocks: [Reading], today: DayNumber, days: Int) -> Scale {
  shown = blocks.flat_map(reading => line(reading)).filter(point => point.day >= today - days)
  Scale { today, days, top: round_above(shown.map(point => point.pieces).max() else 0) }
}

// The least round number that's at least `pieces`. Its half is whole too.
fn round_above(pieces: Int) -> Int {
  var unit = 10
  loop {
    for multiple in [1, 2, 3, 4, 5, 6, 8] {
      if multiple * unit >= pieces { return multiple * unit }
    }

    unit *= 10
  }
}

expect [0, 10, 11, 150, 801].map(round_above) == [10, 10, 20, 200, 1000]

// A block's whole line, which ends at today's estimate.
pub fn line(reading: Reading) -> List<Point> {
  claim every point in result { point.day <= reading.today }
  claim if reading.lying is some(pieces) { result.last() == Point { day: reading.today, pieces } }

  // Unless a report is ahead of today, it has each corner of the outline, and no others on the way.
  claim if sawtooth.outline(reading.teeth) returns corners
      and every corner in corners { corner.day <= reading.today } {
    result.size == corners.size + Int(reading.lying is not none)
      and result[..corners.size] == corners
  }

  // Reports can be ahead of today if the leader has just moved the time zone west. As in the
  // estimate, a full cleaning then counts as today's, and a pickup after it waits for its day.
  last_day = max(reading.today, reading.cleaned_on else reading.today)
  var points = sawtooth.outline(reading.teeth)
    .filter(point => point.day <= last_day)
    .map(point => Point { ..point, day: min(point.day, reading.today) })
  if reading.lying is some(pieces) { points.push(Point { day: reading.today, pieces }) }
  points
}

// The line up to the last full cleaning, which was measured, and from then on, which is estimated.
pub fn measured_and_estimated(reading: Reading) -> (List<Point>, List<Point>) {
  // Together they're the whole line. They share the point at which they meet.
  claim result.0[..max(0, result.0.size - 1)] + result.1 == line(reading)

  // A block that has an estimate is never drawn without it.
  claim if reading.lying is some(pieces) { result.1.last() == Point { day: reading.today, pieces } }

  points = line(reading)
  cleaned_on = reading.cleaned_on.map(day => min(day, reading.today))

  // A small chart's line can begin after the last full cleaning.
  cleaned_at = points.find_last_where(point => point.day == cleaned_on) else return ([], points)
  (points[..cleaned_at + 1], points[cleaned_at..])
}

pub fn Scale.first_day(self) -> Int { @today - @days }

// These two are percentages of the chart's width and height.
pub fn Scale.across(self, day: Int) -> F64 { 100.0 * F64(day - @first_day()) / F64(@days) }
pub fn Scale.up(self, pieces: Int) -> F64 { 100.0 * F64(min(pieces, @top)) / F64(@top) }

// For an SVG whose units are days and pieces.
pub fn Scale.svg_points(self, points: [Point]) -> Text {
  points.map(point => "{point.day - @first_day()},{@top - point.pieces}").join(" ")
}

// Up to `most` days to label, a whole number of weeks apart, and ending with today.
pub fn Scale.labeled_days(self, most: Int) -> List<DayNumber> {
  step = 7 * (@days / (7 * most) + 1)
  List
    .filled_by(@days / step + 1, i => @today - i * step)
    .filter_map(day => DayNumber.of(day))
    .reversed()
}

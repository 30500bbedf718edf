// A block's sawtooth chart. The lines are an SVG that stretches to fit, and the labels and dots are
// placed over it, so that they keep their size on any screen.
import ../../share/readings { Reading }
import ../../share/sawtooth { Point, Tooth }
import ../../src/street_changes { ChangeDetails }
import ./chart_scale { Scale }
import ./wording

// Each of the reading's street changes is marked, and those that are in `labeled` get a flag too.
pub view Chart(
  reading: Reading,
  scale: Scale,
  is_large: Bool = false,
  labeled: List<ChangeDetails> = [],
) {
  live lines = chart_scale.measured_and_estimated(reading)
  live teeth = reading.teeth.filter(tooth => scale.first_day() <= tooth.haul.day <= scale.today)

  <div class="chart" class.large={is_large} role="img" aria-label={summary(reading)}>
    if is_large { <Flags changes={labeled} scale={scale}/> }
    <div class="levels">
      for level in [0, scale.top / 2, scale.top] {
        <span style.bottom="{scale.up(level)}%">{level.with_commas()}</span>
      }
    </div>
    <div class="plot">
      <svg viewBox="0 0 {scale.days} {scale.top}" preserveAspectRatio="none">
        <g class="measured"><Area points={@lines.0} scale={scale}/></g>
        <g class="estimated"><Area points={@lines.1} scale={scale}/></g>
      </svg>
      for day in reading.changes if day >= scale.first_day() {
        <i class="change" style.left="{place_of(day, scale)}%"></i>
      }
      for tooth in @teeth key tooth.haul.day {
        <Marker tooth={tooth} starts_clock={tooth.haul.day == reading.started_on} scale={scale}/>
      }
      if reading.lying is some(pieces) {
        <i
          class="dot today"
          style.left="100%"
          style.bottom="{scale.up(pieces)}%"
          data-tip="Today: {wording.about(reading.is_floor)} {wording.pieces(pieces)}"
        ></i>
      } else {
        <p class="waiting">{summary(reading)}</p>
      }
    </div>
    <div class="days">
      for day in scale.labeled_days(4) {
        <span style.left="{scale.across(day)}%">
          if day == scale.today {
            "Today"
          } else {
            "{wording.day(day, if scale.days > 365 { :short } else { :month_and_day })}"
          }
        </span>
      }
    </div>
  </div>
}

pub view Legend(has_changes: Bool) {
  <ul class="row legend">
    <li><i class="dot haul"></i>"Full cleaning"</li>
    <li><i class="dot haul partial"></i>"Partial pickup"</li>
    <li><i class="dot uncounted"></i>"Not in a rate"</li>
    <li><i class="dashes estimated"></i>"Estimate"</li>
    if has_changes { <li><i class="change"></i>"Street change"</li> }
  </ul>
}

// Each flag has a row of its own and flies toward the middle, so no two labels ever overlap. Those
// nearest an edge are highest, so that their poles miss the labels on their own side.
view Flags(changes: List<ChangeDetails>, scale: Scale) {
  live shown = changes.filter(it => it.date.day_number() >= scale.first_day())
  live on_left = @shown.filter(it => place_of(it.date.day_number(), scale) <= 50.0)

  if not @shown.is_empty() {
    <div class="flags">
      for change in @on_left key change.date {
        <p style.margin-left="{place_of(change.date.day_number(), scale)}%">
          <span>{change.label}</span>
        </p>
      }
      for change in @shown[@on_left.size..].reversed() key change.date {
        <p
          class="flipped"
          style.margin-right="{100.0 - place_of(change.date.day_number(), scale)}%"
        >
          <span>{change.label}</span>
        </p>
      }
    </div>
  }
}

// A street change can be ahead of today if the leader has just moved the time zone west.
fn place_of(day: Int, scale: Scale) -> F64 { scale.across(min(day, scale.today)) }

view Area(points: List<Point>, scale: Scale) {
  if points.first() is some(first) and points.last() is some(last) {
    floor = [Point { day: last.day, pieces: 0 }, Point { day: first.day, pieces: 0 }]
    <polygon points="{scale.svg_points(points)} {scale.svg_points(floor)}"/>
    <polyline points={scale.svg_points(points)}/>
  }
}

// A haul that isn't on the line is drawn as a stem, since nobody knows how it built up.
view Marker(tooth: Tooth, starts_clock: Bool, scale: Scale) {
  live is_on_line = tooth.left is not none and not starts_clock
  live across = scale.across(tooth.haul.day)
  live up = scale.up((tooth.left else 0) + tooth.haul.pieces)
  live outcome: Str = if starts_clock {
    "started the clock"
  } else if tooth.haul.is_full {
    "left fully clean"
  } else {
    "partial pickup"
  }

  if not @is_on_line {
    <i class="stem" style.left="{@across}%" style.height="{@up}%"></i>
  }
  <i
    class="dot haul"
    class.partial={not tooth.haul.is_full}
    class.uncounted={not @is_on_line}
    style.left="{@across}%"
    style.bottom="{@up}%"
    data-tip="{wording.day(tooth.haul.day)}: {wording.pieces(tooth.haul.pieces)}, {@outcome}"
  ></i>
  if tooth.haul.pieces > scale.top {
    <span class="off-scale" style.left="{@across}%">"↑ {tooth.haul.pieces.with_commas()}"</span>
  }
}

fn summary(reading: Reading) -> Text {
  if reading.rate is some(rate) and reading.lying is some(pieces) {
    lying = "{wording.about(reading.is_floor)} {wording.pieces(pieces)}"
    "Litter climbs by {wording.rate(rate.per_day())} a day, to {lying} today."
  } else if reading.cleaned_on is none {
    "A first full cleaning will start the clock."
  } else {
    "The clock is running. The next full cleaning gives a rate."
  }
}

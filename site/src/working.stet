// Shows the sums behind a block's rate and estimate, so that anyone can check them.
import fields
import time { Date, DayNumber }
import extra/data_table
import ../../share/breakdown { Breakdown }
import ../../share/periods
import ../../share/rates { Buildup }
import ../../share/readings { Median, Reading }
import ./wording

pub view Working(reading: Reading, rate: Buildup, typical_rate: Median?, is_retired: Bool) {
  live per_day = wording.rate(rate.per_day())
  live start: Str = if rate.from == reading.started_on {
    "the clock started"
  } else {
    "the full cleaning"
  }

  live sums = Breakdown(reading, rate)

  <section class="working">
    <h2>"How it's worked out"</h2>
    <p>
      <strong>
        "{wording.pieces(rate.pieces)} ÷ {wording.days(rate.days())} = {@per_day} a day"
      </strong>
      "That's everything collected after {@start} on {wording.day(rate.from)}, through the full cleaning on {wording.day(rate.to)}."
      if not reading.changes.is_empty() {
        if periods.is_pooled(rate, reading.changes) {
          " No period before or after a street change is measured yet, so every stretch counts."
        } else {
          " Street changes cut this block's history into periods, and that's the latest one that's measured."
        }
      }
      if typical_rate is some(typical) {
        " A typical block here gets {wording.rate(typical.per_day())} a day."
      }
    </p>
    <p>
      <strong>
        "{@per_day} a day × {wording.days(@sums.days)} ≈ {wording.pieces(@sums.fallen)}"
      </strong>
      "That's what should have landed since the block was last fully clean."
      if @sums.taken > 0 and reading.lying is some(lying) {
        " Partial pickups have taken {@sums.taken.with_commas()} since, which leaves {wording.about(reading.is_floor)} {lying.with_commas()}."
        if @sums.began_again {
          " One found more than expected, so the count began again from zero."
        }
      }
    </p>
    if reading.is_floor {
      <p>
        <strong>"Why there's likely more"</strong>
        "A partial pickup took the estimate to 0, though the volunteer said that some litter was left. Nobody knows how much, so it isn't counted."
        if reading.is_still_measuring {
          " A full cleaning will start the count afresh."
        } else {
          " A full cleaning will bring the rate up to date."
        }
      </p>
    }
    if reading.is_still_measuring and reading.changes.last() is some(changed_on) {
      <p>
        <strong>"Why it's still measuring"</strong>
        "The time since the street change on {wording.day(changed_on)} has no rate of its own yet. It needs {cleanings_needed(reading, changed_on)}."
        if is_retired { " This block takes no new reports while it's retired." }
      </p>
    }
  </section>
}

fn cleanings_needed(reading: Reading, changed_on: DayNumber) -> Text {
  match breakdown.measurable_from(reading, changed_on) {
    some(day) => "a full cleaning on or after {wording.day(day)}, which is {periods.days_to_measure} days from its first"
    none => "two full cleanings on or after that day, at least {periods.days_to_measure} days apart"
  }
}

data StretchRow { label: Text, to: Date, pieces: Int, days: Int, per_day: F64, is_split: Bool }

StretchRow is fields.Fields

pub view StretchTable(stretches: List<Buildup>, changes: List<DayNumber>) {
  var query = data_table.Query { page_size: 10 }
  live rows = stretches.map(it => StretchRow {
    label: dates_of(it),
    to: Date.from_day_number(it.to),
    pieces: it.pieces,
    days: it.days(),
    per_day: it.per_day(),
    is_split: periods.is_split(it, changes),
  })

  live columns = [
    data_table.column("to", "Stretch"),
    data_table.column("pieces", "Pieces", numeric: true),
    data_table.column("days", "Days", numeric: true),
    data_table.column("per_day", "A day", numeric: true),
  ]
  live table = data_table.table(
    @rows,
    row => "{row.to}",
    @columns,
    @query,
    default_sort: "-to",
    on.query: @query = value,
  )

  <section class="stretches">
    <h2>"From one full cleaning to the next"</h2>
    <data_table.Table table={@table} label="Stretches between full cleanings" cards={false}>
      view cell(row, field) {
        match field {
          "to" => <span class="dates">
            {row.label}
            if row.is_split {
              " " <small class="muted">"In no period: a street change falls inside it"</small>
            }
          </span>
          "pieces" => "{row.pieces.with_commas()}"
          "days" => "{row.days.with_commas()}"
          else => <b>{wording.rate(row.per_day)}</b>
        }
      }
    </data_table.Table>
    if stretches.size > 10 { <data_table.Footer table={@table}/> }
  </section>
}

// The year is only written once if both ends have the same one.
fn dates_of(stretch: Buildup) -> Text {
  is_one_year = Date.from_day_number(stretch.from).year == Date.from_day_number(stretch.to).year
  start = wording.day(stretch.from, if is_one_year { :month_and_day } else { :medium })
  "{start} – {wording.day(stretch.to)}"
}

// One block: its chart, how its figures are worked out, its street changes and its reports.
import ../../share/readings { Reading }
import ../../src/blocks
import ../../src/litter
import ../../src/neighborhoods
import ../../src/report_log
import ../../src/street_changes { ChangeDetails }
import ./block_card { Badges, Figures }
import ./change_table { BlockChanges }
import ./chart { Chart, Legend }
import ./chart_scale { Scale }
import ./neighborhood_layout { NeighborhoodLayout }
import ./report_forms { ReportButton }
import ./report_table { ReportTable, query_of }
import ./working { StretchTable, Working }

// How much of the chart is shown.
table ChartRange | label: Str | days: Int? {
  month          | "30 days"  | 30
  half_year      | "6 months" | 183
  everything     | "All"      | none
}

// `period` is the chart's range. It keeps that name because it's in the addresses that people save.
view BlockScreen(
  id: Text,
  block_id: Text,
  edit period: ChartRange = :half_year,
  edit search: Text = "",
  edit filter: Text = "",
  edit sort: Text = "",
  edit page: Int = 1,
  edit page_size: Int = 10,
) at "/n/{id}/blocks/{block_id}" in NeighborhoodLayout {
  live place = await Server.neighborhoods.one(id)
  live record = await Server.litter.record(id, block_id)
  live listed = await Server.blocks.list(id)
  live found =
    await Server.report_log.page(id, block_id, query_of(@search, @filter, @sort, @page, @page_size))

  live details = @record.block.details

  <title>{@details.name}</title>
  <main class="flow">
    <header>
      <hgroup>
        <h1>{@details.name}</h1>
        if not @details.note.is_blank() { <p>{@details.note}</p> }
      </hgroup>
      if @record.block.is_retired {
        <span class="badge">"Retired"</span>
      } else {
        <Badges reading={@record.reading} typical_rate={@record.typical_rate}/>
        <ReportButton id={id} listed={@listed} block_id={block_id}/>
      }
    </header>
    <ChartCard
      reading={@record.reading}
      changes={@record.changes.map(it => it.details)}
      range={edit @period}
    />
    if @record.reading.rate is some(rate) {
      <div class="columns">
        <Working
          reading={@record.reading}
          rate={rate}
          typical_rate={@record.typical_rate}
          is_retired={@record.block.is_retired}
        />
        <StretchTable stretches={@record.stretches} changes={@record.reading.changes}/>
      </div>
    }
    <BlockChanges id={id} record={@record} is_leader={@place.is_leader}/>
    <section>
      <h2>"Reports for this block"</h2>
      <ReportTable
        id={id}
        listed={@listed}
        found={@found}
        query={query_of(@search, @filter, @sort, @page, @page_size)}
        shows_block={false}
        on.query={(@search, @filter, @sort, @page, @page_size) = value.parts()}
      />
    </section>
  </main>
}

view ChartCard(reading: Reading, changes: List<ChangeDetails>, edit range: ChartRange) {
  <div class="card stack">
    <Figures reading={reading}/>
    <Chart
      reading={reading}
      scale={Scale([reading], reading.today, days_shown(reading, @range))}
      is_large
      labeled={changes}
    />
    <div class="row">
      <Legend has_changes={not changes.is_empty()}/>
      <div class="segmented end" role="group" aria-label="Period">
        for choice in ChartRange.all {
          <button aria-pressed={choice == @range} on.click={@range = choice}>{choice.label}</button>
        }
      </div>
    </div>
  </div>
}

// A chart goes back a month at least, and otherwise no more than a week before the first haul.
fn days_shown(reading: Reading, range: ChartRange) -> Int {
  first_day = reading.teeth.first()?.haul.day else reading.today
  whole = max(30, reading.today - first_day + 7)
  min(whole, range.days else whole)
}

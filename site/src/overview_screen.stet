// A neighborhood's first screen, with a card for each block.
import icons { Icon }
import locale
import ../../share/readings { Reading }
import ../../src/litter { BlockReading }
import ../../src/neighborhoods { Summary }
import ./block_card { BlockCard }
import ./chart_scale { Scale }
import ./neighborhood_layout { NeighborhoodLayout }
import ./report_forms { ReportButton }
import ./wording

table Order | label: Str {
  litter    | "Most litter"
  rate      | "Fastest"
  wait      | "Longest wait"
  alphabet  | "Name"
}

view OverviewScreen(id: Text, edit order: Order = :litter) at "/n/{id}" in NeighborhoodLayout {
  live place = await Server.neighborhoods.one(id)
  live overview = await Server.litter.overview(id)
  live active = @overview.blocks.filter(it => not it.block.is_retired)
  live retired = @overview.blocks.filter(it => it.block.is_retired).map(it => it.block)
  live all_readings = @active.map(it => it.reading)

  <main class="flow">
    if @all_readings.first()?.today is some(today) {
      scale = Scale(@all_readings, today, readings.recent_days)
      <header>
        <Headline blocks={@all_readings} date={wording.day(today, :full)}/>
        <ReportButton id={id} listed={@active.map(it => it.block)}/>
      </header>
      <div class="row">
        <div class="segmented" role="group" aria-label="Order">
          for choice in Order.all {
            <button aria-pressed={choice == @order} on.click={@order = choice}>
              {choice.label}
            </button>
          }
        </div>
        <p class="muted end wide-only">
          "The charts share one scale, so a steeper slope is a faster block."
        </p>
      </div>
      <div class="cards">
        for it in in_order(@active, @order) key it.block.id {
          <BlockCard reading={it.reading} typical_rate={@overview.typical_rate} scale={scale}>
            <a href="/n/{id}/blocks/{it.block.id}">{it.block.details.name}</a>
          </BlockCard>
        }
      </div>
    } else {
      <NoBlocks place={@place}/>
    }
    if not @retired.is_empty() {
      <p class="row muted">
        "Retired:"
        for block in @retired {
          <a href="/n/{id}/blocks/{block.id}">{block.details.name}</a>
        }
      </p>
    }
  </main>
}

view Headline(blocks: List<Reading>, date: Str) {
  live lying = blocks.filter_map(it => it.lying).sum()
  live about: Str = if blocks.any(it => it.is_floor) { "At least" } else { "About" }
  live per_day = blocks.filter_map(it => it.rate?.per_day()).sum()
  live unrated = blocks.count(it => it.rate is none)

  <hgroup>
    if @unrated == blocks.size {
      <h1>"No block has a rate yet"</h1>
      <p>"Clean a block fully on two different days to see how fast its litter returns."</p>
    } else {
      <h1>
        "{@about} {wording.pieces(@lying)} {if @lying == 1 { "is" } else { "are" }} lying out there"
      </h1>
      <p>
        "{date} · {wording.rate(@per_day)} more land each day"
        if @unrated > 0 {
          " · Not counting {@unrated.with_noun("block", "blocks")} with no rate yet"
        }
      </p>
    }
  </hgroup>
}

view NoBlocks(place: Summary) {
  <div class="empty">
    <Icon name={icons.map}/>
    <h1>"There are no blocks to clean yet"</h1>
    if place.is_leader {
      <p>
        "List the blocks that your crew looks after, and then invite volunteers from the Crew screen."
      </p>
      <a class="button primary" href="/n/{place.id}/manage">"List the blocks"</a>
    } else {
      <p>"They'll appear here when {place.leader} lists them."</p>
    }
  </div>
}

// Ties go by name, and a block that lacks the figure comes last.
fn in_order(take blocks: List<BlockReading>, order: Order) -> List<BlockReading> {
  locale.sort_by(edit blocks, it => it.block.details.name)
  blocks.sort_with(
    (a, b) => (figure(a.reading, order) else -1.0) > (figure(b.reading, order) else -1.0)
  )
  blocks
}

fn figure(reading: Reading, order: Order) -> F64? {
  match order {
    :litter => F64(try reading.lying)
    :rate => reading.rate?.per_day()
    :wait => F64(try reading.days_since_clean())
    :alphabet => none
  }
}

// Each block's rate, estimate and chart. None of it is saved, so a correction to any report shows
// in all of them at once.
part proofs/litter

import fields
import time { DayNumber }
import server/backend { Now, User }
import ../share/periods { Comparison }
import ../share/rates { Buildup, Haul, History }
import ../share/readings { Median, Reading }
import ../share/sawtooth
import ./access { Member, ReportSummary }
import ./blocks { ListedBlock }
import ./state { State, StreetChange, StreetChanges }
import ./street_changes { ChangeDetails }

pub data BlockReading { block: ListedBlock, reading: Reading }

pub data ComparedChange { key id: Text, details: ChangeDetails, comparison: Comparison }

pub ComparedChange is fields.Fields

pub data BlockRecord {
  block: ListedBlock,
  reading: Reading,
  stretches: List<Buildup>,
  changes: List<ComparedChange>,
  typical_rate: Median?,
}

// `blocks` has the retired ones too, which `typical_rate` leaves out.
pub data Overview { blocks: List<BlockReading>, typical_rate: Median? }

export query overview(user: User, db: State, now: Now, id: Text) -> Overview {
  claim succeeds == access.is_in_crew(db, id, user.id)
  claim if succeeds {
    db.neighborhoods.row(id) is some(place)
      and is_overview_of(db, id, place.date_at(now).day_number(), result)
  }

  overview_for(db, access.member(db, user, id), now)
}

export query record(user: User, db: State, now: Now, id: Text, block_id: Text) -> BlockRecord {
  claim succeeds
    == (access.is_in_crew(db, id, user.id) and db.blocks.row((id, block_id)) is not none)
  claim if succeeds {
    result.block.id == block_id and is_listed(db, id, result.block) and is_record_of(db, id, result)
  }

  claim if succeeds {
    db.neighborhoods.row(id) is some(place)
      and result.reading.today == place.date_at(now).day_number()
  }

  claim if succeeds {
    any whole: Overview {
      is_overview_of(db, id, result.reading.today, whole)
        and result.typical_rate == whole.typical_rate
    }
  }

  member = access.member(db, user, id)
  block = ListedBlock(block_id, access.block(db, member, block_id))
  history = history_of(db, member, block_id)
  changes = access.street_changes(db, member, block_id)
  found = BlockRecord {
    block,
    reading: Reading(
      history,
      member.neighborhood.date_at(now).day_number(),
      changes: days_of(changes),
    ),
    stretches: history.stretches(),
    changes: compared(history, changes),
    typical_rate: overview_for(db, member, now).typical_rate,
  }

  proof record_follows_reports(db, id, history, found)
  found
}

fn overview_for(db: State, member: Member, now: Moment) -> Overview {
  claim is_overview_of(
    db,
    member.neighborhood_id,
    member.neighborhood.date_at(now).day_number(),
    result,
  )

  today = member.neighborhood.date_at(now).day_number()
  all = access.blocks(db, member).map((block_id, block) => BlockReading {
    block: ListedBlock(block_id, block),
    reading: recent_reading(db, member, block_id, today),
  })

  prove every it in all { is_listed(db, member.neighborhood_id, it.block) }
  prove every it in all { it.reading.today == today }
  prove every it in all {
    is_recent_reading(db, member.neighborhood_id, it.block.id, it.reading)
  }

  active = all.filter(it => not it.block.is_retired).map(it => it.reading)
  Overview { blocks: all, typical_rate: readings.typical_rate(active) }
}

fn recent_reading(db: State, member: Member, block_id: Str, today: DayNumber) -> Reading {
  claim result.today == today and is_recent_reading(db, member.neighborhood_id, block_id, result)

  history = history_of(db, member, block_id)
  changes = access.street_changes(db, member, block_id)
  var reading = Reading(history, today, changes: days_of(changes))
  reading.teeth = sawtooth.since(reading.teeth, today - readings.recent_days)
  proof reading_follows_reports(db, member.neighborhood_id, block_id, history, reading)
  reading
}

fn history_of(db: State, member: Member, block_id: Str) -> History {
  claim is_history_of(db, member.neighborhood_id, block_id, result.days)

  hauls = access.reports_for(db, member, block_id).map((_, report) => Haul {
    day: report.date.day_number(),
    pieces: report.pieces,
    is_full: report.is_full,
  })

  History(hauls)
}

pub fn compared_changes(db: State, member: Member, block_id: Str) -> List<ComparedChange> {
  claim any saved: Map<Text, ReportSummary> {
    access.are_reports_for(db, member.neighborhood_id, block_id, saved)
      and are_compared(
        hauls_in(saved),
        access.saved_changes(db, member.neighborhood_id, block_id),
        result,
      )
  }

  compared(history_of(db, member, block_id), access.street_changes(db, member, block_id))
}

fn compared(history: History, changes: StreetChanges) -> List<ComparedChange> {
  claim are_compared(history.days, changes, result)

  all = periods.cut(history, days_of(changes))
  List.filled_by(changes.size, at => ComparedChange {
    id: changes[at].id,
    details: ChangeDetails(changes[at]),
    comparison: Comparison { before: all[at], after: all[at + 1] },
  })
}

fn days_of(changes: StreetChanges) -> List<DayNumber> {
  claim result == days_in(changes) and periods.are_in_order(result)

  changes.map(change => change.date.day_number())
}

// ## What the replies should say about the saved rows, for the claims

// It has every block of the neighborhood, and the median of those that aren't retired.
spec fn is_overview_of(db: State, id: Text, today: DayNumber, sent: Overview) -> Bool {
  has_each_block = every block_id: Text {
    if db.blocks.row((id, block_id)) is not none {
      any it in sent.blocks { it.block.id == block_id }
    }
  }

  are_right = every it in sent.blocks {
    is_listed(db, id, it.block)
      and it.reading.today == today
      and is_recent_reading(db, id, it.block.id, it.reading)
  }

  active = sent.blocks.filter(it => not it.block.is_retired).map(it => it.reading)
  has_each_block
    and sent.blocks.all_distinct(it => it.block.id)
    and are_right
    and readings.is_median_of(active, sent.typical_rate)
}

spec fn is_listed(db: State, id: Text, sent: ListedBlock) -> Bool {
  db.blocks.row((id, sent.id)) is some(saved)
    and sent.details.name == saved.name
    and sent.is_retired == saved.is_retired
}

spec fn is_recent_reading(db: State, id: Text, block_id: Text, sent: Reading) -> Bool {
  sent.changes == days_in(access.saved_changes(db, id, block_id))
    and any saved: Map<Text, ReportSummary> {
      access.are_reports_for(db, id, block_id, saved)
        and sent.has_figures_of(hauls_in(saved))
        and sawtooth.is_chart_since(hauls_in(saved), sent.pace(), sent.teeth, sent.today - 150)
    }
}

spec fn is_record_of(db: State, id: Text, sent: BlockRecord) -> Bool {
  changes = access.saved_changes(db, id, sent.block.id)
  sent.reading.changes == days_in(changes) and any saved: Map<Text, ReportSummary> {
    access.are_reports_for(db, id, sent.block.id, saved)
      and sent.reading.has_figures_of(hauls_in(saved))
      and sawtooth.is_chart_of(hauls_in(saved), sent.reading.pace(), sent.reading.teeth)
      and rates.are_stretches(hauls_in(saved), sent.stretches)
      and are_compared(hauls_in(saved), changes, sent.changes)
  }
}

// Each street change comes with the periods just before and just after it.
spec fn are_compared(hauls: [Haul], changes: [StreetChange], sent: [ComparedChange]) -> Bool {
  sent.size == changes.size and every at, it in sent {
    it.id == changes[at].id
      and it.details == ChangeDetails(changes[at])
      and periods.is_period(hauls, days_in(changes), at, it.comparison.before)
      and periods.is_period(hauls, days_in(changes), at + 1, it.comparison.after)
  }
}

spec fn days_in(changes: [StreetChange]) -> [DayNumber] { changes.map(it => it.date.day_number()) }

spec fn is_history_of(db: State, id: Text, block_id: Text, days: [Haul]) -> Bool {
  any saved: Map<Text, ReportSummary> {
    access.are_reports_for(db, id, block_id, saved) and rates.agree(days, hauls_in(saved))
  }
}

spec fn hauls_in(saved: Map<Text, ReportSummary>) -> [Haul] {
  saved.entry_list().map(it => Haul {
    day: it.value.date.day_number(),
    pieces: it.value.pieces,
    is_full: it.value.is_full,
  })
}

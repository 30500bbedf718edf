// Each block's rate, estimate and chart. None of it is saved, so a correction to any report shows
// in all of them at once.
import server/backend { Now, User }
import ../share/rates { Haul, History, Stretch }
import ../share/readings { Median, Reading }
import ../share/sawtooth
import ./access { Member }
import ./blocks { ListedBlock }
import ./state { State }

pub data BlockReading { block: ListedBlock, reading: Reading }

pub data BlockRecord {
  block: ListedBlock,
  reading: Reading,
  stretches: List<Stretch>,
  typical_rate: Median?,
}

// `blocks` has the retired ones too, which `typical_rate` leaves out.
pub data Overview { blocks: List<BlockReading>, typical_rate: Median? }

export query overview(user: User, db: State, now: Now, id: Text) -> Overview {
  overview_for(db, access.member(db, user, id), now)
}

export query record(user: User, db: State, now: Now, id: Text, block_id: Text) -> BlockRecord {
  member = access.member(db, user, id)
  block = ListedBlock(block_id, access.block(db, member, block_id))
  history = history_of(db, member, block_id)
  BlockRecord {
    block,
    reading: Reading(history, member.neighborhood.date_at(now).day_number()),
    stretches: history.stretches(),
    typical_rate: overview_for(db, member, now).typical_rate,
  }
}

fn overview_for(db: State, member: Member, now: Moment) -> Overview {
  today = member.neighborhood.date_at(now).day_number()
  all = access.blocks(db, member).map((block_id, block) => {
    var reading = Reading(history_of(db, member, block_id), today)
    reading.teeth = sawtooth.since(reading.teeth, today - readings.recent_days)
    BlockReading { block: ListedBlock(block_id, block), reading }
  })

  active = all.filter(it => not it.block.is_retired).map(it => it.reading)
  Overview { blocks: all, typical_rate: readings.typical_rate(active) }
}

fn history_of(db: State, member: Member, block_id: Str) -> History {
  hauls = access.reports_for(db, member, block_id).map((_, report) => Haul {
    day: report.date.day_number(),
    pieces: report.pieces,
    is_full: report.is_full,
  })

  History(hauls)
}

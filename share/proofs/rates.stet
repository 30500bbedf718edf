// Lemmas about what was collected between two days.
part of rates

pub proof fn collected_splits(hauls: [Haul], from: Int, middle: Int, to: Int) {
  require from <= middle <= to
  claim collected(hauls, from, to) == collected(hauls, from, middle) + collected(hauls, middle, to)
}

proof fn joined_stretches_add_up(hauls: [Haul], joined: [Buildup]) {
  require every stretch in joined { stretch.pieces == collected(hauls, stretch.from, stretch.to) }
  require every i in 1..joined.size { joined[i - 1].to == joined[i].from }
  claim if joined.first() is some(first) and joined.last() is some(last) {
    first.from < last.to
      and joined.sum(stretch => Int(stretch.pieces)) == collected(hauls, first.from, last.to)
  }

  if joined.size > 1 { joined_stretches_add_up(hauls, joined[1..]) }
}

pub proof fn collected_through_next(history: History, from: Int, at: Int) {
  require 0 < at < history.days.size and from <= history.days[at - 1].day

  spec earlier = history.days[at - 1].day
  spec haul = history.days[at]
  claim collected(history.days, from, haul.day)
    == collected(history.days, from, earlier) + haul.pieces
}

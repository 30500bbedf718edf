// Lemmas about counting day by day.
part of estimates

proof fn grows_between_hauls(hauls: [Haul], pace: Pace, from: Int, to: Int) {
  require pace.since <= from <= to
  require every haul in hauls { not (from < haul.day <= to) }
  decreases to - from
  claim shares_day_by_day(hauls, pace, to)
    == shares_day_by_day(hauls, pace, from) + pace.rate.pieces * (to - from)

  if from < to { grows_between_hauls(hauls, pace, from, to - 1) }
}

proof fn pickups_take_no_more(hauls: [Haul], pace: Pace, day: Int) {
  decreases max(0, day - pace.since)
  claim shares_day_by_day(hauls, pace, day)
    >= pace.rate.pieces * (day - pace.since)
      - rates.collected(hauls, pace.since, day) * pace.rate.days()

  if day > pace.since {
    pickups_take_no_more(hauls, pace, day - 1)
    rates.collected_splits(hauls, pace.since, day - 1, day)
  }
}

pub proof fn zero_has_run_out(hauls: [Haul], pace: Pace, day: Int) {
  decreases max(0, day - pace.since)
  claim if is_estimate(hauls, pace, day, 0) and rates.collected(hauls, pace.since, day) > 0 {
    has_run_out(hauls, pace, day)
  }

  if day > pace.since { zero_has_run_out(hauls, pace, day - 1) }
}

// Lemmas about counting day by day.
part of estimates

proof fn grows_between_hauls(hauls: [Haul], rate: Stretch, from: Int, to: Int) {
  require rate.to <= from <= to
  require every haul in hauls { not (from < haul.day <= to) }
  decreases to - from
  claim shares_day_by_day(hauls, rate, to)
    == shares_day_by_day(hauls, rate, from) + rate.pieces * (to - from)

  if from < to { grows_between_hauls(hauls, rate, from, to - 1) }
}

proof fn pickups_take_no_more(hauls: [Haul], rate: Stretch, day: Int) {
  decreases max(0, day - rate.to)
  claim shares_day_by_day(hauls, rate, day)
    >= rate.pieces * (day - rate.to) - rates.collected(hauls, rate.to, day) * rate.days()

  if day > rate.to {
    pickups_take_no_more(hauls, rate, day - 1)
    rates.collected_splits(hauls, rate.to, day - 1, day)
  }
}

pub proof fn zero_has_run_out(hauls: [Haul], rate: Stretch, day: Int) {
  decreases max(0, day - rate.to)
  claim if is_estimate(hauls, rate, day, 0) and rates.collected(hauls, rate.to, day) > 0 {
    has_run_out(hauls, rate, day)
  }

  if day > rate.to {
    zero_has_run_out(hauls, rate, day - 1)
    rates.collected_splits(hauls, rate.to, day - 1, day)
  }
}

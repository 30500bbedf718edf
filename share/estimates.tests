import ./rates { NearHaul, full, hauls_of, partial }

test "litter builds up at the block's rate from its last full cleaning" {
  history = History([full(0, 500), full(10, 25)])
  expect [10, 11, 12, 110].map(day => lying(history, day)) == [0, 3, 5, 250]
  expect lying(History([full(0, 500)]), 30) is none
}

test "a partial pickup comes off the estimate, which then grows again" {
  expect lying(History([full(0, 500), full(10, 20), partial(15, 4)]), 20) == 16
  expect lying(History([full(0, 500), full(10, 20), partial(15, 400)]), 20) == 10
}

test "a pickup that's dated after the day isn't taken off yet" {
  history = History([full(0, 500), full(10, 20), partial(15, 4)])
  expect [14, 15].map(day => lying(history, day)) == [8, 6]
}

test "the estimate is that of a block where litter falls day by day" (drawn: List<NearHaul>) {
  hauls = hauls_of(drawn)
  rate = rates.overall(hauls) else return
  var level = 0.0
  for day in 0..=30 {
    level += rate.per_day()
    for haul in hauls.filter(it => it.day == day) {
      level = if haul.is_full { 0.0 } else { max(0.0, level - F64(haul.pieces)) }
    }
  }

  expect lying(History(hauls), 30) is some(pieces) and (F64(pieces) - level).abs() < 0.501
}

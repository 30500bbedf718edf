import ./rates { NearHaul, full, hauls_of, partial }
import ./readings { Reading }

fn estimate(history: History, day: DayNumber) -> Int? { Reading(history, day).lying }

test "litter builds up at the block's rate from its last full cleaning" {
  history = History([full(0, 500), full(10, 25)])
  expect [10, 11, 12, 110].map(day => estimate(history, day)) == [0, 3, 5, 250]
  expect estimate(History([full(0, 500)]), 30) is none
}

test "a partial pickup comes off the estimate, which then grows again" {
  expect estimate(History([full(0, 500), full(10, 20), partial(15, 4)]), 20) == 16
  expect estimate(History([full(0, 500), full(10, 20), partial(15, 400)]), 20) == 10
}

test "a pickup that's dated after the day isn't taken off yet" {
  history = History([full(0, 500), full(10, 20), partial(15, 4)])
  expect [14, 15].map(day => estimate(history, day)) == [8, 6]
}

test "the estimate is that of a block where litter falls day by day" (drawn: List<NearHaul>) {
  hauls = hauls_of(drawn)
  rate = rates.overall(hauls) else return
  var level = 0.0
  for day in 0..=30 {
    level += rate.per_day()
    for haul in hauls.filter(it => it.day == day) {
      level = if haul.is_full { 0.0 } else { max(0.0, level - F64(haul.pieces)) }
    }
  }

  expect estimate(History(hauls), 30) is some(pieces) and (F64(pieces) - level).abs() < 0.501
}

test "a rate that was measured earlier counts from the last full cleaning" {
  history = History([full(0, 500), full(10, 20), partial(12, 99), full(15, 4), partial(17, 3)])
  pace = Pace { rate: Buildup { from: 0, to: 10, pieces: 20 }, since: 15 }
  expect [15, 16, 17, 20].map(day => lying(history, pace, day)) == [0, 2, 1, 7]
  expect not is_floor(history, pace, 20)
}

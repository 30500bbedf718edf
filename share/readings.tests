import ./rates { full, partial }

fn gathering(pieces: Size, days: DayNumber) -> Reading {
  Reading(History([full(0, 500), full(days, pieces)]), days)
}

fn in_ten_days(pieces: Size) -> Reading { gathering(pieces, 10) }

test "the typical rate is the median of the blocks that have a rate" {
  unrated = Reading(History([]), 10)
  expect typical_rate([unrated]) is none
  expect typical_rate([in_ten_days(900), in_ten_days(10), unrated, in_ten_days(20)])?.per_day()
    == 2.0
  expect typical_rate([in_ten_days(40), in_ten_days(10)])?.per_day() == 2.5
  expect typical_rate([gathering(90, 90), gathering(9, 3), gathering(10, 1)])?.per_day() == 3.0
}

test "a fast block has half as much again as a typical one, and at least a piece a day" {
  (two_a_day, spotless) = (typical_rate([in_ten_days(20)]), typical_rate([in_ten_days(0)]))
  expect in_ten_days(30).is_fast(two_a_day) and not in_ten_days(29).is_fast(two_a_day)
  expect in_ten_days(10).is_fast(spotless) and not in_ten_days(9).is_fast(spotless)
}

test "1.65 a day is fast beside a median of 1.1, which floating point can't hold" {
  expect gathering(33, 20).is_fast(typical_rate([gathering(11, 10)]))
}

test "a block is fast right on the edge, and not with one piece fewer" {
  for pieces in 30..60 {
    for days in 1..30 {
      // Halfway between pieces / days and 10 / 7 is (7 × pieces + 10 × days) / (14 × days).
      typical = typical_rate([gathering(pieces, days), gathering(10, 7)])
      on_edge = 3 * (7 * pieces + 10 * days)
      expect gathering(on_edge, 28 * days).is_fast(typical)
      expect not gathering(on_edge - 1, 28 * days).is_fast(typical)
    }
  }
}

test "the largest rates are compared without overflow" {
  (slow, fast) = (gathering(2 << 50, 2_000_000), gathering(3 << 50, 2_000_000))
  expect fast.is_fast(typical_rate([slow, fast, slow]))
}

test "a block is neglected 60 days after a full cleaning, whatever was picked up since" {
  history = History([full(0, 5), partial(50, 5)])
  expect Reading(history, 60).is_neglected() and not Reading(history, 59).is_neglected()
  expect not Reading(History([partial(0, 5)]), 100).is_neglected()
}

test "a cleaning that's ahead of today counts as today's" {
  reading = Reading(History([full(0, 5), full(10, 50)]), 9)
  expect reading.days_since_clean() == 0 and reading.lying == 0
}

test "a floor goes by the estimate as it's rounded" {
  // A piece is picked up on the first day, by when 1.4 or 1.5 have landed.
  expect Reading(History([full(0, 5), full(10, 14), partial(11, 1)]), 20).is_floor
  expect not Reading(History([full(0, 5), full(10, 15), partial(11, 1)]), 20).is_floor
}

test "only a pickup after the last full cleaning, through today, makes a floor" {
  floors = [9, 10, 11, 12, 13].map(
    day => Reading(History([full(0, 5), full(10, 20), partial(day, 70)]), 12).is_floor
  )
  expect floors == [false, false, true, true, false]
  expect not Reading(History([full(0, 5), partial(5, 70)]), 12).is_floor
}

test "a block is still measuring if it has a rate and a change, and its last period is short" {
  (short, long) = (History([full(0, 5), full(13, 26)]), History([full(0, 5), full(14, 28)]))
  expect Reading(short, 20, changes: [0]).is_still_measuring
  expect Reading(long, 20, changes: [1]).is_still_measuring
  expect not Reading(long, 20, changes: [0]).is_still_measuring
  expect not Reading(short, 20).is_still_measuring
  expect not Reading(History([full(0, 5)]), 20, changes: [0]).is_still_measuring
}

test "street changes don't move the teeth of finished stretches, but the estimate's follow" {
  history = History([full(0, 5), partial(7, 10), full(14, 130), full(28, 28), partial(33, 4)])
  expect Reading(history, 35).teeth.map(it => it.left) == [0, 60, 0, 0, 26]
  expect Reading(history, 35, changes: [14]).teeth.map(it => it.left) == [0, 60, 0, 0, 6]
}

import ./rates { full, partial }

fn in_ten_days(pieces: Size) -> Reading { Reading(History([full(0, 500), full(10, pieces)]), 10) }

test "the typical rate is the median of the blocks that have a rate" {
  unrated = Reading(History([]), 10)
  expect typical_rate([unrated]) is none
  expect typical_rate([in_ten_days(900), in_ten_days(10), unrated, in_ten_days(20)]) == 2.0
  expect typical_rate([in_ten_days(40), in_ten_days(10)]) == 2.5
}

test "a fast block has half as much again as a typical one, and at least a piece a day" {
  expect in_ten_days(30).is_fast(2.0) and not in_ten_days(29).is_fast(2.0)
  expect in_ten_days(10).is_fast(0.0) and not in_ten_days(9).is_fast(0.0)
}

test "a block is neglected 60 days after a full cleaning, whatever was picked up since" {
  history = History([full(0, 5), partial(50, 5)])
  expect Reading(history, 60).is_neglected() and not Reading(history, 59).is_neglected()
  expect not Reading(History([partial(0, 5)]), 100).is_neglected()
}

test "a cleaning that's ahead of today counts as today's" {
  reading = Reading(History([full(0, 5), full(10, 50)]), 9)
  expect reading.days_since_clean() == 0 and reading.lying == 0
}

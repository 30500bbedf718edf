import ./rates { NearHaul, full, hauls_of, partial }

// Oak St, on day 70.
fn oak() -> History {
  History([full(7, 500), full(35, 560), full(49, 168), full(63, 56)])
}

fn buildup(from: DayNumber, to: DayNumber, pieces: Size) -> Buildup { Buildup { from, to, pieces } }

test "a stretch that has a change inside it is in no period, and one that ends on it is before" {
  expect cut(oak(), [42]) == [buildup(7, 35, 560), buildup(49, 63, 56)]
  expect cut(oak(), [35]) == [buildup(7, 35, 560), buildup(35, 63, 224)]
  expect cut(oak(), [0]) == [none, buildup(7, 63, 784)]
  expect cut(oak(), [20, 42, 60]) == [none, none, none, none]
}

test "a partial pickup on the day of a change and a cleaning counts before it" {
  history = History([full(0, 9), full(14, 20), partial(14, 8), partial(15, 3), full(28, 4)])
  expect cut(history, [14]) == [buildup(0, 14, 28), buildup(14, 28, 7)]
}

test "a block's rate is its latest period of 14 days or more, or else all of its stretches" {
  expect block_rate(oak(), [49]) == buildup(49, 63, 56)
  expect block_rate(oak(), [50]) == buildup(7, 49, 728)
  expect block_rate(oak(), [20, 42, 60]) == buildup(7, 63, 784)
  expect block_rate(History([full(0, 9), full(14, 28), full(27, 13)]), [14]) == buildup(0, 14, 28)
  expect block_rate(History([full(0, 9)]), [0]) is none
}

// The days are tripled, so that there's room for several measured periods.
test "the periods and the rate are those of adding up stretch by stretch" (
  drawn: List<NearHaul>,
  drawn_days: List<u8>,
) {
  history = History(hauls_of(drawn).map(haul => Haul { ..haul, day: 3 * haul.day }))
  chosen = drawn_days[..min(4, drawn_days.size)].map(it => it % 63)
  changes = List.filled_by(63, day => DayNumber(day)).filter(day => chosen.any(it => it == day))
  var totals = List.filled(changes.size + 1, (0, 0)), pooled = (0, 0)
  for it in history.stretches() {
    pooled = (pooled.0 + it.pieces, pooled.1 + it.days())
    (after, before) = (changes.count(day => it.from >= day), changes.count(day => it.to <= day))
    expect is_split(it, changes) == (after + before < changes.size)
    if after + before == changes.size {
      totals[after] = (totals[after].0 + it.pieces, totals[after].1 + it.days())
    }
  }

  expect cut(history, changes).map(it => pieces_and_days(it)) == totals
  expect pieces_and_days(block_rate(history, changes))
    == (totals.last_where(it => it.1 >= 14) else pooled)
  if block_rate(history, changes) is some(rate) {
    expect is_pooled(rate, changes) == totals.all(it => it.1 < 14)
  }

  expect is_last_measured(history, changes) == (totals[changes.size].1 >= 14)
}

fn pieces_and_days(period: Buildup?) -> (Int, Int) {
  (period?.pieces else 0, period?.days() else 0)
}

fn result_of(before: Size, after: Size, days_after: DayNumber = 14) -> Text {
  Comparison {
    before: buildup(0, 14, before),
    after: buildup(14, 14 + days_after, after),
  }.verdict().words()
}

test "a percentage's size is rounded with halves up, whichever way it goes" {
  expect [201, 199].map(it => result_of(200, it)) == ["Up 1%", "Down 1%"]
  expect [1004, 996].map(it => result_of(1000, it)) == ["About the same", "About the same"]
  expect [result_of(14, 0), result_of(200, 1)] == ["Down 100%", "Down 100%"]
  expect result_of(14, 35, days_after: 28) == "Up 25%"
  expect result_of(1, 5_000_000_000) == "Up 499,999,999,900%"
}

test "too few days come before a zero, and a zero before a percentage" {
  expect [result_of(0, 0), result_of(0, 14)] == ["About the same", "Up from 0"]
  expect result_of(0, 14, days_after: 13) == "Not enough cleanings"
  expect Comparison { before: none, after: buildup(0, 14, 5) }.verdict() is :not_enough
}

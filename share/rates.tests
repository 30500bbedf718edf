pub fn full(day: DayNumber, pieces: Size) -> Haul { Haul { day, pieces, is_full: true } }
pub fn partial(day: DayNumber, pieces: Size) -> Haul { Haul { day, pieces, is_full: false } }

// Generated hauls fall within three weeks, so that many of them share a day.
pub type NearDay = Int where 0 <= it <= 20
pub data NearHaul { day: NearDay, pieces: u16, is_full: Bool }

pub fn hauls_of(drawn: [NearHaul]) -> List<Haul> {
  drawn.map(it => Haul { day: it.day, pieces: it.pieces, is_full: it.is_full })
}

test "the first full cleaning only starts the clock" {
  expect overall([]) is none
  expect overall([partial(1, 40), full(3, 900), partial(5, 10)]) is none
  expect overall([full(3, 900), full(3, 20)]) is none
  expect overall([partial(1, 40), full(3, 900), partial(3, 7), full(13, 20)])?.per_day() == 2.0
}

test "partial pickups count toward the next full cleaning, and not before it comes" {
  hauls = [full(10, 30), partial(12, 99), full(0, 500), partial(4, 15), partial(10, 5)]
  expect overall(hauls) == Buildup { from: 0, to: 10, pieces: 50 }
}

test "a long stretch weighs more than a short one" {
  hauls = [full(0, 500), full(1, 11), full(10, 9)]
  expect History(hauls).stretches().map(it => it.per_day()) == [11.0, 1.0]
  expect overall(hauls)?.per_day() == 2.0
}

test "a history has each day's total, whatever order it was reported in" (drawn: List<NearHaul>) {
  hauls = hauls_of(drawn)
  var expected = List<Haul>()
  for day in 0..=20 {
    that_day = hauls.filter(it => it.day == day)
    if that_day.is_empty() { continue }
    pieces = that_day.sum(it => it.pieces)
    expected.push(Haul { day, pieces, is_full: that_day.any(it => it.is_full) })
  }

  expect History(hauls).days == expected
}

test "the stretches join each full cleaning to the next, and add up to the rate" (
  drawn: List<NearHaul>,
) {
  history = History(hauls_of(drawn))
  (stretches, cleanings) = (history.stretches(), history.days.filter(it => it.is_full))
  expect stretches.size == max(0, cleanings.size - 1)
  for i, stretch in stretches {
    expect (stretch.from, stretch.to) == (cleanings[i].day, cleanings[i + 1].day)
  }

  expect stretches.sum(it => it.pieces) == (overall(hauls_of(drawn))?.pieces else 0)
}

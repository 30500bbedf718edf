import ./rates { NearHaul, full, hauls_of, partial }
import ./readings { Reading }

fn teeth_of(hauls: [Haul]) -> List<Tooth> { Reading(History(hauls), 0).teeth }

fn corners(hauls: [Haul]) -> List<(Int, Int)> {
  outline(teeth_of(hauls)).map(point => (point.day, point.pieces))
}

test "the line starts at the first full cleaning, and drops by each haul" {
  hauls = [partial(1, 9), full(2, 500), partial(7, 10), full(12, 30), partial(15, 5)]
  expect corners(hauls) == [(2, 0), (7, 20), (7, 10), (12, 30), (12, 0), (15, 12), (15, 7)]
  expect corners([full(2, 500), partial(7, 10)]) == [(2, 0)]
}

test "an early pickup that beats the rate is drawn in full" {
  expect corners([full(0, 1), partial(1, 90), full(10, 10)])
    == [(0, 0), (1, 90), (1, 0), (10, 10), (10, 0)]
}

test "the line never goes below zero, and only falls at a pickup" (drawn: List<NearHaul>) {
  points = outline(teeth_of(hauls_of(drawn)))
  for i, point in points {
    expect point.pieces >= 0
    if i > 0 and points[i - 1].day != point.day { expect points[i - 1].pieces <= point.pieces }
  }
}

test "the line drops by each day's pieces, and to zero at each full cleaning" (
  drawn: List<NearHaul>,
) {
  // With these two there's always a rate, and drawn hauls fall before, between and after them.
  hauls = hauls_of(drawn) + [full(4, 30), full(14, 70)]
  points = outline(teeth_of(hauls))
  for day in 0..=20 {
    heights = points.filter(it => it.day == day).map(it => it.pieces)
    that_day = hauls.filter(it => it.day == day)
    is_full = that_day.any(it => it.is_full)
    if that_day.is_empty() or not hauls.any(it => it.is_full and it.day < day) {
      expect heights == List.filled(Int(is_full), 0)
    } else {
      expect heights is [top, foot]
        and top - foot == that_day.sum(it => it.pieces)
        and (foot == 0 or not is_full)
    }
  }
}

test "a window keeps the tooth before it" {
  all = teeth_of([full(0, 1), full(5, 1), full(9, 1)])
  expect since(all, 6).map(it => it.haul.day) == [5, 9]
  expect since(all, 50).map(it => it.haul.day) == [9]
  expect since([], 6).is_empty()
}

import time { DayNumber }

type Days = Int where 1 <= it <= 40_000

test "a rate is written to within a twentieth of itself" (count: u16, span: Days) {
  per_day = F64(count) / F64(span)
  expect per_day.to_fixed(decimals_for(per_day)).to_float() is some(written)
    and (written - per_day).abs() <= per_day / 20.0
}

test "a plain rate has no commas or trailing zeros, and its halves go up" {
  counted: List<(Size, DayNumber)> = [
    (0, 14), (560, 28), (728, 42), (345, 20), (23, 20), (1, 9_000), (16_800, 14),
  ]
  expect counted.map(((pieces, to)) => plain(Buildup { from: 0, to, pieces }))
    == ["0", "20", "17.3", "17.3", "1.2", "0.00011", "1200"]
}

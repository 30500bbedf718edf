type Days = Int where 1 <= it <= 40_000

test "a rate is written to within a twentieth of itself" (count: u16, span: Days) {
  per_day = F64(count) / F64(span)
  expect per_day.to_fixed(decimals_for(per_day)).to_float() is some(written)
    and (written - per_day).abs() <= per_day / 20.0
}

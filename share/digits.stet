// How many of a rate's digits are written, which is the same on the page and in a spreadsheet.
import ./rates { Buildup }
import ./rounding

pub type Decimals = Int where 1 <= it <= 6

// A rate keeps at least two of its digits, so that a slow one doesn't read as zero.
pub fn decimals_for(per_day: F64) -> Decimals {
  for decimals in 1..6 {
    if per_day * F64(10.pow(decimals)) >= 10.0 { return decimals }
  }

  6
}

// A plain number, such as 17.3 or 1200. A half is rounded up, as the page rounds it.
pub fn plain(rate: Buildup) -> Text {
  unit = 10.pow(decimals_for(rate.per_day()))
  "{F64(rounding.nearest_whole(rate.pieces * unit, rate.days())) / F64(unit)}"
}

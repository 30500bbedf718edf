// How figures and days are written.
import locale
import messages
import time { Date, DayNumber }

pub fn pieces(count: Int) -> Text {
  "{count.with_commas()} {if count == 1 { "piece" } else { "pieces" }}"
}

pub fn reports(count: Int) -> Text {
  "{count.with_commas()} {if count == 1 { "report" } else { "reports" }}"
}

// The words that go before an estimate.
pub fn about(is_floor: Bool) -> Text {
  if is_floor { "at least" } else { "about" }
}

pub fn days(count: Int) -> Text { count.with_noun("day", "days") }

pub fn rate(per_day: F64) -> Text { locale.number(per_day, max_decimals: decimals_for(per_day)) }

// A rate keeps at least two of its digits, so that a slow one doesn't read as zero.
fn decimals_for(per_day: F64) -> messages.Decimals {
  for decimals in 1..6 {
    if per_day * F64(10.pow(decimals)) >= 10.0 { return decimals }
  }

  6
}

pub fn day(number: DayNumber, style: messages.DateStyle = :medium) -> Text {
  locale.date(Date.from_day_number(number), style)
}

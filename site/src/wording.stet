// How figures and days are written.
import locale
import messages
import time { Date, DayNumber }
import ../../share/digits

pub fn pieces(count: Int) -> Text {
  "{count.with_commas()} {if count == 1 { "piece" } else { "pieces" }}"
}

pub fn reports(count: Int) -> Text {
  "{count.with_commas()} {if count == 1 { "report" } else { "reports" }}"
}

// The words that go before an estimate.
pub fn about(is_floor: Bool) -> Text {
  if is_floor { "at least" } else { "about" }
}

pub fn days(count: Int) -> Text { count.with_noun("day", "days") }

pub fn rate(per_day: F64) -> Text {
  locale.number(per_day, max_decimals: digits.decimals_for(per_day))
}

pub fn day(number: DayNumber, style: messages.DateStyle = :medium) -> Text {
  locale.date(Date.from_day_number(number), style)
}

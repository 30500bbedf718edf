// How figures and days are written.
import locale
import messages
import time { Date, DayNumber }

pub fn pieces(count: Int) -> Text {
  "{count.with_commas()} {if count == 1 { "piece" } else { "pieces" }}"
}

pub fn days(count: Int) -> Text { count.with_noun("day", "days") }

pub fn rate(per_day: F64) -> Text { locale.number(per_day, max_decimals: decimals_for(per_day)) }

// A slow block gets a second decimal, so that its rate doesn't read as zero.
fn decimals_for(per_day: F64) -> messages.Decimals {
  if per_day < 1.0 { 2 } else { 1 }
}

pub fn day(number: DayNumber, style: messages.DateStyle = :medium) -> Text {
  locale.date(Date.from_day_number(number), style)
}

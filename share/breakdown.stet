// The steps from a block's rate to its estimate, which its screen shows so that anyone can check
// them.
import time { DayNumber }
import ./periods
import ./rates { Buildup }
import ./readings { Reading }
import ./rounding

// In the `days` since the last full cleaning, `fallen` pieces should have landed, and partial
// pickups have `taken` some. `began_again` says that one of those found more than there was thought
// to be, so that the estimate is more than the difference.
pub data Breakdown { days: Int, fallen: Int, taken: Int, began_again: Bool }

pub fn Breakdown.new(reading: Reading, rate: Buildup) -> Breakdown {
  days = reading.days_since_clean() else 0
  fallen = rounding.nearest_whole(rate.pieces * days, rate.days())
  taken = reading.teeth
    .filter(it => reading.today - days < it.haul.day <= reading.today)
    .sum(it => it.haul.pieces)
  began_again = reading.lying is some(lying) and lying > fallen - taken
  Breakdown { days, fallen, taken, began_again }
}

// The first day on which a full cleaning would measure the period that began on `changed_on`. It's
// none until that period has had a first full cleaning.
pub fn measurable_from(reading: Reading, changed_on: DayNumber) -> DayNumber? {
  first = try reading.teeth.first_where(it => it.haul.is_full and it.haul.day >= changed_on)
  first.haul.day + periods.days_to_measure
}

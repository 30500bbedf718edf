import ./rates { History, full, partial }

// The rate is 2 a day, the last full cleaning was on day 10, and today is day 20.
fn after(pickups: [rates.Haul]) -> Breakdown {
  reading = Reading(History(pickups + [full(0, 500), partial(5, 8), full(10, 12)]), 20)
  Breakdown(reading, reading.rate else panic("it has been fully cleaned twice"))
}

test "only the pickups after the last full cleaning, through today, are taken off" {
  expect after([]) == Breakdown { days: 10, fallen: 20, taken: 0, began_again: false }
  expect after([partial(15, 4), partial(20, 3), partial(21, 9)]).taken == 7
}

test "the count begins again if a pickup finds more than had fallen by then" {
  expect not after([partial(15, 10)]).began_again and after([partial(15, 11)]).began_again
}

test "a period can be measured 14 days after its first full cleaning" {
  reading = Reading(History([full(0, 500), full(10, 20), partial(12, 5)]), 20)
  expect [5, 10, 11].map(day => measurable_from(reading, day)) == [24, 24, none]
}

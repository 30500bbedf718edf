import server/scenarios { wait }
import ./blocks { Elmwood, elmwood }
import ./main { play }
import ./reports { pickup }

with scenarios

// Today is March 1.
// - Market St gathered 90 pieces in 10 days and then 150 in 10, which is 12 a day. It was fully
//   cleaned 8 days ago, and 16 pieces have been picked up since, so 12 × 8 − 16 = 80 are left.
// - Mill Lane gathered 30 pieces in 20 days, and has been left for 100, so it has 150.
pub fn littered_elmwood() -> Elmwood {
  place = elmwood()
  pickups = [
    pickup(place.market, "2027-02-21", 150),
    pickup(place.market, "2027-01-30", 25, outcome: :partial),
    pickup(place.market, "2027-02-01", 700),
    pickup(place.market, "2027-02-05", 20, outcome: :partial),
    pickup(place.market, "2027-02-11", 60),
    pickup(place.market, "2027-02-11", 10, outcome: :partial),
    pickup(place.market, "2027-02-25", 16, outcome: :partial),
    pickup(place.mill, "2026-11-01", 400),
    pickup(place.mill, "2026-11-21", 30),
  ]
  for i, made in pickups {
    author = if i % 2 == 0 { place.ann } else { place.bo }
    _ = author.send(Server.reports.add(place.id, made))
  }

  place
}

test "the estimates grow by each block's rate as the days pass" {
  play(() => {
    Elmwood { id, ann, .. } = littered_elmwood()
    expect ann.send(Server.litter.overview(id)).blocks.map(it => it.reading.lying) == [80, 150]
    wait(48h)
    expect ann.send(Server.litter.overview(id)).blocks.map(it => it.reading.lying) == [104, 153]
  })
}

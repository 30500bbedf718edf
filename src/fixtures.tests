// What the scenes start from: crews, blocks, reports and street changes, all made by calls to the
// server. A scene starts on 2027-03-01, just after 09:00 UTC.
import calls { Edit }
import time { Date }
import server/scenarios { TestClient }
import ./account { joined }
import ./blocks
import ./crew
import ./neighborhoods { Settings }
import ./reports { Outcome, Pickup }
import ./state { EventDate, Pieces }
import ./street_changes { ChangeDetails }

// ## Days, reports and street changes

pub fn ago(days: Int) -> EventDate {
  Date { year: 2027, month: 3, day: 1 }.plus_days(-days) else panic("a test's date is valid")
}

pub fn dated(written: Str) -> EventDate { Date.parse(written) else panic("a test's date is valid") }

pub fn pickup(block_id: Str, date: EventDate, pieces: Pieces, outcome: Outcome = :full) -> Pickup {
  Pickup { block_id, date, pieces, outcome, note: "" }
}

pub fn bin(days_ago: Int) -> ChangeDetails {
  ChangeDetails { label: "New bin", date: ago(days_ago) }
}

// ## Crews and blocks

// Starts the neighborhood Elmwood, and returns its id.
pub fn start_elmwood(leader: TestClient, zone: Str = "UTC") -> Text {
  leader.send(Server.neighborhoods.start(Settings { name: "Elmwood", zone }))
}

// Moves the time zone west, to where it's still the day before, until 10:00 UTC.
pub fn move_to_honolulu(leader: TestClient, id: Str) {
  seen = leader.send(Server.neighborhoods.one(id)).settings
  moved = Settings { ..seen, zone: "Pacific/Honolulu" }
  _ = leader.send(Server.neighborhoods.update(id, Edit.of(seen, moved)))
}

pub fn code_of(leader: TestClient, id: Str) -> Text {
  leader.send(Server.crew.list(id)).invitation_code else panic("a leader gets the code")
}

// Makes an account for someone, who then joins by the leader's link.
pub fn volunteer(leader: TestClient, id: Str, name: Str) -> TestClient {
  person = joined(name)
  person.send(Server.crew.join(id, code_of(leader, id)))
  person
}

pub fn id_in_crew(person: TestClient, id: Str) -> Text {
  person.send(Server.crew.list(id)).people.filter(it => it.is_me)[0].id
}

// Each is how many days ago a full cleaning was, and its pieces.
pub type Cleanings = List<(Int, Pieces)>

// The leader reports the cleanings. Returns the block's id.
pub fn new_block(leader: TestClient, id: Str, name: Str, cleanings: Cleanings = []) -> Text {
  leader.send(Server.blocks.add(id, name))
  block_id = copy leader.send(Server.blocks.list(id)).filter(it => it.details.name == name)[0].id
  for (days_ago, pieces) in cleanings {
    _ = leader.send(Server.reports.add(id, pickup(block_id, ago(days_ago), pieces)))
  }

  block_id
}

// ## Elmwood with two blocks

// Lea leads Elmwood, where Ann and Bo volunteer. `market` and `mill` are its blocks' ids.
pub data Elmwood {
  id: Text,
  lea: TestClient,
  ann: TestClient,
  bo: TestClient,
  market: Text,
  mill: Text,
}

pub fn elmwood(zone: Str = "UTC") -> Elmwood {
  lea = joined("lea")
  id = start_elmwood(lea, zone)
  (ann, bo) = (volunteer(lea, id, "ann"), volunteer(lea, id, "bo"))
  lea.send(Server.blocks.add(id, "Market St\nMill Lane"))
  listed = lea.send(Server.blocks.list(id))
  Elmwood { id, lea, ann, bo, market: listed[0].id, mill: listed[1].id }
}

// Today is March 1.
// - Market St gathered 90 pieces in 10 days and then 150 in 10, which is 12 a day. It was fully
//   cleaned 8 days ago, and 16 pieces have been picked up since, so 12 × 8 − 16 = 80 are left.
// - Mill Lane gathered 30 pieces in 20 days, and has been left for 100, so it has 150.
pub fn littered_elmwood(zone: Str = "UTC") -> Elmwood {
  place = elmwood(zone)
  pickups = [
    pickup(place.market, dated("2027-02-21"), 150),
    pickup(place.market, dated("2027-01-30"), 25, :partial),
    pickup(place.market, dated("2027-02-01"), 700),
    pickup(place.market, dated("2027-02-05"), 20, :partial),
    pickup(place.market, dated("2027-02-11"), 60),
    pickup(place.market, dated("2027-02-11"), 10, :partial),
    pickup(place.market, dated("2027-02-25"), 16, :partial),
    pickup(place.mill, dated("2026-11-01"), 400),
    pickup(place.mill, dated("2026-11-21"), 30),
  ]
  for i, made in pickups {
    author = if i % 2 == 0 { place.ann } else { place.bo }
    _ = author.send(Server.reports.add(place.id, made))
  }

  place
}

// ## Elmwood with just Oak St

// Lea leads, and Ann volunteers. `oak` is the block's id.
pub data Oak { id: Text, oak: Text, lea: TestClient, ann: TestClient }

// The rate is 2 a day, and the estimate is 14.
pub const two_cleanings: Cleanings = [(17, 100), (7, 20)]

// With no street change, the rate is 14 a day, and the estimate is 98.
pub const four_cleanings: Cleanings = [(63, 500), (35, 560), (21, 168), (7, 56)]

// The last was today, and found 40 pieces. The rate is 4 a day.
pub const cleaned_today: Cleanings = [(10, 100), (0, 40)]

pub fn oak_street(cleanings: Cleanings = []) -> Oak {
  lea = joined("lea")
  id = start_elmwood(lea)
  oak = new_block(lea, id, "Oak St", cleanings)
  Oak { id, oak, ann: volunteer(lea, id, "ann"), lea }
}

pub fn Oak.add(self, details: ChangeDetails) -> Text {
  @lea.send(Server.street_changes.add(@id, @oak, details))
}

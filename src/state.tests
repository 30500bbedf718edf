// These tests break each rule on purpose. The mutations never do, so nothing else would notice if
// a rule were weakened or removed.

const allowed = "allowed"
const membership = Membership { since: Moment.epoch() }

fn led_by(leader_id: Str) -> Neighborhood { Neighborhood { name: "Elm", zone: "UTC", leader_id } }

fn invitation(code: Str) -> Private<Invitation> { Private("elm", Invitation { code }) }

fn showing(code: Text) -> Membership {
  Membership { ..membership, shown_code: Private("elm", code) }
}

const today = Date { year: 2027, month: 3, day: 1 }

fn report_by(
  author_id: Str,
  block_id: Str = "oak",
  date: EventDate = today,
  editor_id: Str? = none,
) -> Private<Report> {
  changed_by = editor_id else author_id
  Private("elm", Report {
    block_id,
    date,
    pieces: 5,
    is_full: true,
    note: "",
    author_id,
    changed_by,
  })
}

// Lea leads the neighborhood "elm", where Ann and Bo volunteer. Ann has made a report for each
// of its blocks, one of which is retired.
fn elm() -> State {
  var db = State {}
  db.neighborhoods.insert("elm", led_by("lea"))
  db.invitations.insert("elm", invitation("current"))
  for user_id in ["lea", "ann", "bo"] { db.crew.insert(("elm", user_id), membership) }
  db.blocks.insert(("elm", "oak"), Block { name: "Oak St" })
  db.reports.insert(("elm", "1"), report_by("ann", date: Date { ..today, month: 2 }))
  db.blocks.insert(("elm", "old"), Block { name: "Old St", is_retired: true })
  db.reports.insert(("elm", "0"), report_by("ann", "old", date: Date { ..today, month: 2 }))

  // Lea has also started three that have little or nothing in them.
  for id in ["empty", "with a block", "with Bo"] {
    db.neighborhoods.insert(id, led_by("lea"))
    db.invitations.insert(id, Private(id, Invitation { code: id }))
    db.crew.insert((id, "lea"), membership)
  }

  db.blocks.insert(("with a block", "ash"), Block { name: "Ash St" })
  db.crew.insert(("with Bo", "bo"), membership)
  db
}

// It names the rule that refuses an edit, so that one rule can't hide the loss of another.
fn verdict(user_id: Str, role: Int = 0, make_edit: fn(edit State)) -> Text {
  verdict_on(elm(), user_id, role, make_edit)
}

fn verdict_on(before: State, user_id: Str, role: Int = 0, make_edit: fn(edit State)) -> Text {
  var after = copy before, tx = saved_state.fake_tx(user_id, today.start_of_day(), role)
  make_edit(edit after)
  saved_state.run_rules(before, after, edit tx)
  if tx.broken_rule is some(broken) { "{broken.text()}" } else { allowed }
}

test "only staff can set someone else's name" {
  rule = "only staff can set someone else's name"
  expect verdict("ann", db => db.names.put("ann", "Ann")) == allowed
  expect verdict("bo", db => db.names.put("ann", "Ann")) == rule
  expect verdict("bo", Role.staff.rank(), db => db.names.put("ann", "Ann")) == allowed
}

test "only the leader changes a neighborhood" {
  expect verdict("lea", db => db.neighborhoods.put("elm", led_by("ann"))) == allowed
  expect verdict("ann", Role.admin.rank(), db => db.neighborhoods.put("elm", led_by("ann")))
    == "only the leader changes a neighborhood"
}

test "the leader is in the crew" {
  rule = "the leader is in the crew"
  expect verdict("lea", db => db.neighborhoods.put("elm", led_by("mal"))) == rule
  expect verdict("lea", db => db.crew.remove(("elm", "lea"))) == rule
}

test "only the leader replaces the invitation" {
  expect verdict("lea", db => db.invitations.put("elm", invitation("new"))) == allowed
  expect verdict("ann", db => db.invitations.put("elm", invitation("new")))
    == "only the leader replaces the invitation"
}

fn remove_ann(edit db: State, next_code: Str) {
  db.crew.remove(("elm", "ann"))
  db.invitations.put("elm", invitation(next_code))
}

test "people join by themselves, and only the leader removes them" {
  rule = "people join by themselves, and only the leader removes them"
  expect verdict("cy", db => db.crew.put(("elm", "cy"), showing("current"))) == allowed
  expect verdict("lea", db => db.crew.put(("elm", "cy"), showing("current"))) == rule
  expect verdict("ann", db => db.crew.remove(("elm", "ann"))) == allowed
  expect verdict("lea", db => remove_ann(edit db, "new")) == allowed
  expect verdict("bo", db => db.crew.remove(("elm", "ann"))) == rule
}

test "only the current link lets someone join a crew" {
  rule = "only the current link lets someone join a crew"
  for uninvited in [membership, showing("earlier"), showing("")] {
    expect verdict("mal", Role.admin.rank(), db => db.crew.put(("elm", "mal"), uninvited)) == rule
  }

  expect verdict("mal", db => db.crew.put(("ash", "mal"), membership)) == rule
  starting = verdict("cy", db => {
    db.neighborhoods.put("ash", led_by("cy"))
    db.crew.put(("ash", "cy"), membership)
  })

  expect starting == allowed
}

test "a removal replaces the link" {
  rule = "a removal replaces the link"
  expect verdict("lea", db => db.crew.remove(("elm", "ann"))) == rule
  expect verdict("lea", db => remove_ann(edit db, "current")) == rule
}

fn delete_all_of(edit db: State, id: Str) {
  db.neighborhoods.remove(id)
  db.invitations.remove(id)
  for ids in db.crew.all().under(id).keys() { db.crew.remove(ids) }
  for ids in db.blocks.all().under(id).keys() { db.blocks.remove(ids) }
}

test "only an empty neighborhood is deleted, and nothing of it stays" {
  rule = "only an empty neighborhood is deleted, and nothing of it stays"
  expect verdict("lea", db => delete_all_of(edit db, "empty")) == allowed
  expect verdict("lea", db => db.neighborhoods.remove("empty")) == rule
  expect verdict("lea", db => delete_all_of(edit db, each("with a block", "with Bo"))) == rule
  keeping_link = verdict("lea", db => {
    db.neighborhoods.remove("empty")
    db.crew.remove(("empty", "lea"))
  })

  keeping_leader = verdict("lea", db => {
    db.neighborhoods.remove("empty")
    db.invitations.remove("empty")
  })

  expect keeping_link == rule and keeping_leader == rule
}

test "only the leader changes the blocks" {
  ids = ("elm", each("oak", "new"))
  expect verdict("lea", db => db.blocks.put(ids, Block { name: "Ash St" })) == allowed
  expect verdict("ann", db => db.blocks.put(ids, Block { name: "Ash St" }))
    == "only the leader changes the blocks"
}

fn naming(before: State, block_id: Str, name: PlaceName) -> Text {
  verdict_on(before, "lea", db => db.blocks.put(("elm", block_id), Block { name, note: "Edited" }))
}

test "no block is given a blank name, or another's, but it can keep the one that it has" {
  rule = "no block is given a blank name, or another's"
  expect naming(elm(), each("oak", "new"), each("OLD ST\u{200e}", "\u{200e}")) == rule

  // Only another neighborhood has an Ash St.
  expect naming(elm(), "new", "Ash St") == allowed and naming(elm(), "oak", "OAK ST") == allowed

  var before = elm()
  before.blocks.insert(("elm", "twin"), Block { name: "Oak St\u{200e}" })
  before.blocks.insert(("elm", "blank"), Block { name: "\u{200e}" })
  expect naming(before, "twin", "Oak St\u{200e}") == allowed
  expect naming(before, "blank", "\u{200e}") == allowed
  expect naming(before, "twin", "OAK ST") == rule
}

test "only the crew reports, and only the author or the leader changes a report" {
  rule = "only the crew reports, and only the author or the leader changes a report"
  for user_id in ["ann", "lea", "bo", "mal", ""] {
    expected = if user_id == "ann" or user_id == "lea" { allowed } else { rule }
    corrected = report_by("ann", editor_id: user_id)
    expect verdict(user_id, db => db.reports.put(("elm", "1"), corrected)) == expected
    expect verdict(user_id, db => db.reports.remove(("elm", "1"))) == expected
  }

  expect verdict("mal", db => db.reports.put(("elm", "2"), report_by("mal"))) == rule
}

test "a report is always in its author's name" {
  rule = "a report is always in its author's name"
  expect verdict("bo", db => db.reports.put(("elm", "2"), report_by("bo"))) == allowed
  expect verdict("lea", db => db.reports.put(("elm", "2"), report_by("bo"))) == rule
  expect verdict("lea", db => db.reports.put(("elm", "1"), report_by("lea"))) == rule
}

test "a report names whoever saved it last" {
  rule = "a report names whoever saved it last"
  expect verdict("lea", db => db.reports.put(("elm", "1"), report_by("ann"))) == rule
  blamed = report_by("ann", editor_id: "lea")
  expect verdict("ann", db => db.reports.put(("elm", each("1", "2")), blamed)) == rule
}

test "a retired block takes no new reports, and its old ones can be corrected or moved" {
  rule = "a retired block takes no new reports"
  expect verdict("ann", db => db.reports.put(("elm", each("1", "2")), report_by("ann", "old")))
    == rule
  expect verdict("ann", db => db.reports.put(("elm", "0"), report_by("ann", each("old", "oak"))))
    == allowed
}

test "nobody reports a day that hasn't come" {
  early = report_by("ann", date: Date { ..today, day: 2 })
  expect verdict("ann", db => db.reports.put(("elm", each("1", "2")), early))
    == "nobody reports a day that hasn't come"
}

test "a day that has come in UTC may not have come in the neighborhood" {
  refusal = verdict("lea", db => {
    db.neighborhoods.put("elm", Neighborhood { ..led_by("lea"), zone: "America/Chicago" })
    db.reports.put(("elm", "2"), report_by("lea"))
  })

  expect refusal == "nobody reports a day that hasn't come"
}

test "the day turns at the neighborhood's midnight, in summer time too" {
  midnights = [
    ("America/Chicago", "2027-03-14T06:00:00Z", "2027-03-13", "2027-03-14"),
    ("America/Chicago", "2027-03-15T05:00:00Z", "2027-03-14", "2027-03-15"),
    ("Asia/Kolkata", "2027-12-31T18:30:00Z", "2027-12-31", "2028-01-01"),
  ]
  for (zone, written, ending, beginning) in midnights {
    place = Neighborhood { ..led_by("lea"), zone }
    midnight = time.parse(written) else panic("a test's time is valid")
    expect "{place.date_at(midnight - 1s)}" == ending and "{place.date_at(midnight)}" == beginning
  }
}

test "a report has up to 100,000 pieces, and a date in 2000 or later" {
  expect [-1, 0, 100_000, 100_001].map(it => Pieces.of(it) is not none)
    == [false, true, true, false]
  expect EventDate.of(Date { year: 1999, month: 12, day: 31 }) is none
  expect EventDate.of(Date { year: 2000, month: 1, day: 1 }) is not none
}

test "a report's block is in its neighborhood" {
  rule = "a report's block is in its neighborhood"
  expect verdict("ann", db => db.reports.put(("elm", "1"), report_by("ann", block_id: "x"))) == rule
  expect verdict("lea", db => db.blocks.remove(("elm", "oak"))) == rule
}

// ## Street changes

// Each is an id, and a day in February or March.
fn changes(made: [(Str, Str)]) -> Private<StreetChanges> {
  listed: StreetChanges = made.map(((id, day)) => StreetChange {
    id,
    label: "New bin",
    date: Date.parse("2027-{day}") else panic("a test's date is valid"),
  })

  Private("elm", listed)
}

// Oak St and the retired block each have one, which a move of time zone has left ahead of today.
fn changed_elm() -> State {
  var db = elm()
  for block_id in ["oak", "old"] {
    db.street_changes.insert(("elm", block_id), changes([("a", "03-02")]))
  }

  db
}

fn recording(user_id: Str, block_id: Str, made: [(Str, Str)]) -> Text {
  verdict_on(
    changed_elm(),
    user_id,
    Role.admin.rank(),
    db => db.street_changes.put(("elm", block_id), changes(made)),
  )
}

test "only the leader adds, corrects or deletes a street change" {
  rule = "only the leader adds, corrects or deletes a street change"
  for (user_id, expected) in [("lea", allowed), ("ann", rule), ("mal", rule)] {
    expect recording(user_id, "oak", [("b", "02-01"), ("a", "03-02")]) == expected
    expect recording(user_id, "oak", [("a", "02-01")]) == expected
    expect recording(user_id, "oak", []) == expected
    expect verdict_on(changed_elm(), user_id, db => db.street_changes.remove(("elm", "oak")))
      == expected
  }
}

test "no street change is given a day that hasn't come" {
  expect recording("lea", "oak", [("b", "03-01"), ("a", "03-02")]) == allowed
  expect recording("lea", "oak", [each(("a", "03-03"), ("b", "03-02"))])
    == "no street change is given a day that hasn't come"
}

test "a retired block takes no new street changes, and its own can be corrected or deleted" {
  expect recording("lea", "old", [("b", "02-01")]) == "a retired block takes no new street changes"
  expect recording("lea", "old", [("a", "02-01")]) == allowed
    and recording("lea", "old", []) == allowed
}

test "a street change is on a block, and goes with it" {
  rule = "a street change is on a block, and goes with it"
  expect recording("lea", "x", [("a", "02-01")]) == rule
  var before = elm()
  before.blocks.insert(("elm", "ash"), Block { name: "Ash St" })
  before.street_changes.insert(("elm", "ash"), changes([("a", "02-01")]))
  expect verdict_on(before, "lea", db => db.blocks.remove(("elm", "ash"))) == rule
}

test "a block has at most 20 street changes, and one a day" {
  days: List<Text> = List.filled_by(21, n => "02-{(n + 1).zero_pad(2)}")
  made = days.map(day => (day[..], day[..]))
  expect recording("lea", "oak", made[..20]) == allowed
  expect recording("lea", "oak", made) == "no block is taken past its limit"

  bin = StreetChange { id: "a", label: "New bin", date: today }
  expect StreetChanges.of([bin, StreetChange { ..bin, id: "b" }]) is none
}

test "a street change's label has 1 to 80 characters, and isn't blank" {
  labels: List<Text> = ["", " \u{a0}", "x", "é".repeat(80), "x".repeat(81)]
  expect labels.map(it => ChangeLabel.of(it) is not none) == [false, false, true, true, false]
}

// ## The limits

const account_limit = "no account is taken past a limit"
const neighborhood_limit = "no neighborhood is taken past a limit"

// Bo's reports have the ids "bo 0", "bo 1" and so on. Ann still has her two.
fn flooded_by_bo(count: Int) -> State {
  var db = elm()
  for n in 0..count { db.reports.insert(("elm", "bo {n}"), report_by("bo")) }
  db
}

fn adding_report(before: State, user_id: Str) -> Text {
  verdict_on(before, user_id, db => db.reports.put(("elm", "new"), report_by(user_id)))
}

test "an account is the author of at most 20,000 reports" {
  expect adding_report(flooded_by_bo(19_999), "bo") == allowed
  expect adding_report(flooded_by_bo(20_000), "bo") == account_limit
}

test "a neighborhood holds at most 50,000 reports" {
  expect adding_report(flooded_by_bo(49_997), "ann") == allowed
  expect adding_report(flooded_by_bo(49_998), "ann") == neighborhood_limit
}

fn start_many(edit db: State, leader_id: Str, count: Int) {
  for n in 0..count {
    db.neighborhoods.insert("place {n}", led_by(leader_id))
    db.crew.insert(("place {n}", leader_id), membership)
  }
}

test "an account leads at most 10 neighborhoods" {
  expect verdict("ann", db => start_many(edit db, "ann", 10)) == allowed
  expect verdict("ann", db => start_many(edit db, "ann", 11)) == account_limit

  var busy = elm()
  start_many(edit busy, "ann", 10)
  expect verdict_on(busy, "lea", db => db.neighborhoods.put("elm", led_by("ann"))) == account_limit
}

fn list_many(edit db: State, count: Int) {
  for n in 0..count {
    db.blocks.insert(("elm", "{n}"), Block { name: "Block {n}" })
  }
}

test "a neighborhood holds at most 500 blocks, counting retired ones" {
  expect verdict("lea", db => list_many(edit db, 498)) == allowed
  expect verdict("lea", db => list_many(edit db, 499)) == neighborhood_limit
}

test "what's already over the limits can be corrected and deleted" {
  var over = flooded_by_bo(50_010)
  start_many(edit over, "lea", 12)
  list_many(edit over, 510)
  tidying = verdict_on(over, "lea", db => {
    db.reports.put(("elm", "bo 0"), report_by("bo", editor_id: "lea"))
    db.reports.remove(("elm", "bo 1"))
    db.blocks.put(("elm", "0"), Block { name: "Ash St" })
    db.blocks.remove(("elm", "1"))
    db.neighborhoods.put("elm", Neighborhood { ..led_by("lea"), name: "Ash" })
    db.neighborhoods.put("with Bo", led_by("bo"))
  })

  expect tidying == allowed
}

// These tests break each rule on purpose. The mutations never do, so nothing else would notice if
// a rule were weakened or removed.

const membership = Membership { since: Moment.epoch() }

fn led_by(leader_id: Str) -> Neighborhood { Neighborhood { name: "Elm", zone: "UTC", leader_id } }

const today = Date { year: 2027, month: 3, day: 1 }

fn report_by(author_id: Str, block_id: Str = "oak", date: PickupDate = today) -> Private<Report> {
  report = Report {
    block_id,
    date,
    pieces: 5,
    is_full: true,
    note: "",
    author_id,
    changed_by: author_id,
  }

  Private("elm", report)
}

// Lea leads the neighborhood "elm", where Ann and Bo volunteer. Ann has made one report.
fn elm() -> State {
  var db = State {}
  db.neighborhoods.insert("elm", led_by("lea"))
  for user_id in ["lea", "ann", "bo"] { db.crew.insert(("elm", user_id), membership) }
  db.blocks.insert(("elm", "oak"), Block { name: "Oak St" })
  db.reports.insert(("elm", "1"), report_by("ann", date: Date { ..today, month: 2 }))
  db
}

fn is_allowed(user_id: Str, role: Int = 0, make_edit: fn(edit State)) -> Bool {
  before = elm()
  var after = copy before, tx = saved_state.fake_tx(user_id, today.start_of_day(), role)
  make_edit(edit after)
  saved_state.run_rules(before, after, edit tx)
  tx.broken_rule is none
}

test "only staff can set someone else's name" {
  expect is_allowed("ann", db => db.names.put("ann", "Ann"))
  expect not is_allowed("bo", db => db.names.put("ann", "Ann"))
  expect is_allowed("bo", Role.staff.rank(), db => db.names.put("ann", "Ann"))
}

test "only the leader changes a neighborhood" {
  expect is_allowed("lea", db => db.neighborhoods.put("elm", led_by("ann")))
  expect not is_allowed("ann", Role.admin.rank(), db => db.neighborhoods.put("elm", led_by("ann")))
}

test "the leader is in the crew" {
  expect not is_allowed("lea", db => db.neighborhoods.put("elm", led_by("mal")))
  expect not is_allowed("lea", db => db.crew.remove(("elm", "lea")))
}

test "only the leader replaces the invitation" {
  invitation = Private("elm", Invitation { code: "new" })
  expect is_allowed("lea", db => db.invitations.put("elm", invitation))
  expect not is_allowed("ann", db => db.invitations.put("elm", invitation))
}

test "people join by themselves, and only the leader removes them" {
  expect is_allowed("cy", db => db.crew.put(("elm", "cy"), membership))
  expect not is_allowed("lea", db => db.crew.put(("elm", "cy"), membership))
  expect is_allowed(each("ann", "lea"), db => db.crew.remove(("elm", "ann")))
  expect not is_allowed("bo", db => db.crew.remove(("elm", "ann")))
}

test "only the leader changes the blocks" {
  ids = ("elm", each("oak", "new"))
  expect is_allowed("lea", db => db.blocks.put(ids, Block { name: "Ash St" }))
  expect not is_allowed("ann", db => db.blocks.put(ids, Block { name: "Ash St" }))
}

test "only the crew reports, and only the author or the leader changes a report" {
  for user_id in ["ann", "lea", "bo", "mal", ""] {
    may_change = user_id == "ann" or user_id == "lea"
    expect is_allowed(user_id, db => db.reports.put(("elm", "1"), report_by("ann"))) == may_change
    expect is_allowed(user_id, db => db.reports.remove(("elm", "1"))) == may_change
  }

  expect not is_allowed("mal", db => db.reports.put(("elm", "2"), report_by("mal")))
}

test "a report is always in its author's name" {
  expect is_allowed("bo", db => db.reports.put(("elm", "2"), report_by("bo")))
  expect not is_allowed("lea", db => db.reports.put(("elm", "2"), report_by("bo")))
  expect not is_allowed("lea", db => db.reports.put(("elm", "1"), report_by("lea")))
}

test "nobody reports a day that hasn't come" {
  early = report_by("ann", date: Date { ..today, day: 2 })
  expect not is_allowed("ann", db => db.reports.put(("elm", each("1", "2")), early))
}

test "a report's block is in its neighborhood" {
  expect not is_allowed("ann", db => db.reports.put(("elm", "1"), report_by("ann", block_id: "x")))
  expect not is_allowed("lea", db => db.blocks.remove(("elm", "oak")))
}

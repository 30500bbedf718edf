// These tests break each rule on purpose. The mutations never do, so nothing else would notice if
// a rule were weakened or removed.

const membership = Membership { since: Moment.epoch() }

fn led_by(leader_id: Str) -> Neighborhood { Neighborhood { name: "Elm", zone: "UTC", leader_id } }

// Lea leads the neighborhood "elm", where Ann and Bo volunteer.
fn elm() -> State {
  var db = State {}
  db.neighborhoods.insert("elm", led_by("lea"))
  for user_id in ["lea", "ann", "bo"] { db.crew.insert(("elm", user_id), membership) }
  db.blocks.insert(("elm", "oak"), Block { name: "Oak St" })
  db
}

fn is_allowed(user_id: Str, role: Int = 0, make_edit: fn(edit State)) -> Bool {
  before = elm()
  var after = copy before, tx = saved_state.fake_tx(user_id, Moment.epoch(), role)
  make_edit(edit after)
  saved_state.run_rules(before, after, edit tx)
  tx.broken_rule is none
}

test "only staff can set someone else's name" {
  expect is_allowed("ann", db => db.names.put("ann", "Ann"))
  expect not is_allowed("bo", db => db.names.put("ann", "Ann"))
  expect is_allowed("bo", Role.staff.rank(), db => db.names.put("ann", "Ann"))
}

test "only the leader changes a neighborhood" {
  expect is_allowed("lea", db => db.neighborhoods.put("elm", led_by("ann")))
  expect not is_allowed("ann", Role.admin.rank(), db => db.neighborhoods.put("elm", led_by("ann")))
}

test "the leader is in the crew" {
  expect not is_allowed("lea", db => db.neighborhoods.put("elm", led_by("mal")))
  expect not is_allowed("lea", db => db.crew.remove(("elm", "lea")))
}

test "only the leader replaces the invitation" {
  invitation = Private("elm", Invitation { code: "new" })
  expect is_allowed("lea", db => db.invitations.put("elm", invitation))
  expect not is_allowed("ann", db => db.invitations.put("elm", invitation))
}

test "people join by themselves, and only the leader removes them" {
  expect is_allowed("cy", db => db.crew.put(("elm", "cy"), membership))
  expect not is_allowed("lea", db => db.crew.put(("elm", "cy"), membership))
  expect is_allowed(each("ann", "lea"), db => db.crew.remove(("elm", "ann")))
  expect not is_allowed("bo", db => db.crew.remove(("elm", "ann")))
}

test "only the leader changes the blocks" {
  ids = ("elm", each("oak", "new"))
  expect is_allowed("lea", db => db.blocks.put(ids, Block { name: "Ash St" }))
  expect not is_allowed("ann", db => db.blocks.put(ids, Block { name: "Ash St" }))
}

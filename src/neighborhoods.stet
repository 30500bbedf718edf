// Starting, changing and listing neighborhoods.
import calls { Edit }
import time { Date }
import tzdata
import server/backend { Now, Tx, User }
import ./access
import ./account
import ./crew
import ./state { Membership, Neighborhood, PlaceName, State }

pub data Settings { name: PlaceName, zone: Text }

pub data Summary { key id: Text, settings: Settings, leader: Text, is_leader: Bool, crew_size: Int }

fn summary(db: State, member: access.Member) -> Summary {
  Neighborhood { name, zone, leader_id } = member.neighborhood
  Summary {
    id: member.neighborhood_id,
    settings: Settings { name, zone },
    leader: account.name_of(db, leader_id),
    is_leader: member.is_leader(),
    crew_size: db.crew.count_under(member.neighborhood_id),
  }
}

export query mine(user: User, db: State) -> List<Summary> {
  claim if succeeds {
    every it in result { access.is_in_crew(db, it.id, user.id) }
  }

  access.memberships(db, user).map(member => summary(db, member))
}

export query one(user: User, db: State, id: Text) -> Summary {
  summary(db, access.member(db, user, id))
}

export query today(user: User, db: State, now: Now, id: Text) -> Date {
  access.member(db, user, id).neighborhood.date_at(now)
}

// Whoever starts a neighborhood leads it. Returns its id.
export mutation start(user: User, edit db: State, edit tx: Tx, settings: Settings) -> Text {
  Settings { name, zone } = settings
  check_zone(zone)
  if not db.can_lead_another(user.id) {
    fail calls.invalid("{crew.leading_limit}. Hand one over first.")
  }

  id = tx.new_id()
  db.neighborhoods.insert(id, Neighborhood { name, zone, leader_id: user.id })
  db.crew.insert((id, user.id), Membership { since: tx.now })
  crew.replace_invitation(edit db, edit tx, id)
  id
}

export mutation update(user: User, edit db: State, id: Text, change: Edit<Settings>) -> Settings {
  saved = access.leader(db, user, id).neighborhood
  settings = change.over(Settings { name: saved.name, zone: saved.zone })
  check_zone(settings.zone)
  db.neighborhoods.put(id, Neighborhood { ..saved, name: settings.name, zone: settings.zone })
  settings
}

// This is for one that was started by mistake, so it can never take anyone's reports with it.
export mutation delete(user: User, edit db: State, id: Text) {
  _ = access.leader(db, user, id)
  if db.blocks.count_under(id) > 0 or db.crew.count_under(id) > 1 {
    fail calls.invalid("A neighborhood that has blocks or volunteers can't be deleted.")
  }

  db.crew.remove((id, user.id))
  db.invitations.remove(id)
  db.neighborhoods.remove(id)
}

export query zones(_user: User) -> List<Text> { tzdata.names() }

fn check_zone(zone: Str) {
  if tzdata.load(zone) is none {
    fail calls.invalid("Choose a time zone from the list, such as America/Chicago.", field: "zone")
  }
}

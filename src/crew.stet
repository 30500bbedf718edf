// Joining and leaving a neighborhood's crew. In each export, `id` is the neighborhood's.
import calls { CallError }
import server/backend { Tx, User }
import server/private_rows { Private }
import ./access { leads }
import ./account
import ./limits
import ./state { Invitation, Membership, State }

pub data Tally { pickups: Int = 0, pieces: Int = 0 }
pub data Volunteer { key id: Text, name: Text, is_leader: Bool, is_me: Bool, tally: Tally }

// `former` has those who are no longer in the crew but still have reports, and `total` includes
// them. Only the leader gets the invitation's code.
pub data Crew {
  people: List<Volunteer>,
  former: List<Volunteer>,
  total: Tally,
  invitation_code: Text?,
}

// All that someone learns from an invitation before they accept it.
pub data Welcome { neighborhood: Text, leader: Text, has_joined: Bool }

export query list(user: User, db: State, id: Text) -> Crew {
  // Only the leader is sent the link.
  claim if succeeds {
    result.invitation_code
      == if leads(db, id, user.id) { access.current_code(db, id) } else { none }
  }

  member = access.member(db, user, id)
  var total = Tally {}, by_author = Map<Text, Tally>()
  for _, report in access.reports(db, member) {
    total.count(report.pieces)
    by_author.get_or_insert(report.author_id, Tally {}).count(report.pieces)
  }

  former_ids = by_author.keys().filter(author_id => not db.crew.has((id, author_id)))
  Crew {
    people: volunteers(db, member, access.crew_ids(db, member), by_author),
    former: volunteers(db, member, former_ids, by_author),
    total,
    invitation_code: access.invitation_code(db, member),
  }
}

fn volunteers(
  db: State,
  caller: access.Member,
  ids: [Text],
  tallies: Map<Text, Tally>,
) -> List<Volunteer> {
  var people = ids.map(person_id => Volunteer {
    id: person_id,
    name: account.name_of(db, person_id),
    is_leader: person_id == caller.neighborhood.leader_id,
    is_me: person_id == caller.user_id,
    tally: tallies.get(person_id) else Tally {},
  })

  people.sort_by(person => -person.tally.pieces)
  people
}

fn Tally.count(edit self, pieces: Int) {
  @pickups += 1
  @pieces += pieces
}

export query welcome(user: User, db: State, id: Text, code: Text) -> Welcome {
  claim succeeds == (access.current_code(db, id) == code)
  claim if fails CallError(refusal) { refusal == calls.not_found(access.dead_link) }

  place = access.invited_to(db, id, code)
  Welcome {
    neighborhood: place.name,
    leader: account.name_of(db, place.leader_id),
    has_joined: db.crew.has((id, user.id)),
  }
}

export mutation join(user: User, edit db: State, edit tx: Tx, id: Text, code: Text) {
  claim succeeds == (access.current_code(old db, id) == code)
  claim if succeeds { access.is_in_crew(db, id, user.id) }

  _ = access.invited_to(db, id, code)
  if not db.crew.has((id, user.id)) {
    db.crew.insert((id, user.id), Membership { since: tx.now, shown_code: Private(id, code) })
  }
}

export mutation leave(user: User, edit db: State, id: Text) {
  claim succeeds == (access.is_in_crew(old db, id, user.id) and not leads(old db, id, user.id))
  claim if succeeds { has_gone_alone(old db, db, id, user.id) }

  if access.member(db, user, id).is_leader() {
    fail calls.invalid("Hand the lead to someone else before you leave.")
  }

  db.crew.remove((id, user.id))
}

export mutation remove(user: User, edit db: State, edit tx: Tx, id: Text, person_id: Text) {
  claim succeeds == (leads(old db, id, user.id) and person_id != user.id)
  claim if succeeds {
    has_gone_alone(old db, db, id, person_id) and has_new_link(old db, db, id)
  }

  _ = access.leader(db, user, id)
  if person_id == user.id {
    fail calls.invalid("Hand the lead to someone else before you leave.")
  }

  db.crew.remove((id, person_id))

  // They may still have the link that they joined by, even if they've just left by themselves.
  replace_invitation(edit db, edit tx, id)
}

pub const leading_limit: Text =
  "An account can lead at most {limits.neighborhoods_per_leader} neighborhoods"

export mutation hand_over(user: User, edit db: State, edit tx: Tx, id: Text, person_id: Text) {
  // The lead only goes to someone who can use it, since nobody else can hand it back.
  claim succeeds
    == (leads(old db, id, user.id)
      and access.is_in_crew(old db, id, person_id)
      and (old tx).members.get(person_id)?.disabled == false
      and (person_id == user.id
        or (old db).neighborhoods.count_by(it => it.leader, person_id) < 10))
  claim if succeeds { leads(db, id, person_id) }

  leader = access.leader(db, user, id)
  if not db.crew.has((id, person_id)) { fail calls.invalid("They're no longer in the crew.") }
  if tx.members.get(person_id)?.disabled != false {
    fail calls.invalid("Their account has been disabled, so they can't lead.")
  }

  if person_id != user.id and not db.can_lead_another(person_id) {
    fail calls.invalid("{leading_limit}, so they can't take another.")
  }

  db.neighborhoods.put(id, state.Neighborhood { ..leader.neighborhood, leader_id: person_id })
}

export mutation replace_link(user: User, edit db: State, edit tx: Tx, id: Text) {
  claim succeeds == leads(old db, id, user.id)
  claim if succeeds { has_new_link(old db, db, id) }

  _ = access.leader(db, user, id)
  replace_invitation(edit db, edit tx, id)
}

pub fn replace_invitation(edit db: State, edit tx: Tx, id: Str) {
  // The store's ids can't be guessed, so one serves as the code.
  fresh = Private(id, Invitation { code: tx.new_id() })

  // A proof doesn't know that the store's ids never repeat.
  if db.invitations.get(id) == fresh { panic("a new id is new") }
  db.invitations.put(id, fresh)
}

// ## For the claims

// They take nobody else with them, and no report.
spec fn has_gone_alone(before: State, after: State, id: Text, person_id: Text) -> Bool {
  not access.is_in_crew(after, id, person_id)
    and after.crew.differs_only_at(before.crew, (id, person_id))
    and identical(after.reports, before.reports)
}

spec fn has_new_link(before: State, after: State, id: Text) -> Bool {
  access.current_code(after, id) is some(code) and access.current_code(before, id) != code
}

// The leader's record of what has changed on a block, such as a new bin. In each export, `id` is
// the neighborhood's.
import calls { Edit, Seen }
import server/backend { Tx, User }
import server/private_rows { Private }
import ./access { Member, saved_changes }
import ./limits { street_changes_per_block }
import ./state { ChangeLabel, EventDate, State, StreetChange, StreetChanges }

// The part of a street change that the leader fills in.
pub data ChangeDetails { label: ChangeLabel, date: EventDate }

pub fn ChangeDetails.new(saved: StreetChange) -> ChangeDetails {
  claim result.label == saved.label and result.date == saved.date

  ChangeDetails { label: saved.label, date: saved.date }
}

// Returns the street change's id.
export mutation add(
  user: User,
  edit db: State,
  edit tx: Tx,
  id: Text,
  block_id: Text,
  details: ChangeDetails,
) -> Text {
  spec were = saved_changes(old db, id, block_id)
  claim succeeds
    == (access.leads(old db, id, user.id)
      and (old db).blocks.row((id, block_id))?.is_retired == false
      and were.size < 20
      and is_free_day(old db, id, were, details.date, old tx.now))
  claim if succeeds {
    has_one_more(were, result, details, saved_changes(db, id, block_id))
      and is_only_edit(old db, db, id, block_id)
  }

  leader = access.leader(db, user, id)
  if access.block(db, leader, block_id).is_retired {
    fail calls.invalid("That block is retired, so it takes no new street changes.")
  }

  others = access.street_changes(db, leader, block_id)
  if others.size >= street_changes_per_block {
    fail calls.invalid(
      "A block can have at most {street_changes_per_block} street changes. Deleting one makes room."
    )
  }

  check_day(leader, others, details.date, tx.now)
  change_id = tx.new_id()
  db.street_changes.put((id, block_id), Private(id, with_change(others, change_id, details)))
  change_id
}

export mutation update(
  user: User,
  edit db: State,
  edit tx: Tx,
  id: Text,
  block_id: Text,
  change_id: Text,
  change: Edit<ChangeDetails>,
) -> ChangeDetails {
  spec found = saved_changes(old db, id, block_id).first_where(it => it.id == change_id)
  spec rest = saved_changes(old db, id, block_id).filter(it => it.id != change_id)
  claim succeeds
    == (access.leads(old db, id, user.id)
      and found is some(was)
      and change.over(ChangeDetails(was)) returns typed
      and (typed == ChangeDetails(was) or is_free_day(old db, id, rest, typed.date, old tx.now)))
  claim if succeeds {
    found is some(was)
      and change.over(ChangeDetails(was)) == result
      and if result == ChangeDetails(was) {
        identical(db, old db)
      } else {
        has_one_more(rest, change_id, result, saved_changes(db, id, block_id))
          and is_only_edit(old db, db, id, block_id)
      }
  }

  leader = access.leader(db, user, id)
  all = access.street_changes(db, leader, block_id)
  saved = details_of(all, change_id)
  details = change.over(saved)

  // Saving the form as it was isn't a correction.
  if details == saved { return details }

  others = without(all, change_id)
  check_day(leader, others, details.date, tx.now)
  db.street_changes.put((id, block_id), Private(id, with_change(others, change_id, details)))
  prove others == rest
  prove has_one_more(others, change_id, details, saved_changes(db, id, block_id))
  details
}

export mutation delete(
  user: User,
  edit db: State,
  id: Text,
  block_id: Text,
  change_id: Text,
  seen: Seen<ChangeDetails>,
) {
  spec were = saved_changes(old db, id, block_id)
  claim succeeds
    == (access.leads(old db, id, user.id)
      and were.first_where(it => it.id == change_id) is some(was)
      and seen.check_unchanged(ChangeDetails(was)) succeeds)
  claim if succeeds {
    saved_changes(db, id, block_id) == were.filter(it => it.id != change_id)
      and is_only_edit(old db, db, id, block_id)
  }

  all = access.street_changes(db, access.leader(db, user, id), block_id)
  seen.check_unchanged(details_of(all, change_id))
  db.street_changes.put((id, block_id), Private(id, without(all, change_id)))
}

fn details_of(all: [StreetChange], change_id: Str) -> ChangeDetails {
  saved = all.first_where(it => it.id == change_id)
    else fail calls.not_found("That street change has been deleted.")
  ChangeDetails(saved)
}

fn check_day(leader: Member, others: [StreetChange], date: EventDate, now: Moment) {
  leader.neighborhood.check_has_come(date, now)
  if others.any(it => it.date.day_number() == date.day_number()) {
    fail calls.invalid("This block already has a street change on that day.", field: "date")
  }
}

pub fn with_change(others: StreetChanges, change_id: Str, details: ChangeDetails) -> StreetChanges {
  proved require every it in others { it.date.day_number() != details.date.day_number() }
  claim has_one_more(others, change_id, details, result)

  ChangeDetails { label, date } = details
  var all: List<StreetChange> = copy others
  at = all.partition_point(it => it.date.day_number() < date.day_number())
  all.insert(at, StreetChange { id: change_id, label, date })
  all
}

fn without(all: StreetChanges, change_id: Str) -> StreetChanges {
  all.filter(it => it.id != change_id)
}

// ## What should be accepted and saved, for the claims

spec fn is_free_day(
  db: State,
  id: Text,
  others: [StreetChange],
  date: EventDate,
  now: Moment,
) -> Bool {
  db.neighborhoods.row(id) is some(place)
    and date <= place.date_at(now)
    and every it in others { it.date.day_number() != date.day_number() }
}

spec fn has_one_more(
  others: [StreetChange],
  change_id: Str,
  details: ChangeDetails,
  all: [StreetChange],
) -> Bool {
  all.size == others.size + 1 and every it: StreetChange {
    all.has(it)
      == (others.has(it)
        or (it.id == change_id and it.label == details.label and it.date == details.date))
  }
}

// No report changes, and no other block's street changes.
spec fn is_only_edit(before: State, after: State, id: Text, block_id: Text) -> Bool {
  identical(after.reports, before.reports)
    and after.street_changes.differs_only_at(before.street_changes, (id, block_id))
}

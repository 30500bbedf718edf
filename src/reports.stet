// Reporting a pickup, and correcting or deleting the report. In each export, `id` is the
// neighborhood's.
import calls { CallError, Edit, Seen }
import server/backend { Tx, User }
import server/private_rows { Private }
import ../share/repeats
import ./access { Member }
import ./account
import ./limits
import ./state { Block, EventDate, Note, Pieces, Report, State }

// This isn't a Bool, so that a form can start with neither answer chosen.
pub type Outcome = full | partial

// The part of a report that its author fills in.
pub data Pickup { block_id: Text, date: EventDate, pieces: Pieces, outcome: Outcome, note: Note }

pub fn Pickup.new(report: Report) -> Pickup {
  claim says(report, result)

  Report { block_id, date, pieces, is_full, note, .. } = report
  Pickup { block_id, date, pieces, outcome: if is_full { :full } else { :partial }, note }
}

// What a report says now, for the form that's correcting it.
export query current(user: User, db: State, id: Text, report_id: Text) -> Pickup {
  Pickup(access.report_to_change(db, access.member(db, user, id), report_id))
}

// Returns the report's id. `may_repeat` says that the person has been told of a report just like
// this one, and wants both to count.
export mutation add(
  user: User,
  edit db: State,
  edit tx: Tx,
  id: Text,
  pickup: Pickup,
  may_repeat: Bool = false,
) -> Text {
  claim succeeds
    == (access.is_in_crew(old db, id, user.id)
      and is_valid(old db, id, pickup, old tx.now)
      and takes_reports(old db, id, pickup.block_id)
      and has_room(old db, id, user)
      and (may_repeat or not is_repeat(old db, id, pickup)))
  claim if succeeds {
    access.saved_report(db, id, result) is some(saved)
      and says(saved, pickup)
      and saved.author_id == user.id
      and saved.changed_by == user.id
      and (old db).reports.row((id, result)) is none
      and db.reports.differs_only_at(old db.reports, (id, result))
  }

  // An outsider gets one fixed refusal, so they can't ask whether a haul has been reported.
  claim if not access.is_in_crew(old db, id, user.id) {
    fails CallError(refusal) and refusal == calls.not_found(access.not_in_crew)
  }

  member = access.member(db, user, id)
  check_takes_reports(access.block(db, member, pickup.block_id))
  report = checked_report(member, pickup, user.id, tx.now)
  check_has_room(db, user, id)

  // This comes last, so that nobody is asked about a report that would be refused anyway.
  if not may_repeat { check_is_no_repeat(db, member, pickup) }
  report_id = tx.new_id()
  db.reports.insert((id, report_id), Private(id, report))
  report_id
}

export mutation update(
  user: User,
  edit db: State,
  edit tx: Tx,
  id: Text,
  report_id: Text,
  change: Edit<Pickup>,
) -> Pickup {
  claim succeeds
    == (access.saved_report(old db, id, report_id) is some(was)
      and may_change(old db, id, user.id, was)
      and change.over(Pickup(was)) returns typed
      and is_fair_correction(old db, id, was, typed, old tx.now))
  claim if succeeds {
    access.saved_report(old db, id, report_id) is some(was)
      and change.over(Pickup(was)) == result
      and access.saved_report(db, id, report_id) is some(corrected)
      and says(corrected, result)
      and db.reports.differs_only_at(old db.reports, (id, report_id))
  }

  member = access.member(db, user, id)
  saved = access.report_to_change(db, member, report_id)
  pickup = change.over(Pickup(saved))

  // Saving the form as it was isn't a correction.
  if pickup == Pickup(saved) { return pickup }

  block = access.block(db, member, pickup.block_id)
  if pickup.block_id != saved.block_id { check_takes_reports(block) }
  report = checked_report(member, pickup, saved.author_id, tx.now)
  db.reports.put((id, report_id), Private(id, report))
  pickup
}

export mutation delete(user: User, edit db: State, id: Text, report_id: Text, seen: Seen<Pickup>) {
  claim succeeds
    == (access.saved_report(old db, id, report_id) is some(was)
      and may_change(old db, id, user.id, was)
      and seen.check_unchanged(Pickup(was)) succeeds)
  claim if succeeds {
    db.reports.row((id, report_id)) is none
      and db.reports.differs_only_at(old db.reports, (id, report_id))
  }

  saved = access.report_to_change(db, access.member(db, user, id), report_id)
  seen.check_unchanged(Pickup(saved))
  db.reports.remove((id, report_id))
}

pub type Deletion = done | count_changed(now: Int)

// Deletes all of one person's reports in the neighborhood, whether or not they're still in its
// crew. If there aren't just as many as the leader was shown, it deletes none.
export mutation delete_all_by(
  user: User,
  edit db: State,
  id: Text,
  person_id: Text,
  shown_count: Int,
) -> Deletion {
  claim succeeds == access.leads(old db, id, user.id)
  claim if succeeds {
    any counted: List<(Text, Text)> {
      access.are_keys_by(old db, id, person_id, counted)
        and result == if counted.size == shown_count { :done } else { :count_changed(counted.size) }
    }
  }

  claim if fails or result is :count_changed(_) { identical(db.reports, old db.reports) }
  claim if succeeds and result is :done {
    every report_id: Text {
      access.saved_report(db, id, report_id)?.author_id != person_id
    }
  }

  // No street change goes, and no report of another author or another neighborhood changes.
  claim identical(db.street_changes, old db.street_changes)
  claim every ids: (Text, Text) {
    if ids.0 != id or access.saved_report(old db, id, ids.1)?.author_id != person_id {
      db.reports.row(ids) == (old db).reports.row(ids)
    }
  }

  theirs = access.report_keys_by(db, access.leader(db, user, id), person_id)
  if theirs.size != shown_count { return :count_changed(theirs.size) }
  for at, doomed in theirs {
    invariant every ids: (Text, Text) {
      db.reports.row(ids) == if theirs[..at].has(ids) { none } else { (old db).reports.row(ids) }
    }

    db.reports.remove(doomed)
  }

  :done
}

fn check_takes_reports(block: Block) {
  if block.is_retired {
    fail calls.invalid("The leader has retired that block, so it takes no new reports.")
  }
}

fn check_has_room(db: State, author: User, id: Str) {
  if db.count_own_reports(author) >= limits.reports_per_account {
    most = limits.reports_per_account.with_commas()
    fail calls.invalid(
      "An account can have at most {most} reports, over all neighborhoods. Deleting some makes room."
    )
  }

  if db.reports.count_under(id) >= limits.reports_per_neighborhood {
    most = limits.reports_per_neighborhood.with_commas()
    fail calls.invalid("A neighborhood can have at most {most} reports. Deleting some makes room.")
  }
}

fn check_is_no_repeat(db: State, member: Member, pickup: Pickup) {
  if pickup.pieces == 0 { return }
  author_ids = access.authors_of_haul(db, member, pickup.block_id, pickup.date, pickup.pieces)
  if author_ids.is_empty() { return }
  names = names_of(db, member, author_ids)
  fail calls.invalid("The same block, day and pieces have already been reported by {names}.")
    .with_code(repeats.refusal_code)
}

// Two people may have the same name, so this points out the caller's own.
fn names_of(db: State, caller: Member, user_ids: [Text]) -> Text {
  var names = List<Text>()
  for user_id in Set.of(user_ids) {
    names.push(account.name_of(db, user_id) + if user_id == caller.user_id { " (you)" } else { "" })
  }

  names.join(" and ")
}

fn checked_report(member: Member, pickup: Pickup, author_id: Str, now: Moment) -> Report {
  Pickup { block_id, date, pieces, outcome, note } = pickup
  is_full = outcome is :full
  member.neighborhood.check_has_come(date, now)
  if pieces == 0 and not is_full {
    fail calls.invalid("Enter at least 1, or say that the block was fully clean.", field: "pieces")
  }

  Report { block_id, date, pieces, is_full, note, author_id, changed_by: member.user_id }
}

// ## What should be accepted and saved, for the claims

spec fn is_valid(db: State, id: Text, pickup: Pickup, now: Moment) -> Bool {
  db.blocks.row((id, pickup.block_id)) is not none
    and (pickup.pieces > 0 or pickup.outcome is :full)
    and db.neighborhoods.row(id) is some(place)
    and pickup.date <= place.date_at(now)
}

spec fn takes_reports(db: State, id: Text, block_id: Text) -> Bool {
  db.blocks.row((id, block_id))?.is_retired == false
}

spec fn has_room(db: State, id: Text, user: User) -> Bool {
  db.count_own_reports(user) < 20_000 and db.reports.count_under(id) < 50_000
}

spec fn is_repeat(db: State, id: Text, pickup: Pickup) -> Bool {
  pickup.pieces != 0 and access.has_haul(db, id, pickup.block_id, pickup.date, pickup.pieces)
}

spec fn is_fair_correction(db: State, id: Text, was: Report, typed: Pickup, now: Moment) -> Bool {
  if says(was, typed) { return true }
  is_valid(db, id, typed, now)
    and (typed.block_id == was.block_id or takes_reports(db, id, typed.block_id))
}

spec fn may_change(db: State, id: Text, user_id: Text, saved: Report) -> Bool {
  access.is_in_crew(db, id, user_id)
    and (saved.author_id == user_id or db.neighborhoods.row(id)?.leader_id == user_id)
}

spec fn says(saved: Report, pickup: Pickup) -> Bool {
  saved.block_id == pickup.block_id
    and saved.date == pickup.date
    and saved.pieces == pickup.pieces
    and saved.is_full == (pickup.outcome is :full)
    and saved.note == pickup.note
}

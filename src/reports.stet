// Reporting a pickup, and correcting or deleting the report. In each export, `id` is the
// neighborhood's.
import calls { Edit, Seen }
import server/backend { Tx, User }
import server/private_rows { Private }
import ./access { Member }
import ./state { Block, Note, PickupDate, Pieces, Report, State }

// This isn't a Bool, so that a form can start with neither answer chosen.
pub type Outcome = full | partial

// The part of a report that its author fills in.
pub data Pickup { block_id: Text, date: PickupDate, pieces: Pieces, outcome: Outcome, note: Note }

pub fn Pickup.new(report: Report) -> Pickup {
  Report { block_id, date, pieces, is_full, note, .. } = report
  Pickup { block_id, date, pieces, outcome: if is_full { :full } else { :partial }, note }
}

// Returns the report's id.
export mutation add(user: User, edit db: State, edit tx: Tx, id: Text, pickup: Pickup) -> Text {
  member = access.member(db, user, id)
  check_takes_reports(access.block(db, member, pickup.block_id))
  report = checked_report(member, pickup, user.id, tx.now)
  report_id = tx.new_id()
  db.reports.insert((id, report_id), Private(id, report))
  report_id
}

export mutation update(
  user: User,
  edit db: State,
  edit tx: Tx,
  id: Text,
  report_id: Text,
  change: Edit<Pickup>,
) -> Pickup {
  member = access.member(db, user, id)
  saved = access.report_to_change(db, member, report_id)
  pickup = change.over(Pickup(saved))

  // Saving the form as it was isn't a correction.
  if pickup == Pickup(saved) { return pickup }

  block = access.block(db, member, pickup.block_id)
  if pickup.block_id != saved.block_id { check_takes_reports(block) }
  report = checked_report(member, pickup, saved.author_id, tx.now)
  db.reports.put((id, report_id), Private(id, report))
  pickup
}

export mutation delete(user: User, edit db: State, id: Text, report_id: Text, seen: Seen<Pickup>) {
  saved = access.report_to_change(db, access.member(db, user, id), report_id)
  seen.check_unchanged(Pickup(saved))
  db.reports.remove((id, report_id))
}

fn check_takes_reports(block: Block) {
  if block.is_retired {
    fail calls.invalid("The leader has retired that block, so it takes no new reports.")
  }
}

fn checked_report(member: Member, pickup: Pickup, author_id: Str, now: Moment) -> Report {
  Pickup { block_id, date, pieces, outcome, note } = pickup
  is_full = outcome is :full
  if date > member.neighborhood.date_at(now) {
    fail calls.invalid("That day hasn't come yet in this neighborhood.", field: "date")
  }

  if pieces == 0 and not is_full {
    fail calls.invalid("Enter at least 1, or say that the block was fully clean.", field: "pieces")
  }

  Report { block_id, date, pieces, is_full, note, author_id, changed_by: member.user_id }
}

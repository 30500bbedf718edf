// Who may see and do what. Queries and mutations get their rows from these functions, and don't
// test the user themselves.
import calls
import server/backend { User }
import server/private_rows { Private, Reader }
import ./state {
  Block, EventDate, Invitation, Neighborhood, Pieces, Report, State, StreetChange, StreetChanges,
}

// A caller who is in a neighborhood's crew. Only this module can make one.
pub check Member {
  pub readonly user_id: Text,
  pub readonly neighborhood_id: Text,
  pub readonly neighborhood: Neighborhood,
  reader: Reader,
} where reader.owner == neighborhood_id

// A stranger gets the same answer whether or not the neighborhood exists.
pub const not_in_crew = "You aren't in that neighborhood's crew. Ask its leader for an invitation."

pub fn member(db: State, user: User, neighborhood_id: Str) -> Member {
  claim succeeds
    == (db.crew.has((neighborhood_id, user.id)) and db.neighborhoods.has(neighborhood_id))
  claim if succeeds { result.reader.owner == neighborhood_id }

  if not db.crew.has((neighborhood_id, user.id)) { fail calls.not_found(not_in_crew) }
  neighborhood = db.neighborhoods.get(neighborhood_id) else fail calls.not_found(not_in_crew)
  Member {
    user_id: user.id,
    neighborhood_id,
    neighborhood,
    reader: private_rows.read_as(neighborhood_id),
  }
}

pub fn leader(db: State, user: User, neighborhood_id: Str) -> Member {
  caller = member(db, user, neighborhood_id)
  if not caller.is_leader() {
    fail calls.forbidden("Only the neighborhood's leader can do that.")
  }

  caller
}

pub fn memberships(db: State, user: User) -> List<Member> {
  db.crew.all_with_key(it => it.user, user.id).keys().map(ids => member(db, user, ids.0))
}

pub fn Member.is_leader(self) -> Bool { @neighborhood.leader_id == @user_id }

// ## The crew

pub fn crew_ids(db: State, caller: Member) -> List<Text> {
  db.crew.all().under(caller.neighborhood_id).keys().map(ids => ids.1)
}

pub fn invitation_code(db: State, caller: Member) -> Text? {
  claim if result is not none { caller.neighborhood.leader_id == caller.user_id }

  if not caller.is_leader() { return none }
  stored = try db.invitations.get(caller.neighborhood_id)
  stored.read(caller.reader)?.code
}

pub const dead_link = "That invitation link doesn't work. Ask the leader for the current one."

// Returns the neighborhood to someone who has its current link.
pub fn invited_to(db: State, neighborhood_id: Str, code: Str) -> Neighborhood {
  is_current = db.invitations.get(neighborhood_id) == Private(neighborhood_id, Invitation { code })
  if is_current and db.neighborhoods.get(neighborhood_id) is some(place) { return place }
  fail calls.not_found(dead_link)
}

// ## Blocks

// The neighborhood's blocks by id, in the order that they were listed.
pub fn blocks(db: State, caller: Member) -> Map<Text, Block> {
  claim every block_id: Text {
    result.get(block_id) == db.blocks.row((caller.neighborhood_id, block_id))
  }

  rows = db.blocks.all().under(caller.neighborhood_id).to_list()
  prove every (ids, listed) in rows {
    ids.0 == caller.neighborhood_id and db.blocks.row(ids) == listed
  }

  prove every block_id: Text {
    if db.blocks.row((caller.neighborhood_id, block_id)) is not none {
      rows.map(row => row.0).has((caller.neighborhood_id, block_id))
    }
  }

  Map.of(rows, ((ids, listed)) => (ids.1, listed))
}

pub fn block(db: State, caller: Member, block_id: Str) -> Block {
  db.blocks.get((caller.neighborhood_id, block_id))
    else fail calls.not_found("That block isn't in this neighborhood's list.")
}

pub fn street_changes(db: State, caller: Member, block_id: Str) -> StreetChanges {
  claim result == saved_changes(db, caller.neighborhood_id, block_id)

  db.street_changes_on(caller.reader, block_id)
}

// ## Reports

// A report without its note. Lists hold these, since a request has too little memory for every
// note of a flooded neighborhood.
pub data ReportSummary {
  block_id: Text,
  date: EventDate,
  pieces: Pieces,
  is_full: Bool,
  author_id: Text,
}

fn ReportSummary.new(saved: Report) -> ReportSummary {
  claim result.date == saved.date
    and result.pieces == saved.pieces
    and result.is_full == saved.is_full

  Report { block_id, date, pieces, is_full, author_id, .. } = saved
  ReportSummary { block_id, date, pieces, is_full, author_id }
}

// The neighborhood's reports by id, in the order that they were made.
pub fn reports(db: State, caller: Member) -> Map<Text, ReportSummary> {
  read_reports(db, caller, db.reports.all().under(caller.neighborhood_id).keys())
}

pub fn reports_for(db: State, caller: Member, block_id: Str) -> Map<Text, ReportSummary> {
  claim are_reports_for(db, caller.neighborhood_id, block_id, result)
  claim every ids, _ in db.reports.rows_with(it => it.block, (caller.neighborhood_id, block_id)) {
    ids.0 == caller.neighborhood_id and result.has(ids.1)
  }

  id = caller.neighborhood_id
  keys = db.reports.all_with_key(it => it.block, (id, block_id)).keys()
  prove every ids in keys {
    ids.0 == id and if saved_report(db, id, ids.1) is some(saved) { saved.block_id == block_id }
  }

  prove every report_id: Text {
    if saved_report(db, id, report_id) is some(saved) and saved.block_id == block_id {
      db.reports.rows_with(it => it.block, (id, block_id)).has((id, report_id))
    }
  }

  prove every report_id: Text {
    if saved_report(db, id, report_id) is some(saved) and saved.block_id == block_id {
      keys.has((id, report_id))
    }
  }

  read_reports(db, caller, keys)
}

pub fn report_keys_by(db: State, caller: Member, author_id: Str) -> List<(Text, Text)> {
  claim are_keys_by(db, caller.neighborhood_id, author_id, result)

  db.report_keys_by(caller.reader, author_id)
    .filter(ids => report(db, caller, ids.1)?.author_id == author_id)
}

// Who has reported that haul. It may have been repeated thousands of times, so this only reads the
// latest ten.
pub fn authors_of_haul(
  db: State,
  caller: Member,
  block_id: Str,
  date: EventDate,
  pieces: Pieces,
) -> List<Text> {
  claim has_haul(db, caller.neighborhood_id, block_id, date, pieces) == (result.size > 0)

  keys = db.report_keys_of_haul(caller.reader, block_id, date, pieces)
  keys[max(0, keys.size - 10)..].map(ids => listed_report(db, caller, ids.1).author_id)
}

fn read_reports(db: State, caller: Member, keys: [(Text, Text)]) -> Map<Text, ReportSummary> {
  claim every ids in keys { result.has(ids.1) }
  claim every report_id, found in result {
    saved_report(db, caller.neighborhood_id, report_id) is some(saved)
      and found == ReportSummary(saved)
      and any ids in keys { ids.1 == report_id }
  }

  Map.of(keys, ids => (ids.1, ReportSummary(listed_report(db, caller, ids.1))))
}

// All of a report that `reports` or `reports_for` has listed.
pub fn listed_report(db: State, caller: Member, report_id: Str) -> Report {
  report(db, caller, report_id) else panic("it was just listed")
}

fn report(db: State, caller: Member, report_id: Str) -> Report? {
  stored = try db.reports.get((caller.neighborhood_id, report_id))
  stored.read(caller.reader)
}

// The lists ask this too, so the page offers only what the server would allow.
pub fn Member.may_change(self, saved: Report) -> Bool {
  saved.author_id == @user_id or @is_leader()
}

pub fn report_to_change(db: State, caller: Member, report_id: Str) -> Report {
  saved = report(db, caller, report_id) else fail calls.not_found("That report has been deleted.")
  if not caller.may_change(saved) {
    fail calls.forbidden("Only its author or the leader can change a report.")
  }

  saved
}

// ## For the claims

pub spec fn is_in_crew(db: State, neighborhood_id: Text, user_id: Text) -> Bool {
  db.crew.row((neighborhood_id, user_id)) is not none
    and db.neighborhoods.row(neighborhood_id) is not none
}

pub spec fn leads(db: State, neighborhood_id: Text, user_id: Text) -> Bool {
  is_in_crew(db, neighborhood_id, user_id)
    and db.neighborhoods.row(neighborhood_id)?.leader_id == user_id
}

pub spec fn current_code(db: State, neighborhood_id: Text) -> Text? {
  if db.neighborhoods.row(neighborhood_id) is none { return none }
  stored = try db.invitations.row(neighborhood_id)
  stored.read(private_rows.read_as(neighborhood_id))?.code
}

pub spec fn saved_report(db: State, neighborhood_id: Text, report_id: Text) -> Report? {
  stored = try db.reports.row((neighborhood_id, report_id))
  stored.read(private_rows.read_as(neighborhood_id))
}

pub spec fn saved_changes(db: State, neighborhood_id: Text, block_id: Text) -> [StreetChange] {
  stored = db.street_changes.row((neighborhood_id, block_id)) else return []
  changes = stored.read(private_rows.read_as(neighborhood_id)) else return []
  changes
}

// Whether `found` has every saved report for the block, and no others.
pub spec fn are_reports_for(
  db: State,
  neighborhood_id: Text,
  block_id: Text,
  found: Map<Text, ReportSummary>,
) -> Bool {
  every report_id: Text {
    match saved_report(db, neighborhood_id, report_id) {
      some(saved) if saved.block_id == block_id => found.get(report_id) == ReportSummary(saved)
      else => not found.has(report_id)
    }
  }
}

// Whether `keys` has each of the author's reports in the neighborhood once, and no others.
pub spec fn are_keys_by(
  db: State,
  neighborhood_id: Text,
  author_id: Text,
  keys: [(Text, Text)],
) -> Bool {
  keys.all_distinct(ids => ids) and every ids: (Text, Text) {
    keys.has(ids)
      == (ids.0 == neighborhood_id and saved_report(db, ids.0, ids.1)?.author_id == author_id)
  }
}

pub spec fn has_haul(
  db: State,
  neighborhood_id: Text,
  block_id: Text,
  date: EventDate,
  pieces: Int,
) -> Bool {
  any report_id: Text {
    saved_report(db, neighborhood_id, report_id) is some(saved)
      and is_haul(saved, block_id, date, pieces)
  }
}

spec fn is_haul(saved: Report, block_id: Text, date: EventDate, pieces: Int) -> Bool {
  saved.block_id == block_id and saved.date == date and saved.pieces == pieces
}

// What the server saves, and the rules that it follows. Rows are held in memory, and each change is
// synced to a log on disk before the reply is sent.
import time { Date }
import tzdata
import server/backend { User }
import server/members
import server/private_rows { Private, Reader }
import server/saved_state
import server/store
import ../share/block_names
import ./limits
import ./roles { Role }

// A form shows the message that follows each `where`.
pub type UserName = Text
  where not it.is_blank() and it.char_count() <= 100, "Enter a name of up to 100 characters."

pub type PlaceName = Text
  where not it.is_blank() and it.char_count() <= 80, "Enter a name of up to 80 characters."

// `zone` is a time zone's name, such as America/Chicago.
pub data Neighborhood { name: PlaceName, zone: Text, leader_id: Text }

pub fn Neighborhood.date_at(self, now: Moment) -> Date {
  zone = tzdata.load(@zone) else panic("a zone is checked before it's saved")
  zone.to_local(now).date
}

pub data NeighborhoodIndexes { leader: store.Index<Text> }

pub NeighborhoodIndexes is store.Indexes<Text, Neighborhood> {
  fn add_keys(edit self, _id: Text, place: Neighborhood) { @leader.add(place.leader_id) }
}

// Whoever has a link with this code can join the crew.
pub data Invitation { code: Text }

// `shown_code` is the code that they came with, which the rules hold against the invitation.
// Whoever started the neighborhood has none, and nor has anyone who joined before codes were saved.
pub data Membership { since: Moment, shown_code: Private<Text>? = none }

pub data CrewIndexes { user: store.Index<Text> }

pub CrewIndexes is store.Indexes<(Text, Text), Membership> {
  fn add_keys(edit self, ids: (Text, Text), _membership: Membership) { @user.add(ids.1) }
}

pub type Note = Text where it.char_count() <= 300, "Keep the note to 300 characters."

pub data Block { name: PlaceName, note: Note = "", is_retired: Bool = false }

// A name isn't a unique key, since an earlier release may have saved one twice.
pub data BlockIndexes { name: store.Index<(Text, Text)> }

pub BlockIndexes is store.Indexes<(Text, Text), Block> {
  fn add_keys(edit self, ids: (Text, Text), block: Block) {
    @name.add((ids.0, block_names.key(block.name)))
  }
}

pub type Pieces = Int where 0 <= it <= 100_000, "Enter a number from 0 to 100,000."

// This catches a year that was typed as 27, which would wreck a block's rate.
pub type PickupDate = Date where it.year >= 2000, "Check the year, which has to be 2000 or later."

// `is_full` says that the block was left fully clean. `changed_by` is whoever saved it last.
pub data Report {
  block_id: Text,
  date: PickupDate,
  pieces: Pieces,
  is_full: Bool,
  note: Note,
  author_id: Text,
  changed_by: Text,
} where pieces > 0 or is_full

// An index's keys aren't hidden as a private row is, so other modules can't name the two that say
// who reported what. They use the lookups at the foot of this file.
pub type ReportIndexes {
  pub readonly block: store.Index<(Text, Text)>,
  author: store.Index<Text>,
  haul: store.Index<(Text, Text, Date, Int)>,  // by neighborhood, block, date and pieces
}

pub ReportIndexes is store.Indexes<(Text, Text), Private<Report>> {
  fn add_keys(edit self, ids: (Text, Text), stored: Private<Report>) {
    report = copy stored.read_for_index(@block)
    @block.add((ids.0, report.block_id))
    @author.add(report.author_id)
    @haul.add((ids.0, report.block_id, report.date, report.pieces))
  }
}

pub type ChangeLabel = Text
  where not it.is_blank() and it.char_count() <= 80, "Enter a label of up to 80 characters."

pub data StreetChange { id: Text, label: ChangeLabel, date: PickupDate }

// A block's street changes, oldest first, with no two on one day.
pub type StreetChanges = List<StreetChange> where are_one_a_day(it)

pub fn are_one_a_day(changes: [StreetChange]) -> Bool {
  claim result == every j in 0..changes.size {
    every i in 0..j { changes[i].date.day_number() < changes[j].date.day_number() }
  }

  for at in 1..changes.size {
    if changes[at - 1].date.day_number() >= changes[at].date.day_number() { return false }
  }

  true
}

// A private row's owner is its neighborhood.
pub type State {
  // By user id. Show these to others, and not email addresses.
  pub names: store.Table<Text, UserName> = store.Table(),

  // By id.
  pub neighborhoods: store.Table<Text, Neighborhood, store.InMemory, NeighborhoodIndexes> =
    store.Table(),

  pub invitations: store.Table<Text, Private<Invitation>> = store.Table(),  // by neighborhood

  // By neighborhood and user. The leader is in the crew too.
  pub crew: store.Table<(Text, Text), Membership, store.InMemory, CrewIndexes> = store.Table(),

  // By neighborhood and id.
  pub blocks: store.Table<(Text, Text), Block, store.InMemory, BlockIndexes> = store.Table(),

  // By neighborhood and id. They're private, since they say who was where on which day.
  pub reports: store.Table<(Text, Text), Private<Report>, store.InMemory, ReportIndexes> =
    store.Table(),

  // By neighborhood and block. A block's are all in one row, so no key or count gives one away.
  pub street_changes: store.Table<(Text, Text), Private<StreetChanges>> = store.Table(),
}

pub State is store.Tables

pub const database = saved_state.Database<State>.new()

// Users sign in with an email address that they've shown is theirs. Their session is in a cookie.
pub const store_options: saved_state.Options = saved_state.Options {
  members: members.Options {
    token_transport: :cookie,
    names: :confirmed_emails,
    // So that an admin who leaves can be removed by another. Any admin can then demote or disable
    // the rest, so say that in your README.
    top_role: Role.admin.rank(),
  },
  // A merge rewrites up to 50,000 reports in one change, which with the longest notes is over the
  // default of 64 MiB.
  max_change_bytes: 128 << 20,
}

pub State is saved_state.Stored {
  keeps_members = true
  keeps_jobs = true
  staff_role = Role.staff.rank()  // The lowest rank for an export that takes `Staff`.

  // This runs after every change, whichever mutation, job or sign-up made it. If a rule is broken,
  // nothing is saved. `proved require` has `stet prove` show that no mutation can break it.
  fn rules(before: State, after: State, edit tx: saved_state.Tx) {
    // A new table won't compile until it's listed here.
    State { names, neighborhoods, invitations, crew, blocks, reports, street_changes } = after

    only_own_name = names.all_changes(before.names, (member_id, _, _) => member_id == tx.user_id)
    tx.guard_rule(
      "only staff can set someone else's name",
      only_own_name or tx.role >= Role.staff.rank(),
    )

    by_its_leader =
      neighborhoods.all_old_rows(before.neighborhoods, place => place.leader_id == tx.user_id)
    kept_neighborhoods = tx.keeps_rule("only the leader changes a neighborhood", by_its_leader)
    proved require kept_neighborhoods

    leader_invites = invitations.all_changes(before.invitations, (id, _, _) => {
      before.is_leader(id, tx.user_id) or after.is_leader(id, tx.user_id)
    })

    kept_invitations = tx.keeps_rule("only the leader replaces the invitation", leader_invites)
    proved require kept_invitations

    by_self_or_leader = crew.all_changes(before.crew, (ids, _, membership) => {
      ids.1 == tx.user_id or (membership is none and before.is_leader(ids.0, tx.user_id))
    })

    kept_crew = tx.keeps_rule(
      "people join by themselves, and only the leader removes them",
      by_self_or_leader,
    )
    proved require kept_crew

    is_invited = crew.all_changes(before.crew, (ids, old_row, new_row) => {
      membership = new_row else return true
      if old_row is not none { return true }
      if not before.neighborhoods.has(ids.0) { return after.is_leader(ids.0, ids.1) }
      reader = private_rows.read_as(ids.0)
      shown = membership.shown_code else return false
      invitation = before.invitations.get(ids.0) else return false
      shown.read(reader) is some(code) and invitation.read(reader)?.code == code
    })

    kept_joining = tx.keeps_rule("only the current link lets someone join a crew", is_invited)
    proved require kept_joining

    shuts_out = crew.all_changes(before.crew, (ids, _, membership) => {
      if membership is not none or ids.1 == tx.user_id { return true }
      invitations.get(ids.0) != before.invitations.get(ids.0)
    })

    kept_removals = tx.keeps_rule("a removal replaces the link", shuts_out)
    proved require kept_removals

    // Otherwise, whoever started one with the same id would be let in to what was left.
    was_empty = neighborhoods.all_changes(before.neighborhoods, (id, _, place) => {
      place is not none
        or (before.blocks.count_under(id) == 0
          and before.crew.count_under(id) <= 1
          and blocks.count_under(id) == 0
          and crew.count_under(id) == 0
          and not invitations.has(id))
    })

    kept_deletions =
      tx.keeps_rule("only an empty neighborhood is deleted, and nothing of it stays", was_empty)
    proved require kept_deletions

    leader_lists =
      blocks.all_changes(before.blocks, (ids, _, _) => before.is_leader(ids.0, tx.user_id))
    kept_blocks = tx.keeps_rule("only the leader changes the blocks", leader_lists)
    proved require kept_blocks

    // This only looks at a name that's given, so a block keeps whichever it was saved with.
    names_are_free = blocks.all_changes(before.blocks, (ids, old_row, new_row) => {
      block = new_row else return true
      old_row?.name == block.name
        or (not block_names.is_blank(block.name) and after.count_named(ids.0, block.name) <= 1)
    })

    kept_names = tx.keeps_rule("no block is given a blank name, or another's", names_are_free)
    proved require kept_names

    by_author_or_leader = reports.all_changes(before.reports, (ids, old_row, _) => {
      if not before.crew.has((ids.0, tx.user_id)) { return false }
      stored = old_row else return true
      author_id = stored.read(private_rows.read_as(ids.0))?.author_id
      author_id == tx.user_id or before.is_leader(ids.0, tx.user_id)
    })

    kept_reports = tx.keeps_rule(
      "only the crew reports, and only the author or the leader changes a report",
      by_author_or_leader,
    )
    proved require kept_reports

    names_its_author = reports.all_changes(before.reports, (ids, old_row, new_row) => {
      (stored, reader) = (new_row else return true, private_rows.read_as(ids.0))
      author_id = stored.read(reader)?.author_id
      if old_row is some(was) {
        author_id == was.read(reader)?.author_id
      } else {
        author_id == tx.user_id
      }
    })

    kept_authors = tx.keeps_rule("a report is always in its author's name", names_its_author)
    proved require kept_authors

    names_its_editor = reports.all_changes(before.reports, (ids, _, new_row) => {
      stored = new_row else return true
      stored.read(private_rows.read_as(ids.0))?.changed_by == tx.user_id
    })

    kept_editors = tx.keeps_rule("a report names whoever saved it last", names_its_editor)
    proved require kept_editors

    block_is_active = reports.all_changes(before.reports, (ids, old_row, new_row) => {
      (stored, reader) = (new_row else return true, private_rows.read_as(ids.0))
      block_id = stored.read(reader)?.block_id else return false
      if old_row is some(was) and was.read(reader)?.block_id == block_id { return true }
      blocks.get((ids.0, block_id))?.is_retired != true
    })

    kept_retirements = tx.keeps_rule("a retired block takes no new reports", block_is_active)
    proved require kept_retirements

    has_happened = reports.all_changes(before.reports, (ids, _, new_row) => {
      stored = new_row else return true
      stored.read(private_rows.read_as(ids.0)) is some(report)
        and neighborhoods.get(ids.0) is some(place)
        and report.date <= place.date_at(tx.now)
    })

    kept_dates = tx.keeps_rule("nobody reports a day that hasn't come", has_happened)
    proved require kept_dates

    leader_records = street_changes.all_changes(before.street_changes, (ids, _, _) => {
      before.is_leader(ids.0, tx.user_id)
    })

    kept_street_changes =
      tx.keeps_rule("only the leader adds, corrects or deletes a street change", leader_records)
    proved require kept_street_changes

    were_made = street_changes.all_changes(before.street_changes, (ids, _, _) => {
      reader = private_rows.read_as(ids.0)
      earlier = before.street_changes_on(reader, ids.1)
      after.street_changes_on(reader, ids.1).all(change => {
        earlier.has(change)
          or (neighborhoods.get(ids.0) is some(place) and change.date <= place.date_at(tx.now))
      })
    })

    kept_change_dates = tx.keeps_rule("no street change is given a day that hasn't come", were_made)
    proved require kept_change_dates

    none_if_retired = street_changes.all_changes(before.street_changes, (ids, _, _) => {
      if blocks.get(ids)?.is_retired != true { return true }
      reader = private_rows.read_as(ids.0)
      earlier = before.street_changes_on(reader, ids.1)
      after.street_changes_on(reader, ids.1).all(change => earlier.any(it => it.id == change.id))
    })

    kept_retired_streets =
      tx.keeps_rule("a retired block takes no new street changes", none_if_retired)
    proved require kept_retired_streets

    // The limits only look at what a change adds, so whatever is already over one can be kept,
    // corrected and deleted.
    author_has_room = reports.all_changes(before.reports, (ids, old_row, new_row) => {
      (none, some(stored)) = (old_row, new_row) else return true
      stored.read(private_rows.read_as(ids.0)) is some(report)
        and reports.count_by(it => it.author, report.author_id) <= limits.reports_per_account
    })

    leader_has_room = neighborhoods.all_new_values(
      before.neighborhoods,
      place => place.leader_id,
      id => neighborhoods.count_by(it => it.leader, id) <= limits.neighborhoods_per_leader,
    )

    kept_account_limits =
      tx.keeps_rule("no account is taken past a limit", author_has_room and leader_has_room)
    proved require kept_account_limits

    reports_fit = reports.all_changes(before.reports, (ids, old_row, _) => {
      old_row is not none or reports.count_under(ids.0) <= limits.reports_per_neighborhood
    })

    blocks_fit = blocks.all_changes(before.blocks, (ids, old_row, _) => {
      old_row is not none or blocks.count_under(ids.0) <= limits.blocks_per_neighborhood
    })

    kept_neighborhood_limits =
      tx.keeps_rule("no neighborhood is taken past a limit", reports_fit and blocks_fit)
    proved require kept_neighborhood_limits

    changes_fit = street_changes.all_changes(before.street_changes, (ids, _, _) => {
      reader = private_rows.read_as(ids.0)
      count = after.street_changes_on(reader, ids.1).size
      count <= limits.street_changes_per_block
        or count <= before.street_changes_on(reader, ids.1).size
    })

    kept_block_limits = tx.keeps_rule("no block is taken past its limit", changes_fit)
    proved require kept_block_limits
  }

  // These are also tested on all the saved rows when a new release starts.
  fn invariants(before: State, after: State, edit checks: saved_state.Checks) {
    State { neighborhoods, crew, blocks, reports, street_changes, .. } = after

    leader_is_in_crew = neighborhoods.all_changes(before.neighborhoods, (id, _, saved) => {
      place = saved else return true
      crew.has((id, place.leader_id))
    })

    leader_stays = crew.all_changes(before.crew, (ids, _, membership) => {
      membership is not none or not after.is_leader(ids.0, ids.1)
    })

    kept_leader = checks.keeps_rule("the leader is in the crew", leader_is_in_crew and leader_stays)
    proved require kept_leader

    has_block = reports.all_changes(before.reports, (ids, _, new_row) => {
      stored = new_row else return true
      stored.read(private_rows.read_as(ids.0)) is some(report)
        and blocks.has((ids.0, report.block_id))
    })

    block_stays = blocks.all_changes(before.blocks, (ids, _, block) => {
      block is not none or reports.count_by(it => it.block, ids) == 0
    })

    kept_references =
      checks.keeps_rule("a report's block is in its neighborhood", has_block and block_stays)
    proved require kept_references

    is_on_a_block = street_changes.all_changes(before.street_changes, (ids, old_row, _) => {
      old_row is not none or blocks.has(ids)
    })

    go_with_block = blocks.all_changes(before.blocks, (ids, _, block) => {
      block is not none or not street_changes.has(ids)
    })

    kept_streets = checks.keeps_rule(
      "a street change is on a block, and goes with it",
      is_on_a_block and go_with_block,
    )
    proved require kept_streets
  }
}

pub fn State.is_leader(self, neighborhood_id: Str, user_id: Str) -> Bool {
  @neighborhoods.get(neighborhood_id) is some(place) and place.leader_id == user_id
}

pub fn State.can_lead_another(self, user_id: Str) -> Bool {
  @neighborhoods.count_by(it => it.leader, user_id) < limits.neighborhoods_per_leader
}

pub fn State.count_named(self, neighborhood_id: Text, name: Str) -> Int {
  @blocks.count_by(it => it.name, (neighborhood_id, block_names.key(name)))
}

pub fn State.street_changes_on(self, reader: Reader, block_id: Str) -> StreetChanges {
  stored = @street_changes.get((reader.owner, block_id)) else return []
  stored.read(reader) else []
}

// ## Looking up reports

// These two only search the neighborhood that the Reader is for, so the caller has passed the check
// on its crew.
pub fn State.report_keys_by(self, reader: Reader, author_id: Str) -> List<(Text, Text)> {
  claim every ids in result { ids.0 == reader.owner }
  claim result.all_distinct(ids => ids)
  claim every report_id: Text {
    if @report_in(reader, report_id)?.author_id == author_id {
      result.has((reader.owner, report_id))
    }
  }

  everywhere = @reports.all_with_key(it => it.author, author_id).keys()
  everywhere.filter(ids => ids.0 == reader.owner)
}

pub fn State.report_keys_of_haul(
  self,
  reader: Reader,
  block_id: Str,
  date: Date,
  pieces: Int,
) -> List<(Text, Text)> {
  claim every ids in result { ids.0 == reader.owner and @reports.row(ids) is not none }
  claim every report_id: Text {
    if @report_in(reader, report_id) is some(saved) {
      result.has((reader.owner, report_id))
        == (saved.block_id == block_id and saved.date == date and saved.pieces == pieces)
    }
  }

  haul = (reader.owner, block_id, date, pieces)
  @reports.all_with_key(it => it.haul, haul).keys()
}

// This counts over all neighborhoods, so it only answers for the person who is asking.
pub fn State.count_own_reports(self, user: User) -> Int {
  @reports.count_by(it => it.author, user.id)
}

spec fn State.report_in(self, reader: Reader, report_id: Text) -> Report? {
  stored = try @reports.row((reader.owner, report_id))
  stored.read(reader)
}

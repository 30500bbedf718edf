// What the server saves, and the rules that it follows. Rows are held in memory, and each change is
// synced to a log on disk before the reply is sent.
part rules

import calls
import time { Date }
import tzdata
import server/backend { User }
import server/members
import server/private_rows { Private, Reader }
import server/saved_state { Checks, Tx }
import server/store
import ../share/block_names
import ./limits
import ./roles { Role }

// A form shows the message that follows each `where`.
pub type UserName = Text
  where not it.is_blank() and it.char_count() <= 100, "Enter a name of up to 100 characters."

pub type PlaceName = Text
  where not it.is_blank() and it.char_count() <= 80, "Enter a name of up to 80 characters."

// `zone` is a time zone's name, such as America/Chicago.
pub data Neighborhood { name: PlaceName, zone: Text, leader_id: Text }

pub fn Neighborhood.date_at(self, now: Moment) -> Date {
  zone = tzdata.load(@zone) else panic("a zone is checked before it's saved")
  zone.to_local(now).date
}

pub data NeighborhoodIndexes { leader: store.Index<Text> }

pub NeighborhoodIndexes is store.Indexes<Text, Neighborhood> {
  fn add_keys(edit self, _id: Text, place: Neighborhood) { @leader.add(place.leader_id) }
}

// Whoever has a link with this code can join the crew.
pub data Invitation { code: Text }

// `shown_code` is the code that they came with, which the rules hold against the invitation.
// Whoever started the neighborhood has none, and nor has anyone who joined before codes were saved.
pub data Membership { since: Moment, shown_code: Private<Text>? = none }

pub data CrewIndexes { user: store.Index<Text> }

pub CrewIndexes is store.Indexes<(Text, Text), Membership> {
  fn add_keys(edit self, ids: (Text, Text), _membership: Membership) { @user.add(ids.1) }
}

pub type Note = Text where it.char_count() <= 300, "Keep the note to 300 characters."

pub data Block { name: PlaceName, note: Note = "", is_retired: Bool = false }

// A name isn't a unique key, since an earlier release may have saved one twice.
pub data BlockIndexes { name: store.Index<(Text, Text)> }

pub BlockIndexes is store.Indexes<(Text, Text), Block> {
  fn add_keys(edit self, ids: (Text, Text), block: Block) {
    @name.add((ids.0, block_names.key(block.name)))
  }
}

pub type Pieces = Int where 0 <= it <= 100_000, "Enter a number from 0 to 100,000."

// The day of a pickup or a street change. This catches a year that was typed as 27, which would
// wreck a block's rate.
pub type EventDate = Date where it.year >= 2000, "Check the year, which has to be 2000 or later."

// The other check on an EventDate, which a type can't make since it depends on the time.
pub fn Neighborhood.check_has_come(self, date: EventDate, now: Moment) {
  if date > @date_at(now) {
    fail calls.invalid("That day hasn't come yet in this neighborhood.", field: "date")
  }
}

// `is_full` says that the block was left fully clean. `changed_by` is whoever saved it last.
pub data Report {
  block_id: Text,
  date: EventDate,
  pieces: Pieces,
  is_full: Bool,
  note: Note,
  author_id: Text,
  changed_by: Text,
} where pieces > 0 or is_full

// An index's keys aren't hidden as a private row is, so other modules can't name the two that say
// who reported what. They use the lookups at the foot of this file.
pub type ReportIndexes {
  pub readonly block: store.Index<(Text, Text)>,
  author: store.Index<Text>,
  haul: store.Index<(Text, Text, Date, Int)>,  // by neighborhood, block, date and pieces
}

pub ReportIndexes is store.Indexes<(Text, Text), Private<Report>> {
  fn add_keys(edit self, ids: (Text, Text), stored: Private<Report>) {
    report = copy stored.read_for_index(@block)
    @block.add((ids.0, report.block_id))
    @author.add(report.author_id)
    @haul.add((ids.0, report.block_id, report.date, report.pieces))
  }
}

pub type ChangeLabel = Text
  where not it.is_blank() and it.char_count() <= 80, "Enter a label of up to 80 characters."

pub data StreetChange { id: Text, label: ChangeLabel, date: EventDate }

// A block's street changes, oldest first, with no two on one day.
pub type StreetChanges = List<StreetChange> where are_one_a_day(it)

pub fn are_one_a_day(changes: [StreetChange]) -> Bool {
  claim result == every j in 0..changes.size {
    every i in 0..j { changes[i].date.day_number() < changes[j].date.day_number() }
  }

  for at in 1..changes.size {
    if changes[at - 1].date.day_number() >= changes[at].date.day_number() { return false }
  }

  true
}

// A private row's owner is its neighborhood.
pub type State {
  // By user id. Show these to others, and not email addresses.
  pub names: store.Table<Text, UserName> = store.Table(),

  // By id.
  pub neighborhoods: store.Table<Text, Neighborhood, store.InMemory, NeighborhoodIndexes> =
    store.Table(),

  pub invitations: store.Table<Text, Private<Invitation>> = store.Table(),  // by neighborhood

  // By neighborhood and user. The leader is in the crew too.
  pub crew: store.Table<(Text, Text), Membership, store.InMemory, CrewIndexes> = store.Table(),

  // By neighborhood and id.
  pub blocks: store.Table<(Text, Text), Block, store.InMemory, BlockIndexes> = store.Table(),

  // By neighborhood and id. They're private, since they say who was where on which day.
  pub reports: store.Table<(Text, Text), Private<Report>, store.InMemory, ReportIndexes> =
    store.Table(),

  // By neighborhood and block. A block's are all in one row, so no key or count gives one away.
  pub street_changes: store.Table<(Text, Text), Private<StreetChanges>> = store.Table(),
}

pub State is store.Tables

pub const database = saved_state.Database<State>.new()

// Users sign in with an email address that they've shown is theirs. Their session is in a cookie.
pub const store_options: saved_state.Options = saved_state.Options {
  members: members.Options {
    token_transport: :cookie,
    names: :confirmed_emails,
    // So that an admin who leaves can be removed by another. Any admin can then demote or disable
    // the rest, so say that in your README.
    top_role: Role.admin.rank(),
  },
  // A merge rewrites up to 50,000 reports in one change, which with the longest notes is over the
  // default of 64 MiB.
  max_change_bytes: 128 << 20,
}

pub State is saved_state.Stored {
  keeps_members = true
  keeps_jobs = true
  staff_role = Role.staff.rank()  // The lowest rank for an export that takes `Staff`.

  // This runs after every change, whichever mutation, job or sign-up made it. If a rule is broken,
  // nothing is saved. The rules for each kind of row are in rules.stet.
  fn rules(before: State, after: State, edit tx: Tx) {
    // A new table won't compile until it's listed here, so that it isn't left without rules.
    State {
      names: _,
      neighborhoods: _,
      invitations: _,
      crew: _,
      blocks: _,
      reports: _,
      street_changes: _,
    } = after

    keep_name_rules(before, after, edit tx)
    keep_crew_rules(before, after, edit tx)
    keep_block_rules(before, after, edit tx)
    keep_report_rules(before, after, edit tx)
    keep_street_change_rules(before, after, edit tx)
    keep_limits(before, after, edit tx)

    // A function only passes its helpers' `proved require` lines on to its callers, which here are
    // the mutations, if it has one of its own.
    proved require true
  }

  // These are also tested on all the saved rows when a new release starts.
  fn invariants(before: State, after: State, edit checks: Checks) {
    keep_crew_invariants(before, after, edit checks)
    keep_report_invariants(before, after, edit checks)
    keep_street_change_invariants(before, after, edit checks)
    proved require true  // As in `rules`.
  }
}

pub fn State.is_leader(self, neighborhood_id: Str, user_id: Str) -> Bool {
  @neighborhoods.get(neighborhood_id) is some(place) and place.leader_id == user_id
}

pub fn State.can_lead_another(self, user_id: Str) -> Bool {
  @neighborhoods.count_by(it => it.leader, user_id) < limits.neighborhoods_per_leader
}

pub fn State.count_named(self, neighborhood_id: Text, name: Str) -> Int {
  @blocks.count_by(it => it.name, (neighborhood_id, block_names.key(name)))
}

pub fn State.street_changes_on(self, reader: Reader, block_id: Str) -> StreetChanges {
  stored = @street_changes.get((reader.owner, block_id)) else return []
  stored.read(reader) else []
}

// ## Looking up reports

// These two only search the neighborhood that the Reader is for, so the caller has passed the check
// on its crew.
pub fn State.report_keys_by(self, reader: Reader, author_id: Str) -> List<(Text, Text)> {
  claim every ids in result { ids.0 == reader.owner }
  claim result.all_distinct(ids => ids)
  claim every report_id: Text {
    if @report_in(reader, report_id)?.author_id == author_id {
      result.has((reader.owner, report_id))
    }
  }

  everywhere = @reports.all_with_key(it => it.author, author_id).keys()
  everywhere.filter(ids => ids.0 == reader.owner)
}

pub fn State.report_keys_of_haul(
  self,
  reader: Reader,
  block_id: Str,
  date: Date,
  pieces: Int,
) -> List<(Text, Text)> {
  claim every ids in result { ids.0 == reader.owner and @reports.row(ids) is not none }
  claim every report_id: Text {
    if @report_in(reader, report_id) is some(saved) {
      result.has((reader.owner, report_id))
        == (saved.block_id == block_id and saved.date == date and saved.pieces == pieces)
    }
  }

  haul = (reader.owner, block_id, date, pieces)
  @reports.all_with_key(it => it.haul, haul).keys()
}

// This counts over all neighborhoods, so it only answers for the person who is asking.
pub fn State.count_own_reports(self, user: User) -> Int {
  @reports.count_by(it => it.author, user.id)
}

spec fn State.report_in(self, reader: Reader, report_id: Text) -> Report? {
  stored = try @reports.row((reader.owner, report_id))
  stored.read(reader)
}

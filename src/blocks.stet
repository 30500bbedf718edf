// The leader's list of blocks. In each export, `id` is the neighborhood's.
import calls { Edit, Seen }
import json
import server/backend { Tx, User }
import ../share/block_names
import ./access
import ./limits { blocks_per_neighborhood }
import ./state { Block, Note, PlaceName, State }

pub data Details { name: PlaceName, note: Note }
pub data ListedBlock { key id: Text, details: Details, is_retired: Bool }

// One name on each line.
pub type BlockNames = Text
  where 1 <= it.lines().count(line => not block_names.is_blank(line)) <= 200,
    "Enter from 1 to 200 blocks at a time."

pub fn ListedBlock.new(id: Str, block: Block) -> ListedBlock {
  Block { name, note, is_retired } = block
  ListedBlock { id, details: Details { name, note }, is_retired }
}

export query list(user: User, db: State, id: Text) -> List<ListedBlock> {
  access.blocks(db, access.member(db, user, id))
    .map((block_id, block) => ListedBlock(block_id, block))
}

export mutation add(user: User, edit db: State, edit tx: Tx, id: Text, names: BlockNames) {
  _ = access.leader(db, user, id)
  for line in names.lines() {
    invariant every ids: (Text, Text) {
      ids.0 == id or db.blocks.row(ids) == (old db).blocks.row(ids)
    }

    if block_names.is_blank(line) { continue }
    _ = save_with_name(edit db, id, tx.new_id(), none, line, field: "names")
  }

  // A refusal saves none of the list.
  if db.blocks.count_under(id) > blocks_per_neighborhood {
    fail calls.invalid(
      "A neighborhood can have at most {blocks_per_neighborhood} blocks, counting retired ones.",
      field: "names",
    )
  }
}

export mutation update(
  user: User,
  edit db: State,
  id: Text,
  block_id: Text,
  change: Edit<Details>,
) -> Details {
  saved = access.block(db, access.leader(db, user, id), block_id)
  var details = change.over(ListedBlock(block_id, saved).details)
  edited = Block { ..saved, note: details.note }

  // A name that's left alone stands, even if it would be refused today.
  if details.name == saved.name {
    db.blocks.put((id, block_id), edited)
  } else {
    details.name = save_with_name(edit db, id, block_id, edited, details.name, field: "name")
  }

  details
}

export mutation set_retired(
  user: User,
  edit db: State,
  id: Text,
  block_id: Text,
  is_retired: Bool,
) {
  saved = access.block(db, access.leader(db, user, id), block_id)
  db.blocks.put((id, block_id), Block { ..saved, is_retired })
}

export mutation delete(user: User, edit db: State, id: Text, seen: Seen<ListedBlock>) {
  (leader, block_id) = (access.leader(db, user, id), seen.value.id)
  seen.check_unchanged(ListedBlock(block_id, access.block(db, leader, block_id)))
  if db.reports.count_by(it => it.block, (id, block_id)) > 0 {
    fail calls.invalid("That block has reports, so it can't be deleted. You can retire it instead.")
  }

  db.street_changes.remove((id, block_id))
  db.blocks.remove((id, block_id))
}

// Saves the block, or a new one if that's none, under the name that was typed. It refuses a name
// that's too long, blank or another block's, and otherwise returns the name as it was saved.
fn save_with_name(
  edit db: State,
  id: Text,
  block_id: Text,
  block: Block?,
  typed: Str,
  field: Str,
) -> PlaceName {
  name = PlaceName.of(block_names.evenly_spaced(typed))
    else fail calls.invalid("Keep each name to 80 characters.", field: field)
  if block_names.is_blank(name) { fail calls.invalid(blank_name_message, field: field) }
  named = if block is some(was) { Block { ..was, name } } else { Block { name } }
  db.blocks.put((id, block_id), named)

  // Counting last keeps the block's own old name out of it. A refusal undoes the whole request.
  if db.count_named(id, name) > 1 {
    fail calls.invalid("“{name}” would be in the list twice.", field: field)
  }

  name
}

// A name that's all invisible characters is refused in the words that PlaceName has for an empty
// one. Its `where` can't name a constant, so the build reads them from the type.
const blank_name_message: Text = message_for_empty_name()

fn message_for_empty_name() -> Text {
  _ = json.decode<PlaceName>(`""`) catch refusal { return "{refusal.reason}" }
  panic("a name can't be empty")
}

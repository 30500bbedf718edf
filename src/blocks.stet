// The leader's list of blocks. In each export, `id` is the neighborhood's.
import calls { Edit, Seen }
import unicode
import server/backend { Tx, User }
import ../share/block_names
import ./access
import ./limits { blocks_per_neighborhood }
import ./state { Block, Note, PlaceName, State }

pub data Details { name: PlaceName, note: Note }
pub data ListedBlock { key id: Text, details: Details, is_retired: Bool }

// One name on each line.
pub type BlockNames = Text
  where 1 <= it.lines().count(line => not block_names.is_blank(line)) <= 200,
    "Enter from 1 to 200 blocks at a time."

pub fn ListedBlock.new(id: Str, block: Block) -> ListedBlock {
  Block { name, note, is_retired } = block
  ListedBlock { id, details: Details { name, note }, is_retired }
}

export query list(user: User, db: State, id: Text) -> List<ListedBlock> {
  access.blocks(db, access.member(db, user, id))
    .map((block_id, block) => ListedBlock(block_id, block))
}

export mutation add(user: User, edit db: State, edit tx: Tx, id: Text, names: BlockNames) {
  _ = access.leader(db, user, id)
  for line in names.lines() {
    invariant every ids: (Text, Text) {
      ids.0 == id or db.blocks.row(ids) == (old db).blocks.row(ids)
    }

    if block_names.is_blank(line) { continue }
    name = PlaceName.of(evenly_spaced(line))
      else fail calls.invalid("Keep each name to 80 characters.", field: "names")
    db.blocks.insert((id, tx.new_id()), Block { name })
    check_name(db, id, name, field: "names")
  }

  // A refusal saves none of the list.
  if db.blocks.count_under(id) > blocks_per_neighborhood {
    fail calls.invalid(
      "A neighborhood can have at most {blocks_per_neighborhood} blocks, counting retired ones.",
      field: "names",
    )
  }
}

export mutation update(
  user: User,
  edit db: State,
  id: Text,
  block_id: Text,
  change: Edit<Details>,
) -> Details {
  saved = access.block(db, access.leader(db, user, id), block_id)
  typed = change.over(ListedBlock(block_id, saved).details)

  // A name that's left alone stands, even if it would be refused today.
  is_renamed = typed.name != saved.name
  details = if is_renamed { Details { ..typed, name: evenly_spaced(typed.name) } } else { typed }
  db.blocks.put((id, block_id), Block { ..saved, name: details.name, note: details.note })
  if is_renamed { check_name(db, id, details.name, field: "name") }
  details
}

export mutation set_retired(
  user: User,
  edit db: State,
  id: Text,
  block_id: Text,
  is_retired: Bool,
) {
  saved = access.block(db, access.leader(db, user, id), block_id)
  db.blocks.put((id, block_id), Block { ..saved, is_retired })
}

export mutation delete(user: User, edit db: State, id: Text, seen: Seen<ListedBlock>) {
  (leader, block_id) = (access.leader(db, user, id), seen.value.id)
  seen.check_unchanged(ListedBlock(block_id, access.block(db, leader, block_id)))
  if db.reports.count_by(it => it.block, (id, block_id)) > 0 {
    fail calls.invalid("That block has reports, so it can't be deleted. You can retire it instead.")
  }

  db.street_changes.remove((id, block_id))
  db.blocks.remove((id, block_id))
}

// Names that differ only in their spaces look alike on the page, so they're saved alike.
fn evenly_spaced(name: Str) -> Text {
  unicode
    .split_where(name, c => c.is_space())
    .map(word => unicode.trim_where(word, c => c is '\u{200b}' | '\u{2060}' | '\u{feff}'))
    .filter(word => not word.is_empty())
    .join(" ")
}

// This is called once the block has been given the name. A refusal takes that back.
fn check_name(db: State, id: Text, name: Str, field: Str) {
  if block_names.is_blank(name) {
    fail calls.invalid("Enter a name of up to 80 characters.", field: field)
  }

  if db.count_named(id, name) > 1 {
    fail calls.invalid("“{name}” would be in the list twice.", field: field)
  }
}

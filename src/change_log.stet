// The list of a neighborhood's street changes, with their results.
import fields
import extra/data_table { Query, ServerPage }
import extra/text_order
import server/backend { User }
import ./access { Member }
import ./litter { ComparedChange }
import ./state { State }

pub data ListedChange { block_id: Text, block: Text, is_retired: Bool, change: ComparedChange }

pub ListedChange is fields.Fields

export query page(
  user: User,
  db: State,
  id: Text,
  number: Int,
  size: Int,
) -> ServerPage<ListedChange> {
  Query { page: number, page_size: size }.page_of(all(db, access.member(db, user, id)))
}

// Newest first, and then by block name. Retired blocks are included.
pub fn all(db: State, member: Member) -> List<ListedChange> {
  var blocks = access.blocks(db, member).map((block_id, block) => (block_id, block))
  text_order.sort_by(edit blocks, it => it.1.name)
  var listed = List<ListedChange>()
  for (block_id, block) in blocks {
    for change in take litter.compared_changes(db, member, block_id) {
      listed.push(ListedChange {
        block_id,
        block: block.name,
        is_retired: block.is_retired,
        change,
      })
    }
  }

  listed.sort_by(it => -it.change.details.date.day_number())
  listed
}

// The list of a neighborhood's reports, a page at a time.
import calls
import fields
import text_search
import extra/data_table { Query, ServerPage }
import extra/text_order
import server/backend { User }
import ../share/searching { longest_search }
import ./access { Member, ReportSummary }
import ./account
import ./reports { Pickup }
import ./state { State }

// `corrected_by` names whoever changed the report last, unless that was its author.
pub data Entry {
  key id: Text,
  pickup: Pickup,
  block: Text,
  author: Text,
  corrected_by: Text?,
  is_mine: Bool,
  may_change: Bool,
}

pub Entry is fields.Fields

// With a `block_id`, this lists just that block's reports.
export query page(
  user: User,
  db: State,
  id: Text,
  block_id: Text?,
  query: Query,
) -> ServerPage<Entry> {
  member = access.member(db, user, id)
  check_is_short(query)
  saved = match block_id {
    some(wanted) => access.reports_for(db, member, wanted)
    none => access.reports(db, member)
  }

  var found = saved.map((report_id, summary) => Row { report_id, summary })
  if query.filter_value("mine") == "yes" { found.retain(it => it.summary.author_id == user.id) }
  words = query.search_words()
  if not words.is_empty() {
    found.retain(it => entry(db, member, it.report_id).has_all(words))
  }

  order = query.order("-date")
  match order.field {
    "block" => sort_by_name(edit found, it => it.block_id, it => access.block(db, member, it).name)
    "author" => sort_by_name(edit found, it => it.author_id, it => account.name_of(db, it))
    "pieces" => found.sort_by(it => it.summary.pieces)
    else => found.sort_by(it => it.summary.date)
  }

  if order.is_descending { found.reverse() }
  shown = query.page_of(found)
  rows = shown.rows.map(it => entry(db, member, it.report_id))
  ServerPage { rows, total: shown.total, query: shown.query }
}

// An Entry has a note and three names, so only the rows that are shown are kept as entries.
data Row { report_id: Text, summary: ReportSummary }

// Many rows share each name, so its key is only made once.
fn sort_by_name<E>(
  edit rows: List<Row>,
  id_of: fn(ReportSummary) -> Text,
  name_of: fn(Str) -> Text fails E,
) {
  var keys = Map<Text, Text>()
  for id in Set.of(rows.map(it => id_of(it.summary))) {
    keys[id] = text_order.sort_key(name_of(id))
  }

  rows.sort_by(it => keys[id_of(it.summary)][..])
}

// The time that a Query takes to read grows with the square of its length.
fn check_is_short(query: Query) {
  if [query.search, query.filter, query.sort].any(it => it.char_count() > longest_search) {
    fail calls.invalid("Keep a search to {longest_search} characters.")
  }
}

// `words` have been folded.
fn Entry.has_all(self, words: [Text]) -> Bool {
  searched = text_search.fold("{@block} {@author} {@pickup.note}")
  words.all(word => searched.contains(word))
}

fn entry(db: State, member: Member, id: Str) -> Entry {
  report = access.listed_report(db, member, id)
  was_corrected = report.changed_by != report.author_id
  Entry {
    id,
    pickup: Pickup(report),
    block: access.block(db, member, report.block_id).name,
    author: account.name_of(db, report.author_id),
    corrected_by: if was_corrected { account.name_of(db, report.changed_by) } else { none },
    is_mine: report.author_id == member.user_id,
    may_change: member.may_change(report),
  }
}

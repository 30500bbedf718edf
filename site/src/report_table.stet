// A table of reports, with a menu on each one that the person may change.
import calls
import icons { Icon }
import locale
import extra/data_table { Query }
import widgets/dialog
import widgets/menus
import ../../share/searching { longest_search }
import ../../src/blocks { ListedBlock }
import ../../src/report_log { Entry }
import ../../src/reports
import ./report_forms { ReportEditor }
import ./wording

// The Query in a screen's address, from its parts in the order of `Query.parts`. A screen can't
// keep it in a live value, since a call that the screen awaits may only use the screen's
// parameters.
pub fn query_of(search: Str, filter: Str, sort: Str, page: Int, page_size: Int) -> Query {
  Query { search, filter, sort, page, page_size }
}

// `found` is the server's answer to `query`, or to the one before while that's on its way.
pub view ReportTable(
  id: Text,
  listed: List<ListedBlock>,
  found: data_table.ServerPage<Entry>,
  query: Query,
  shows_block: Bool = true,
  on.query: Query,
) {
  var correcting: Entry? = none
  live columns = [
    data_table.column("date", "Date"),
    data_table.column("block", "Block", hidden: not shows_block),
    data_table.column("pieces", "Pieces", numeric: true),
    data_table.column("outcome", "Pickup", sortable: false),
    data_table.column("author", "Volunteer"),
    data_table.column("note", "Note", sortable: false),
    data_table.actions_column("Options"),
  ]
  live table = data_table.table(
    found.rows,
    entry => entry.id,
    @columns,
    query,
    default_sort: "-date",
    server_total: found.total,
    is_loading: found.query != query,
    own_filters: ["mine"],
    on.query: on.query(value),
  )
  live empty: Str = if query.is_filtered() {
    "No reports match."
  } else {
    "No pickups have been reported yet."
  }

  <div class="stack reports">
    <div class="row">
      <data_table.Search table={@table} label="Search reports" maxlength={longest_search}/>
      <label>
        <input
          type="checkbox"
          checked={query.filter_value("mine") == "yes"}
          on.change={@table.show(query.with_filter_value("mine", if checked { "yes" } else { "" }))}
        />
        "Only mine"
      </label>
    </div>
    <data_table.Table table={@table} label="Reported pickups" empty={@empty}>
      view cell(entry, field) {
        if field != "actions" {
          <Cell id={id} entry={entry} field={field}/>
        } else if entry.may_change {
          <ReportMenu id={id} entry={entry} key={entry.id} on.correct={@correcting = entry}/>
        }
      }
    </data_table.Table>
    if found.total > 0 { <data_table.Footer table={@table}/> }
  </div>

  // The form stays open even if other people's reports push its row off this page.
  if @correcting is some(opened) {
    <ReportEditor id={id} listed={listed} entry={opened} on.close={@correcting = none}/>
  }
}

view Cell(id: Text, entry: Entry, field: Str) {
  match field {
    "date" => "{locale.date(entry.pickup.date)}"
    "block" => <a href="/n/{id}/blocks/{entry.pickup.block_id}">{entry.block}</a>
    "pieces" => "{entry.pickup.pieces.with_commas()}"
    "outcome" if entry.pickup.outcome is :full => <span class="badge success">"Fully clean"</span>
    "outcome" => <span class="badge">"Partial"</span>
    "author" => <span class="author">
      {entry.author}
      if entry.corrected_by is some(name) { <small class="muted">" (corrected by {name})"</small> }
    </span>
    else => <span class="muted note" class.blank={entry.pickup.note.is_blank()}>
      {entry.pickup.note}
    </span>
  }
}

view ReportMenu(id: Text, entry: Entry, on.correct) {
  live decision = calls.deciding_on(entry.pickup)
  live summary = "{wording.pieces(entry.pickup.pieces)} from {entry.block}"

  fn delete() {
    detail = "{entry.author} reported {@summary}. The block's rate will be worked out without it."
    if await dialog.confirm(
      "Delete this report?",
      detail: detail,
      accept: "Delete",
      is_destructive: true,
    ) {
      await Server.reports.delete(id, entry.id, @decision.seen)
    }
  }

  <menus.Menu class="ghost icon small" aria-label="Options for {@summary}">
    view label() { <Icon name={icons.ellipsis}/> }
    <menus.MenuItem on.click={on.correct()}>"Correct"</menus.MenuItem>
    <menus.MenuItem on.click={await delete()}>"Delete"</menus.MenuItem>
  </menus.Menu>
}

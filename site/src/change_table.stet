// A block's street changes, each with the periods that it compares and its result.
import calls
import icons { Icon }
import locale
import extra/data_table
import widgets/dialog
import widgets/menus
import ../../share/periods
import ../../share/rates { Buildup }
import ../../src/litter { BlockRecord, ComparedChange }
import ../../src/street_changes
import ./change_forms { AddChangeButton, ChangeEditor }
import ./wording

pub view BlockChanges(id: Text, record: BlockRecord, is_leader: Bool) {
  var correcting: ComparedChange? = none
  live block_id = record.block.id
  live columns = change_columns(shows_block: false) + [data_table.actions_column("Options")]
  live table = data_table.table(record.changes.reversed(), change => change.id, @columns)

  <section class="changes">
    <div class="row">
      <h2>"Street changes"</h2>
      if is_leader and not record.block.is_retired {
        <AddChangeButton id={id} block_id={@block_id}/>
      }
    </div>
    if record.changes.is_empty() {
      <p class="muted">
        "None yet. When the leader records one, such as a new bin, this shows whether it worked."
      </p>
    } else {
      <data_table.Table table={@table} label="This block's street changes">
        view cell(change, field) {
          if field != "actions" {
            <ChangeCell change={change} field={field}/>
          } else if is_leader {
            <ChangeMenu
              id={id}
              block_id={@block_id}
              change={change}
              key={change.id}
              on.correct={@correcting = change}
            />
          }
        }
      </data_table.Table>
    }
  </section>

  // The form follows the saved street change, and stays open even if that's deleted meanwhile.
  if @correcting is some(opened) {
    <ChangeEditor
      id={id}
      block_id={@block_id}
      change={record.changes.first_where(it => it.id == opened.id) else opened}
      on.close={@correcting = none}
    />
  }
}

pub fn change_columns(shows_block: Bool) -> List<data_table.Column> {
  [
    plain_column("date", "Date"),
    plain_column("block", "Block"),
    plain_column("label", "Street change"),
    plain_column("before", "Before"),
    plain_column("after", "After"),
    plain_column("result", "Result"),
  ].filter(column => shows_block or column.field != "block")
}

// Street changes are always newest first.
fn plain_column(field: Str, label: Str) -> data_table.Column {
  data_table.column(field, label, sortable: false, has_data: false)
}

pub view ChangeCell(change: ComparedChange, field: Str) {
  live verdict = change.comparison.verdict()

  match field {
    "date" => "{locale.date(change.details.date)}"
    "label" => <span class="label">{change.details.label}</span>
    "before" => <PeriodFigures period={change.comparison.before}/>
    "after" => <PeriodFigures period={change.comparison.after}/>
    else => <span
      class="badge result"
      class.success={@verdict is :down(_)}
      class.danger={@verdict is :up(_) | :up_from_zero}
    >
      {@verdict.words()}
    </span>
  }
}

view PeriodFigures(period: Buildup?) {
  <span class="period">
    if periods.measured(period) is some(rate) {
      <b>"{wording.rate(rate.per_day())} a day"</b>
    } else {
      "Not measured"
    }
    " "
    <small class="muted">
      "{wording.pieces(period?.pieces else 0)} in {wording.days(period?.days() else 0)}"
    </small>
  </span>
}

view ChangeMenu(id: Text, block_id: Text, change: ComparedChange, on.correct) {
  live decision = calls.deciding_on(change.details)
  live summary = "{change.details.label} on {locale.date(change.details.date)}"

  fn delete() {
    if await dialog.confirm(
      "Delete this street change?",
      detail: "The block's rate will be worked out without {@summary}. No report changes.",
      accept: "Delete",
      is_destructive: true,
    ) {
      await Server.street_changes.delete(id, block_id, change.id, @decision.seen)
    }
  }

  <menus.Menu class="ghost icon small" aria-label="Options for {@summary}">
    view label() { <Icon name={icons.ellipsis}/> }
    <menus.MenuItem on.click={on.correct()}>"Correct"</menus.MenuItem>
    <menus.MenuItem on.click={await delete()}>"Delete"</menus.MenuItem>
  </menus.Menu>
}

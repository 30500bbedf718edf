// Every street change in a neighborhood, and whether it worked.
import icons { Icon }
import extra/data_table { Query }
import ../../src/change_log
import ./change_table { ChangeCell, change_columns }
import ./neighborhood_layout { NeighborhoodLayout }

view ChangesScreen(
  id: Text,
  edit page: Int = 1,
  edit page_size: Int = 25,
) at "/n/{id}/changes" in NeighborhoodLayout {
  live found = await Server.change_log.page(id, @page, @page_size)
  live query = Query { page: @page, page_size: @page_size }
  live columns = change_columns(shows_block: true)
  live table = data_table.table(
    @found.rows,
    it => it.change.id,
    @columns,
    @query,
    server_total: @found.total,
    is_loading: @found.query != @query,
    on.query: (@page, @page_size) = (value.page, value.page_size),
  )

  <main class="flow">
    <header>
      <hgroup>
        <h1>"Street changes"</h1>
        <p>"Each compares how fast its block got littered just before and just after it."</p>
      </hgroup>
      <a class="button" href="/downloads/{id}/street-changes.csv" rel="external">
        <Icon name={icons.download}/>"Download all"
      </a>
    </header>
    <data_table.Table
      table={@table}
      label="Street changes"
      empty="None yet. The leader records them on each block's screen."
    >
      view cell(listed, field) {
        if field == "block" {
          <span class="place">
            <a href="/n/{id}/blocks/{listed.block_id}">{listed.block}</a>
            if listed.is_retired { " " <span class="badge">"Retired"</span> }
          </span>
        } else {
          <ChangeCell change={listed.change} field={field}/>
        }
      }
    </data_table.Table>
    if @found.total > 0 { <data_table.Footer table={@table}/> }
  </main>
}

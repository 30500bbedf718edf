// Every report in a neighborhood. The table's search, order and page are kept in the address.
import icons { Icon }
import ../../src/blocks
import ../../src/report_log
import ./neighborhood_layout { NeighborhoodLayout }
import ./report_forms { ReportButton }
import ./report_table { ReportTable, query_of }

view ReportsScreen(
  id: Text,
  edit search: Text = "",
  edit filter: Text = "",
  edit sort: Text = "",
  edit page: Int = 1,
  edit page_size: Int = 25,
) at "/n/{id}/reports" in NeighborhoodLayout {
  live listed = await Server.blocks.list(id)
  live found =
    await Server.report_log.page(id, none, query_of(@search, @filter, @sort, @page, @page_size))

  <main class="flow">
    <header>
      <h1>"Reports"</h1>
      <a class="button" href="/downloads/{id}/reports.csv" rel="external">
        <Icon name={icons.download}/>"Download all"
      </a>
      if @listed.any(block => not block.is_retired) { <ReportButton id={id} listed={@listed}/> }
    </header>
    <ReportTable
      id={id}
      listed={@listed}
      found={@found}
      query={query_of(@search, @filter, @sort, @page, @page_size)}
      on.query={(@search, @filter, @sort, @page, @page_size) = value.parts()}
    />
  </main>
}

// Every country's waiting requests, oldest first. Each leads to its place, where it's decided.
import locale
import extra/data_table { Query }
import ../../src/requests { WaitingRequest }
import ./layout { Shell }

view RequestsScreen(edit page: Int = 1, edit page_size: Int = 25) at "/requests" in Shell {
  live query = Query { page: @page, page_size: @page_size }

  // This can't use `@query`, since an awaited call runs before the view's live values exist.
  live found = await Server.requests.waiting(Query { page: @page, page_size: @page_size })
  live columns = [
    data_table.column("school_name", "School", sortable: false, cell_class: "wrap"),
    data_table.column("request", "Request", sortable: false),
    data_table.column("country", "Country", sortable: false),
    data_table.column("number", "Place", sortable: false),
    data_table.column("author", "Asked by", sortable: false),
    data_table.column("at", "When", sortable: false),
  ]
  live table = data_table.table(
    @found.rows,
    row => "{row.code} {row.number}",
    @columns,
    @query,
    server_total: @found.total,
    is_loading: @found.query != @query,
    on.query: (@page, @page_size) = (value.page, value.page_size),
  )

  <title>"Requests"</title>
  <header>
    <hgroup>
      <h1>"Requests"</h1><p>"The oldest is first. Open one to grant or decline it."</p>
    </hgroup>
  </header>
  <data_table.Table table={@table} label="Waiting requests" empty="No request is waiting.">
    view cell(row, field) {
      match field {
        "school_name" => <RequestLink row={row}/>
        "request" => if row.request is :exclusion { "Mark ineligible" } else { "Come back" }
        "at" => "{locale.date_time(row.at)}"
        else => "{@table.cell_text(row, field)}"
      }
    }
  </data_table.Table>
  <data_table.Footer table={@table}/>
}

view RequestLink(row: WaitingRequest) {
  <div class="two-lines">
    <a class="row-link" href="/places/{row.code}/{row.number}">{row.school_name}</a>
    <small class="muted keeps-lines">{row.note}</small>
  </div>
}

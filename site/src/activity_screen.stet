// Everything that has been logged in a country, newest first.
import locale
import extra/data_table { FilterOption, Query }
import ../../share/progress { StepKind }
import ../../src/activity { ShownEntry }
import ./country_layout { CountryLayout }
import ./marks { Changes, QuickBadge }
import ./wording { describe }

// The server does the searching and the paging, since a history can be too long to send.
view ActivityScreen(
  code: Text,
  edit search: Text = "",
  edit filter: Text = "",
  edit sort: Text = "",
  edit page: Int = 1,
  edit page_size: Int = 25,
) at "/countries/{code}/activity" in CountryLayout {
  live query = Query {
    search: @search,
    filter: @filter,
    sort: @sort,
    page: @page,
    page_size: @page_size,
  }

  // This can't use `@query`, since an awaited call runs before the view's live values exist.
  live found = await Server.activity.of_country(code, Query {
    search: @search,
    filter: @filter,
    sort: @sort,
    page: @page,
    page_size: @page_size,
  })

  live columns = activity_columns(@found.authors)
  live table = data_table.table(
    @found.page.rows,
    entry => "{entry.number} {entry.index}",
    @columns,
    @query,
    server_total: @found.page.total,
    is_loading: @found.page.query != @query,
    server_sorts: @columns.size,
    on.query: (@search, @filter, @sort, @page, @page_size) = value.parts(),
  )

  <title>"Activity"</title>
  <data_table.DataTable table={@table} label="Activity" empty="Nothing has been logged yet.">
    view cell(entry, field) {
      match field {
        "step" => <EntryLink code={code} entry={entry}/>
        "is_quick" => if entry.is_quick { <QuickBadge/> }
        "at" => "{locale.date_time(entry.at)}"
        else => "{@table.cell_text(entry, field)}"
      }
    }
  </data_table.DataTable>
}

fn activity_columns(authors: [Text]) -> List<data_table.Column> {
  steps = StepKind.all.map(kind => FilterOption { value: kind.name, label: kind.plural })
  names = authors.map(name => FilterOption { value: name, label: name })
  quick = FilterOption { value: "true", label: "Quick drop-outs" }
  [
    data_table.column("step", "Step", options: steps, cell_class: "wrap"),
    data_table.column("number", "Place"),
    data_table.column("author", "Logged by", options: names),
    data_table.column("is_quick", "Flag", options: [quick]),
    data_table.column("at", "When"),
  ]
}

view EntryLink(code: Str, entry: ShownEntry) {
  <div class="two-lines">
    <a class="row-link" href="/places/{code}/{entry.number}">{describe(entry)}</a>
    <Changes entry={entry}/>
    if not entry.note.is_blank() { <small class="muted keeps-lines">{entry.note}</small> }
  </div>
}

// A country's recruiting book, where its recruiters see what to do next.
import extra/data_table { FilterOption, Query }
import widgets/relative_time { RelativeTime }
import ../../share/progress { Turn }
import ../../share/stages { Stage, patience_days }
import ../../src/book { BookRow }
import ../../src/countries
import ./country_layout { CountryLayout }
import ./marks { Chain, StageBadge }
import ./wording { id_and_town }

// The filters are in the address, so coming back from a place shows the same rows.
view BookScreen(
  code: Text,
  edit search: Text = "",
  edit filter: Text = "",
  edit sort: Text = "",
  edit page: Int = 1,
  edit page_size: Int = 25,
) at "/countries/{code}" in CountryLayout {
  live heading = await Server.countries.heading(code)
  live rows = await Server.book.rows(code)
  live query = Query {
    search: @search,
    filter: @filter,
    sort: @sort,
    page: @page,
    page_size: @page_size,
  }

  live columns = book_columns()
  live table = data_table.table(
    @rows,
    row => "{row.number}",
    @columns,
    @query,
    on.query: (@search, @filter, @sort, @page, @page_size) = value.parts(),
  )

  <title>{@heading.details.name}</title>
  if @heading.sample != :released {
    <p class="empty">"The schools will be listed here once the agency has released the sample."</p>
    return
  }
  <StageTiles rows={@rows} query={@query} on.query={@table.show(value)}/>
  <data_table.DataTable table={@table} label="Places">
    view cell(row, field) {
      match field {
        "school.name" => <SchoolLink code={code} row={row}/>
        "turn" => <Chain progress={row.progress}/>
        "stage" => <StageBadge stage={row.stage}/>
        "last_entry_at" => if row.last_entry_at is some(at) {
          <RelativeTime at={at} is_past={true}/>
        }
        else => "{@table.cell_text(row, field)}"
      }
    }
  </data_table.DataTable>
}

fn book_columns() -> List<data_table.Column> {
  turns = Turn.all.map(turn => FilterOption { value: turn.name, label: turn.title })
  stages = Stage.all.map(stage => FilterOption { value: stage.name, label: stage.title })
  [
    data_table.column("school.name", "School", also_shows: ["school.id", "school.town"]),
    data_table.column("number", "Place"),
    data_table.column("stratum", "Stratum", filter: true),
    data_table.column("turn", "Turn", options: turns),
    data_table.column("stage", "Stage", options: stages),
    data_table.column("last_entry_at", "Last entry", searchable: false),
  ]
}

view SchoolLink(code: Str, row: BookRow) {
  <div class="two-lines">
    <a class="row-link" href="/places/{code}/{row.number}">{row.school.name}</a>
    <small class="muted">{id_and_town(row.school)}</small>
  </div>
}

// Each tile counts the places at one stage, and shows just those when it's pressed.
view StageTiles(rows: List<BookRow>, query: Query, on.query: Query) {
  <div class="tiles" role="group" aria-label="Places at each stage">
    for stage in Stage.all key stage {
      count = rows.count(row => row.stage == stage)
      if stage is :ineligible and count == 0 { continue }
      is_chosen = query.filter_values("stage") == [stage.name]
      <button
        class="plain tile {stage.name}"
        aria-pressed={is_chosen}
        data-tip={if stage is :to_chase { "Invited, with nothing logged for {patience_days} days" }}
        on.click={on.query(query.unfiltered().with_filter("stage", stage.name, not is_chosen))}
      >
        <span>{stage.title}</span>
        " "
        <b>"{count}"</b>
      </button>
    }
  </div>
}

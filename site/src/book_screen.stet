// A country's recruiting book, where its recruiters see what to do next.
import browser
import calls { Seen }
import icons { Icon }
import extra/data_table { FilterOption, Query }
import widgets/dialog
import widgets/relative_time { RelativeTime }
import widgets/toasts
import ../../share/progress { Turn }
import ../../share/stages { Stage, patience_days }
import ../../src/book { BookRow }
import ../../src/countries
import ../../src/sheets
import ../../src/steps
import ./country_layout { CountryLayout }
import ./marks { Chain, StageBadge }
import ./wording { id_and_town }

// The filters are in the address, so coming back from a place shows the same rows.
view BookScreen(
  code: Text,
  edit search: Text = "",
  edit filter: Text = "",
  edit sort: Text = "",
  edit page: Int = 1,
  edit page_size: Int = 25,
) at "/countries/{code}" in CountryLayout {
  live heading = await Server.countries.heading(code)
  live rows = await Server.book.rows(code)
  live query = Query {
    search: @search,
    filter: @filter,
    sort: @sort,
    page: @page,
    page_size: @page_size,
  }

  live columns = book_columns()
  live table = data_table.table(
    @rows,
    row => "{row.number}",
    @columns,
    @query,
    selectable: @rows.any(row => row.may_invite),
    on.query: (@search, @filter, @sort, @page, @page_size) = value.parts(),
  )

  <title>{@heading.details.name}</title>
  if @heading.sample != :released {
    <p class="empty">"The schools will be listed here once the agency has released the sample."</p>
    return
  }
  <StageTiles rows={@rows} query={@query} on.query={@table.show(value)}/>
  <data_table.DataTable table={@table} label="Places">
    view buttons() {
      <InviteButton picked={@table.rows_when_selected()} on.done={@table.clear_selection()}/>
      <button
        on.click={Files.download(File([await Server.sheets.schools(code)], "schools-{code}.csv"))}
      >
        <Icon name={icons.download}/>
        "Download"
      </button>
    }
    view cell(row, field) {
      match field {
        "school.name" => <SchoolLink code={code} row={row}/>
        "turn" => <Chain progress={row.progress}/>
        "stage" => <StageBadge stage={row.stage}/>
        "last_entry_at" => if row.last_entry_at is some(at) {
          <RelativeTime at={at} is_past={true}/>
        }
        else => "{@table.cell_text(row, field)}"
      }
    }
  </data_table.DataTable>
}

fn book_columns() -> List<data_table.Column> {
  turns = Turn.all.map(turn => FilterOption { value: turn.name, label: turn.title })
  stages = Stage.all.map(stage => FilterOption { value: stage.name, label: stage.title })
  [
    data_table.column("school.name", "School", cell_class: "wrap", also_shows: [
      "school.id", "school.town", "replaces", "stood_down",
    ]),
    data_table.column("number", "Place"),
    data_table.column("stratum", "Stratum", filter: true, cell_class: "wide-only"),
    data_table.column("turn", "Turn", options: turns),
    data_table.column("stage", "Stage", options: stages, cell_class: "card-top"),
    data_table.column("last_entry_at", "Last entry", cell_class: "wide-only", searchable: false),
  ]
}

// Rows that aren't waiting for an invitation are left out, so it's safe to tick a whole page.
view InviteButton(picked: List<BookRow>, on.done) {
  live waiting = picked.filter(row => row.may_invite)

  action invite() {
    skip if running

    bookmarks = @waiting.map(row => row.bookmark)
    invitations = bookmarks.size.with_noun("invitation", "invitations")
    detail = "Log these once they've gone out."
    if not await dialog.confirm("Log {invitations}?", detail: detail, accept: "Log them") { return }

    // allow(unchecked-edit): these are the rows as they were when ticked, which no refresh changes.
    await Server.steps.invite_all(Seen.of(bookmarks)) catch refusal {
      // Those ticks are for rows that are out of date, and would be refused again.
      if refusal.code == "changed_elsewhere" { await on.done() }
      fail refusal
    }

    toasts.show("Logged {invitations}.", kind: :success)
    await on.done()
  }

  if not picked.is_empty() {
    <button class="primary" disabled={@waiting.is_empty()} on.click={invite()}>
      "Log {@waiting.size.with_noun("invitation", "invitations")}"
    </button>
  }
}

view SchoolLink(code: Str, row: BookRow) {
  <div class="two-lines">
    <a class="row-link" href="/places/{code}/{row.number}">{row.school.name}</a>
    <small class="muted">
      {id_and_town(row.school)}
      if not row.replaces.is_empty() { " · in place of {row.replaces}" }
    </small>
    if not row.stood_down.is_empty() {
      <small class="warning">"Stood down: {row.stood_down}"</small>
    }
  </div>
}

// Each tile counts the places at one stage, and shows just those when it's pressed.
view StageTiles(rows: List<BookRow>, query: Query, on.query: Query) {
  <div class="tiles" role="group" aria-label="Places at each stage">
    for stage in Stage.all key stage {
      count = rows.count(row => row.stage == stage)
      if stage is :with_agency | :ineligible and count == 0 { continue }
      is_chosen = query.filter_values("stage") == [stage.name]
      <button
        class="plain tile {stage.name}"
        aria-pressed={is_chosen}
        data-tip={if stage is :to_chase { "Invited, with nothing logged for {patience_days} days" }}
        on.click={on.query(query.unfiltered().with_filter("stage", stage.name, not is_chosen))}
      >
        <span>{stage.title}</span>
        " "
        <b>"{count}"</b>
      </button>
    }
  </div>
}

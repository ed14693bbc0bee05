// The agency's view of every country.
import browser
import fields
import icons { Icon }
import extra/data_table
import ../../share/standard { Standard, Verdict }
import ../../share/tally { Basis }
import ../../src/participation { Standing }
import ../../src/sheets
import ../../src/survey { Settings }
import ./country_forms { NewCountryDialog }
import ./rate_parts { BasisSwitch, Legend, RateBar, VerdictBadge, in_words, verdict_title }
import ./survey_dialog { SurveyDialog }

pub view Overview(settings: Settings, standings: List<Standing>, basis: Basis, on.basis: Basis) {
  var is_adding = false
  var is_editing = false

  <title>{settings.title}</title>
  <header>
    <hgroup><h1>{settings.title}</h1><p>{in_words(settings.standard)}</p></hgroup>
    <div class="row">
      <button on.click={@is_editing = true}><Icon name={icons.settings}/>"Survey settings"</button>
      <button class="primary" on.click={@is_adding = true}>
        <Icon name={icons.plus}/>
        "Add a country"
      </button>
    </div>
  </header>
  if standings.is_empty() {
    <p class="empty">"Add a country, upload its sample, and then invite its recruiters."</p>
  } else {
    <WaitingRequests count={standings.sum(standing => standing.waiting_requests)}/>
    <Totals standings={standings}/>
    <CountryTable standings={standings} standard={settings.standard}>
      <BasisSwitch basis={basis} on.change={on.basis(value)}/>
      <button on.click={Files.download(File([await Server.sheets.rates()], "participation.csv"))}>
        <Icon name={icons.download}/>
        "Download"
      </button>
    </CountryTable>
    <Legend standard={settings.standard}/>
  }
  if @is_adding { <NewCountryDialog on.close={@is_adding = false}/> }
  if @is_editing {
    <SurveyDialog saved={settings} on.close={@is_editing = false}/>
  }
}

view WaitingRequests(count: Int) {
  <p>
    if count == 0 {
      <span class="muted">"No request is waiting."</span>
    } else {
      <a href="/requests">"{count.with_noun("request is", "requests are")} waiting."</a>
    }
  </p>
}

view Totals(standings: List<Standing>) {
  <dl class="stats">
    for verdict in Verdict.all key verdict {
      count = standings.count(standing => standing.verdict == verdict)
      <div><dt>{verdict.title}</dt><dd>{count.with_noun("country", "countries")}</dd></div>
    }
  </dl>
}

// The table sorts and searches by these fields, and its cells are drawn from `standing`.
data CountryRow {
  name: Text,
  eligible: Int,
  original_rate: Int?,
  rate_with_substitutes: Int?,
  verdict: Verdict?,
  verdict_title: Text,
  standing: Standing,
}

CountryRow is fields.Fields

fn CountryRow.new(standing: Standing) -> CountryRow {
  is_released = standing.verdict is not none
  CountryRow {
    name: standing.name,
    eligible: standing.places.eligible(),
    original_rate: if is_released { standing.tally.original_rate().tenths() } else { none },
    rate_with_substitutes: if is_released {
      standing.tally.rate_with_substitutes().tenths()
    } else {
      none
    },
    verdict: standing.verdict,
    verdict_title: verdict_title(standing.verdict),
    standing,
  }
}

view CountryTable(standings: List<Standing>, standard: Standard, children: view()) {
  var query = data_table.Query { page_size: 100 }
  live rows = standings.map(standing => CountryRow(standing))
  live columns = [
    data_table.column("name", "Country", also_shows: ["standing.code"]),
    data_table.column("eligible", "Eligible places", searchable: false),
    data_table.column("original_rate", "Original schools", searchable: false),
    data_table.column("rate_with_substitutes", "With substitutes", searchable: false),
    data_table.column("bar", "Participation", cell_class: "bar-cell", has_data: false),
    data_table.column("verdict", "Standard", also_shows: ["verdict_title"]),
  ]
  live table = data_table.table(
    @rows,
    row => row.standing.code,
    @columns,
    @query,
    default_sort: "name",
    on.query: @query = value,
  )

  <div class="stack country-table">
    <div class="row">
      <data_table.Search table={@table}/>
      <div class="row end">children()</div>
    </div>
    <data_table.Table table={@table} label="Countries">
      view cell(row, field) {
        <CountryCell row={row} field={field} standard={standard}/>
      }
    </data_table.Table>
    if @table.page_count > 1 { <data_table.Footer table={@table}/> }
  </div>
}

view CountryCell(row: CountryRow, field: Str, standard: Standard) {
  Standing { code, places, tally, verdict, .. } = row.standing

  match field {
    "name" if verdict is none => <a class="row-link" href="/countries/{code}/sample">{row.name}</a>
    "name" => <a class="row-link" href="/countries/{code}/participation">{row.name}</a>
    "verdict" => <VerdictBadge verdict={verdict}/>
    _ if verdict is none => ""
    "eligible" => "{places.eligible()}"
    "original_rate" => <b class="rate">{tally.original_rate().text()}</b>
    "rate_with_substitutes" => <b class="rate">{tally.rate_with_substitutes().text()}</b>
    else => <RateBar tally={tally} standard={standard}/>
  }
}

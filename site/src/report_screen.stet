// One country's participation, for the agency and for its own recruiters.
import fields
import router
import extra/data_table
import ../../share/standard { Standard }
import ../../share/tally { Basis, Tally }
import ../../src/report { ReasonCount, Report, Stratum }
import ./country_layout { CountryLayout }
import ./rate_parts { BasisSwitch, Legend, RateBar, VerdictBadge, in_words }
import ./trend_chart { TrendChart }

view ReportScreen(
  code: Text,
  basis: Basis = :unweighted,
) at "/countries/{code}/participation" in CountryLayout {
  live country = await Server.report.of_country(code, basis)
  live standing = @country.standing

  <title>"Participation in {@standing.name}"</title>
  if @standing.verdict is none {
    <p class="empty">"The rates will be here once the agency has released the sample."</p>
    return
  }
  <div class="row">
    <VerdictBadge verdict={@standing.verdict}/>
    if @country.shortfall is some(shortfall) { <b class="shortfall">{shortfall.title}</b> }
    <span class="muted">{in_words(@country.standard)}</span>
    <div class="end">
      <BasisSwitch
        basis={basis}
        on.change={router.replace("/countries/{code}/participation?basis={value.name}")}
      />
    </div>
  </div>
  <Figures country={@country}/>
  <RateBar tally={@standing.tally} standard={@country.standard} is_large={true}/>
  <Legend standard={@country.standard} places={@standing.places}/>
  <div class="columns">
    <section class="wide">
      <h2>"Over time"</h2>
      <TrendChart days={@country.trend} standard={@country.standard}/>
    </section>
    <section><h2>"Why schools dropped out"</h2><Reasons counts={@country.reasons}/></section>
  </div>
  if @country.strata.size > 1 {
    <section>
      <h2>"By stratum"</h2>
      <StrataTable strata={@country.strata} standard={@country.standard}/>
    </section>
  }
}

view Figures(country: Report) {
  live places = country.standing.places
  live eligible = @places.eligible().with_noun("place", "places")

  <dl class="stats">
    <div>
      <dt>"Original schools"</dt>
      <dd>{country.standing.tally.original_rate().text()}</dd>
      <dd>"{@places.originals} of {@eligible}"</dd>
    </div>
    <div>
      <dt>"With substitutes"</dt>
      <dd>{country.standing.tally.rate_with_substitutes().text()}</dd>
      <dd>"{@places.taking_part()} of {@eligible}"</dd>
    </div>
    <div>
      <dt>"Substitutes taking part"</dt>
      <dd>"{@places.first + @places.second}"</dd>
      <dd>"{@places.first} first, {@places.second} second"</dd>
    </div>
    <div>
      <dt>"Ineligible places"</dt>
      <dd>"{country.ineligible}"</dd>
      <dd>"Left out of both rates"</dd>
    </div>
  </dl>
}

view Reasons(counts: List<ReasonCount>) {
  live most = counts.first()?.count else 1

  if counts.is_empty() { <p class="empty">"No school has dropped out."</p> }
  <ul class="reasons">
    for given in counts {
      <li>
        <span>{given.reason.title}</span>
        " "
        <b>"{given.count}"</b>
        <span class="reason-bar" style.width="{100 * given.count / @most}%"></span>
      </li>
    }
  </ul>
}

data StratumRow {
  name: Text,
  eligible: Int,
  original_rate: Int?,
  rate_with_substitutes: Int?,
  tally: Tally,
}

StratumRow is fields.Fields

view StrataTable(strata: List<Stratum>, standard: Standard) {
  live rows = strata.map(stratum => StratumRow {
    name: stratum.name,
    eligible: stratum.eligible,
    original_rate: stratum.tally.original_rate().tenths(),
    rate_with_substitutes: stratum.tally.rate_with_substitutes().tenths(),
    tally: stratum.tally,
  })

  live columns = [
    data_table.column("name", "Stratum"),
    data_table.column("eligible", "Eligible places"),
    data_table.column("original_rate", "Original schools"),
    data_table.column("rate_with_substitutes", "With substitutes"),
    data_table.column("bar", "Participation", cell_class: "bar-cell", has_data: false),
  ]
  live table = data_table.table(@rows, row => row.name, @columns, default_sort: "name")

  <data_table.Table table={@table} label="Strata">
    view cell(row, field) {
      match field {
        "name" => if row.name.is_empty() { "No stratum" } else { {row.name} }
        "eligible" => "{row.eligible}"
        "original_rate" => <b class="rate">{row.tally.original_rate().text()}</b>
        "rate_with_substitutes" => <b class="rate">{row.tally.rate_with_substitutes().text()}</b>
        else => <RateBar tally={row.tally} standard={standard}/>
      }
    }
  </data_table.Table>
  if @table.page_count > 1 { <data_table.Footer table={@table}/> }
}

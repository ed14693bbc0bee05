// Where the agency uploads a country's sample, checks it and releases it.
import calls
import icons { Icon }
import locale
import router
import uploads
import extra/data_table
import widgets/dialog
import ../../share/school_details { School }
import ../../src/countries { Heading }
import ../../src/samples { SampleRow, Version }
import ./country_forms { DetailsDialog }
import ./country_layout { CountryLayout }
import ./wording { id_and_town }

view SampleScreen(code: Text) at "/countries/{code}/sample" in CountryLayout {
  live heading = await Server.countries.heading(code)
  live rows = await Server.samples.list(code)
  var is_editing = false

  <title>"{@heading.details.name}'s sample"</title>
  if @heading.sample is :released {
    <p class="alert">
      "This sample is released, so its schools are fixed. Only the agency can see this list."
    </p>
  } else {
    <SampleUpload code={code} is_replacing={not @rows.is_empty()}/>
  }
  <div class="row">
    <DraftButtons
      heading={@heading}
      place_count={@rows.size}
      is_unweighted={@rows.all(row => row.weight == 1)}
    />
    <button class="end" on.click={@is_editing = true}>
      <Icon name={icons.calendar}/>
      "Edit name and last day"
    </button>
  </div>
  if not @rows.is_empty() { <SampleTable rows={@rows}/> }
  if @is_editing {
    <DetailsDialog heading={@heading} on.close={@is_editing = false}/>
  }
}

view SampleUpload(code: Text, is_replacing: Bool) {
  var problems = ""

  action upload(files: List<File>) {
    queue if running

    file = copy (files.first() else return)
    @problems = ""
    await Server.samples.upload(code, file) catch refusal { @problems = refusal.message }
  }

  <uploads.DropZone class="empty sample-drop" on.files={upload(value)}>
    <uploads.FileButton accept=".csv,text/csv" multiple={false} on.files={upload(value)}>
      <Icon name={icons.upload}/>
      if is_replacing { "Replace the draft" } else { "Upload a sample" }
    </uploads.FileButton>
    <p>
      "Or drop a CSV file here, with a row for each school. It needs the columns "
      <b>"place, order, school_id"</b> " and " <b>"name"</b>
      ", and may have town, contact, stratum and weight."
    </p>
    <a href="/example-sample.csv" download="example-sample.csv">"Download an example"</a>
  </uploads.DropZone>
  if not @problems.is_empty() {
    <p class="alert danger keeps-lines" role="alert">{@problems}</p>
  }
}

const unweighted_warning = "Every place weighs 1. If they should differ, upload the sample again with a column called “weight”."

view DraftButtons(heading: Heading, place_count: Int, is_unweighted: Bool) {
  live decision = calls.deciding_on(Version { code: heading.code, sample: heading.sample })

  action release() {
    skip if running

    question = "Release {place_count.with_noun("place", "places")} in {heading.details.name}?"
    effect = "Its recruiters will see the original schools, and the sample can never be changed."
    detail = if is_unweighted { "{unweighted_warning} {effect}" } else { effect }
    if await dialog.confirm(question, detail: detail, accept: "Release") {
      await Server.samples.release(@decision.seen)
    }
  }

  action remove() {
    skip if running

    if await dialog.confirm(
      "Remove {heading.details.name}?",
      accept: "Remove",
      is_destructive: true,
    ) {
      await Server.samples.remove_country(@decision.seen)
      router.replace("/")
    }
  }

  if heading.sample is :draft(_) {
    <button class="primary" on.click={release()}>"Release to recruiters"</button>
  }
  if heading.sample != :released {
    <button class="ghost" on.click={remove()}>"Remove this country"</button>
  }
}

view SampleTable(rows: List<SampleRow>) {
  live columns = [
    data_table.column("number", "Place"),
    school_column("original", "Original school"),
    school_column("first", "First substitute"),
    school_column("second", "Second substitute"),
    data_table.column("stratum", "Stratum", filter: true),
    data_table.column("weight", "Weight"),
  ]
  live table = data_table.table(rows, row => "{row.number}", @columns)

  <data_table.DataTable table={@table} label="Sample">
    view cell(row, field) {
      match field {
        "original.name" => <SchoolCell school={row.original}/>
        "first.name" => <SchoolCell school={row.first}/>
        "second.name" => <SchoolCell school={row.second}/>
        "weight" => "{locale.number(row.weight, max_decimals: 4)}"
        else => "{@table.cell_text(row, field)}"
      }
    }
  </data_table.DataTable>
}

fn school_column(field: Str, label: Str) -> data_table.Column {
  data_table.column("{field}.name", label, also_shows: ["{field}.id", "{field}.town"])
}

view SchoolCell(school: School) {
  <div class="two-lines">
    <span>{school.name}</span>
    <small class="muted">{id_and_town(school)}</small>
  </div>
}

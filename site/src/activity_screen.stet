// Everything that has been logged in a country, newest first.
import locale
import extra/data_table { FilterOption }
import ../../share/progress { Step }
import ../../src/activity { ShownEntry }
import ./country_layout { CountryLayout }
import ./marks { QuickBadge }
import ./wording { describe }

view ActivityScreen(code: Text) at "/countries/{code}/activity" in CountryLayout {
  live entries = await Server.activity.of_country(code)
  live columns = activity_columns()
  live table = data_table.table(@entries, entry => "{entry.number} {entry.index}", @columns)

  <title>"Activity"</title>
  <data_table.DataTable table={@table} label="Activity" empty="Nothing has been logged yet.">
    view cell(entry, field) {
      match field {
        "step" => <EntryLink code={code} entry={entry}/>
        "is_quick" => if entry.is_quick { <QuickBadge/> }
        "at" => "{locale.date_time(entry.at)}"
        else => "{@table.cell_text(entry, field)}"
      }
    }
  </data_table.DataTable>
}

fn activity_columns() -> List<data_table.Column> {
  steps = Step.all.map(step => FilterOption { value: step.name, label: plural(step) })
  quick = FilterOption { value: "true", label: "Quick drop-outs" }
  [
    data_table.column("step", "Step", options: steps, cell_class: "wrap", also_shows: [
      "school_name", "note",
    ]),
    data_table.column("number", "Place"),
    data_table.column("author", "Logged by", filter: true),
    data_table.column("is_quick", "Flag", options: [quick], searchable: false),
    data_table.column("at", "When", searchable: false),
  ]
}

table plural(step: Step) -> Str {
  :invite    => "Invitations"
  :agree     => "Agreements"
  :refuse    => "Refusals"
  :withdraw  => "Withdrawals"
  :note      => "Notes"
  :take_back => "Taken back"
  :exclude   => "Marked ineligible"
  :restore   => "Made eligible again"
}

view EntryLink(code: Str, entry: ShownEntry) {
  <div class="two-lines">
    <a class="row-link" href="/places/{code}/{entry.number}">{describe(entry)}</a>
    if not entry.note.is_blank() { <small class="muted keeps-lines">{entry.note}</small> }
  </div>
}

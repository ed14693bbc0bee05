import test_tabs { BrowserTab }
import server/scenarios
import ./main { play }
import ./testing/actions { log_steps }
import ./testing/set_ups { add_country, busy_norway, open_norway, open_norway_with }
import ./testing/values { usual_places }

with scenarios

fn rows_downloaded(tab: BrowserTab) -> List<Text> {
  tab.click("Download")
  sheet = tab.downloads()[0].text()
  sheet.lines()[1..].map(line => copy line)
}

test "the agency downloads each released country's rates" with test_tabs {
  play(() => {
    (admin, ann) = busy_norway()
    log_steps(ann, 6, [:invite, :agree])
    log_steps(ann, 7, [:agree])
    add_country(admin, "PER", "Peru")
    expect rows_downloaded(admin.open_tab("/"))
      == ["NOR,Norway,7,3,2,1,42.8,85.7,Not met,35.7,82.1,Not met"]
  })
}

// Each figure is different, so none can be under the wrong heading unnoticed.
test "each of a country's figures is under its own heading" {
  play(() => {
    (admin, ann) = open_norway(8)
    for number in [1, 2, 3, 4] { log_steps(ann, number, [:invite, :agree]) }
    for number in [5, 6] { log_steps(ann, number, [:invite, :refuse, :invite, :agree]) }
    log_steps(ann, 7, [:invite, :refuse, :invite, :refuse, :invite, :agree])
    text = admin.send(Server.sheets.rates())
    [headings, cells] =
      csv.rows(text.strip_prefix("\u{feff}") else "", ',') else panic("one country")
    expect List.filled_by(headings.size, i => "{headings[i]}: {cells[i]}") == [
      "code: NOR",
      "country: Norway",
      "eligible_places: 8",
      "original_schools: 4",
      "first_substitutes: 2",
      "second_substitutes: 1",
      "original_rate: 50.0",
      "rate_with_substitutes: 87.5",
      "standard: Met with substitutes",
      "weighted_original_rate: 27.7",
      "weighted_rate_with_substitutes: 77.7",
      "weighted_standard: Still possible",
    ]
  })
}

test "a country's sheet has no sealed substitute, whoever downloads it" with test_tabs {
  play(() => {
    (admin, ann) = open_norway()
    log_steps(ann, 1, [:invite, :refuse])
    client = if each(true, false) { admin } else { ann }
    expect rows_downloaded(client.open_tab("/countries/NOR")) == [
      "1,original,Ash-1,Ash 1,Ashton,,Urban,refused,",
      "1,first,Birch-1,Birch 1,Birchton,,Urban,not_invited,to_invite",
      "2,original,Ash-2,Ash 2,Ashton,,Rural,not_invited,to_invite",
    ]
  })
}

test "a spreadsheet can't run a school's name as a formula" {
  play(() => {
    var places = usual_places(1)
    places[0].original.name = "=1+1"
    (admin, _) = open_norway_with(places)
    expect csv.rows(admin.send(Server.sheets.schools("NOR")), ',')[1][3] == "'=1+1"
  })
}

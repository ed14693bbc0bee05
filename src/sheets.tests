import test_tabs { BrowserTab }
import server/scenarios
import ./account { signed_in }
import ./book { busy_norway }
import ./countries { add_country }
import ./main { play }
import ./samples { open_country, sample_text }
import ./steps { log_steps, open_norway }

with scenarios

fn rows_downloaded(tab: BrowserTab) -> List<Text> {
  tab.click("Download")
  sheet = tab.downloads()[0].text()
  sheet.lines()[1..].map(line => copy line)
}

test "the agency downloads each released country's rates" with test_tabs {
  play(() => {
    (admin, ann) = busy_norway()
    log_steps(ann, 6, [:invite, :agree])
    log_steps(ann, 7, [:agree])
    add_country(admin, "PER", "Peru")
    expect rows_downloaded(admin.open_tab("/"))
      == ["NOR,Norway,7,3,2,1,42.8,85.7,Not met,35.7,82.1,Not met"]
  })
}

test "a country's sheet has no sealed substitute, whoever downloads it" with test_tabs {
  play(() => {
    (admin, ann) = open_norway()
    log_steps(ann, 1, [:invite, :refuse])
    client = if each(true, false) { admin } else { ann }
    expect rows_downloaded(client.open_tab("/countries/NOR")) == [
      "1,original,Ash-1,Ash 1,Ashton,,Urban,refused,",
      "1,first,Birch-1,Birch 1,Birchton,,Urban,not_invited,to_invite",
      "2,original,Ash-2,Ash 2,Ashton,,Rural,not_invited,to_invite",
    ]
  })
}

test "a spreadsheet can't run a school's name as a formula" {
  play(() => {
    admin = signed_in("admin")
    open_country(admin, "NOR", "Norway", sample_text(1).replace("Ash 1", "=1+1"))
    expect csv.rows(admin.send(Server.sheets.schools("NOR")), ',')[1][3] == "'=1+1"
  })
}

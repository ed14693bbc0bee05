import calls { Edit }
import test_tabs { BrowserTab, css }
import server/scenarios { wait }
import ../share/standard { Standard, Verdict }
import ./main { play }
import ./survey { Settings }
import ./testing/accounts { invited, signed_in }
import ./testing/actions { log_steps }
import ./testing/screens { rates_shown, rows_found, rows_shown }
import ./testing/set_ups { add_country, busy_norway, open_country, open_norway, set_last_day }
import ./testing/values { sample_text }

with scenarios

fn verdicts(tab: BrowserTab) -> List<Text> { tab.texts(css("tbody .badge")) }

// Of Norway's seven eligible places, originals fill 1 and 2, substitutes fill 3 and 4, and 6 and 7
// are open. Each weighs as much as its number, so that's 3, 7 and 13 out of 28.
test "the overview has each country's two rates, unweighted and weighted" with test_tabs {
  play(() => {
    (admin, _) = busy_norway()
    open_country(admin, "CHL", "Chile", sample_text(1))
    log_steps(invited("bo", :recruiter, "CHL").0, 1, [:invite, :agree], "CHL")
    add_country(admin, "PER", "Peru")

    tab = admin.open_tab("/")
    expect rows_shown(tab) == ["Chile", "Norway", "Peru"]
    expect rates_shown(tab) == ["100.0%", "100.0%", "28.5%", "57.1%"]
    expect verdicts(tab) == ["Met by originals", "Not met", "Not released"]
    expect tab.texts(css(".stats dd")) == ["1 country", "0 countries", "0 countries", "1 country"]
    expect bar_widths(tab) == ["28.5%", "28.5%", "28.5%", "14.2%"]

    tab.click("Weighted")
    expect rates_shown(tab) == ["100.0%", "100.0%", "10.7%", "35.7%"]
    expect bar_widths(tab) == ["10.7%", "25%", "46.4%", "17.8%"]
    expect tab.texts(css("tr:has(a[href*=NOR]) td"))[..4] == ["Norway", "7", "10.7%", "35.7%"]
    expect tab.attribute(css("tr:has(a[href*=NOR]) .mark"), "style")?.contains("85%") == true
    expect tab.attribute(css("tr:has(a[href*=NOR]) .floor"), "style")?.contains("50%") == true
  })
}

test "the overview's search finds each country by the verdict that its row shows" with test_tabs {
  play(() => {
    (admin, _) = busy_norway()
    open_country(admin, "ITA", "Italy", sample_text(1))
    for (code, name) in [("CHL", "Chile"), ("FIJ", "Fiji")] {
      open_country(admin, code, name, sample_text(2))
      (recruiter, _) = invited(code.lower_ascii(), :recruiter, code)
      log_steps(recruiter, 1, [:invite, :agree], code)
      if code == "FIJ" { log_steps(recruiter, 2, [:invite, :refuse], code) }
      log_steps(recruiter, 2, [:invite, :agree], code)
    }

    add_country(admin, "PER", "Peru")
    tab = admin.open_tab("/")
    (countries, shown) = (rows_shown(tab), verdicts(tab))
    expect Set.of(shown).size == Verdict.all.size + 1
    for index, verdict in shown { expect rows_found(tab, verdict) == [countries[index]] }
  })
}

test "the overview sorts by either rate" with test_tabs {
  play(() => {
    (admin, ann) = open_norway(2)
    log_steps(ann, 1, [:invite, :agree])
    open_country(admin, "CHL", "Chile", sample_text(1))
    log_steps(invited("bo", :recruiter, "CHL").0, 1, [:invite, :refuse, :invite, :agree], "CHL")
    tab = admin.open_tab("/")
    tab.click(css("th button", showing: "With substitutes"))
    by_second_rate = rows_shown(tab)
    tab.click(css("th button", showing: "Original schools"))
    expect rows_shown(tab) == by_second_rate.reversed()
  })
}

fn bar_widths(tab: BrowserTab) -> List<Text> {
  ["originals", "substitutes", "open", "unfilled"].map(part => {
    style = tab.attribute(css("tr:has(a[href*=NOR]) .{part}"), "style") else ""
    style.replace("width:", "").replace(";", "").trim().replace(".0%", "%")
  })
}

test "a substitute's agreement raises only the rate with substitutes, as the agency watches"
    with test_tabs {
  play(() => {
    (admin, ann) = open_norway(2)
    log_steps(ann, 1, [:invite, :agree])
    log_steps(ann, 2, [:invite, :agree])
    tab = admin.open_tab("/")
    expect rates_shown(tab) == ["100.0%", "100.0%"]
    log_steps(ann, 2, [:withdraw, :invite])
    wait(15s)
    expect rates_shown(tab) == ["50.0%", "50.0%"] and verdicts(tab) == ["Still possible"]
    log_steps(ann, 2, [:agree])
    wait(15s)
    expect rates_shown(tab) == ["50.0%", "100.0%"] and verdicts(tab) == ["Met with substitutes"]
  })
}

test "the verdict follows the agency's standard, and the last day" with test_tabs {
  play(() => {
    (admin, _) = busy_norway()
    tab = admin.open_tab("/")
    tab.click("Survey settings")
    tab.type("Title", "Reading 2027")
    tab.type("Target (%)", "30")
    tab.click("Save")
    expect tab.has_text(css("dialog"), "The floor can't be above the target.")
    tab.type("Target (%)", "80")
    tab.type("Floor (%)", "40")
    tab.click("Save")
    expect tab.texts(css("h1")) == ["Reading 2027"] and verdicts(tab) == ["Still possible"]
    set_last_day(admin, "2027-02-01")
    wait(15s)
    expect verdicts(tab) == ["Not met"]
  })
}

test "a recruiter gets only their own country's rates, and can't lower the standard" {
  play(() => {
    (admin, ann) = open_norway()
    open_country(admin, "CHL", "Chile", sample_text(1))
    expect ann.send(Server.participation.overview(:weighted)).map(it => it.code) == ["NOR"]
    was = ann.send(Server.survey.settings())
    easier = Settings { ..was, standard: Standard { target: 50 } }
    expect ann.send(Server.survey.update(Edit.of(was, easier))) fails e and e.kind is :forbidden
  })
}

test "a new server says how to begin" with test_tabs {
  play(() => {
    expect signed_in("admin").open_tab("/").has_text(css(".empty"), "Add a country")
  })
}

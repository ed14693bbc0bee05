import test_tabs { css }
import server/scenarios { anonymous }
import ./main { play }
import ./testing/accounts { invited, signed_in }
import ./testing/set_ups { add_country }

with scenarios

test "a methodologist adds and renames a country, and is told what's wrong with a code"
    with test_tabs {
  play(() => {
    add_country(signed_in("admin"), "NOR", "Norway")
    tab = invited("mia", :methodologist).0.open_tab("/")
    tab.click("Add a country")
    tab.type("Name", "Chile")
    tab.type("Code", "C L")
    tab.click("Add")
    expect tab.is_visible("Enter 2 to 8 letters or digits, such as NOR.")
    tab.type("Code", "nor")
    tab.click("Add")
    expect tab.is_visible("Norway already has that code.")
    tab.type("Code", " chl")
    tab.click("Add")
    expect tab.address() == "/countries/CHL/sample" and tab.texts(css("h1")) == ["Chile"]

    tab.click("Edit name and last day")
    tab.type("Name", "Chile (north)")
    tab.click("Save")
    expect tab.texts(css("h1")) == ["Chile (north)"]
  })
}

test "only the agency can add a country" {
  play(() => {
    adding = Server.countries.add("NOR", Details { name: "Norway" })
    expect invited("ann").0.send(adding) fails e and e.kind is :forbidden
    expect anonymous().send(adding) fails e and e.kind is :signed_out
  })
}

import calls { Seen }
import test_tabs { css }
import server/scenarios { TestClient, wait }
import ./book { busy_norway }
import ./main { play }
import ./steps { log_steps, open_norway, place_of }

with scenarios, test_tabs

const address = "/countries/NOR/participation"

// The urban places are 1, 3, 5 and 7. The rural ones are 2, 4 and 6, since 8 is ineligible.
test "a recruiter sees their country's figures, in all and by stratum" {
  play(() => {
    tab = busy_norway().1.open_tab("/")
    tab.click("Participation")
    expect tab.texts(css(".stats dd")) == [
      "28.5%", "2 of 7 places", "57.1%", "4 of 7 places",
      "2", "1 first, 1 second", "1", "Left out of both rates",
    ]
    expect tab.texts(css(".legend b")) == ["2", "2", "2", "1"]
    expect tab.texts(css("tbody td")).filter(text => not text.is_blank())
      == ["Rural", "3", "33.3%", "66.6%", "Urban", "4", "25.0%", "50.0%"]

    tab.click("Weighted")
    expect tab.texts(css(".stats dd"))[..4] == ["10.7%", "2 of 7 places", "35.7%", "4 of 7 places"]
    expect tab.texts(css(".rate")) == ["16.6%", "50.0%", "6.2%", "25.0%"]
  })
}

test "first and second substitutes are counted apart" {
  play(() => {
    (_, ann) = busy_norway()
    log_steps(ann, 6, [:invite, :agree])
    expect ann.open_tab(address).texts(css(".stats dd"))[4..6] == ["3", "2 first, 1 second"]
  })
}

test "the chart has both rates as they stood at the end of each day" {
  play(() => {
    (_, ann) = open_norway(4)
    log_steps(ann, 2, [:invite, :agree])
    log_steps(ann, 3, [:invite, :agree])
    wait(48h)
    log_steps(ann, 1, [:invite, :refuse, :invite, :agree])
    wait(24h)
    log_steps(ann, 2, [:withdraw])

    tab = ann.open_tab(address)
    expect tab.attribute(css(".trend svg"), "viewBox") == "0 0 4 1000"
    expect tab.attribute(css("path.originals"), "d") == "M0 1000H0V500H2V500H3V750h1V1000Z"
    expect tab.attribute(css("path.with-substitutes"), "d") == "M0 1000H0V500H2V250H3V500h1V1000Z"
    expect tab.attribute(css("path.target"), "d") == "M0 150H4"
    expect tab.texts(css("figcaption span")) == ["Mar 1", "Mar 4"]
  })
}

fn refuse(client: TestClient, number: Int, reason: Reason) {
  client.send(Server.steps.log(Seen.of(place_of(client, number).bookmark), :refuse, reason))
}

test "the reasons leave out drop-outs that were taken back, and ineligible places" {
  play(() => {
    (admin, ann) = open_norway(4)
    for number in 1..=4 {
      log_steps(ann, number, [:invite])
      refuse(ann, number, :overloaded)
    }

    log_steps(admin, 1, [:take_back])
    log_steps(admin, 2, [:take_back])
    refuse(ann, 2, :staff)
    log_steps(admin, 3, [:exclude])
    log_steps(ann, 4, [:invite])
    refuse(ann, 4, :staff)
    expect admin.open_tab(address).texts(css(".reasons li"))
      == ["Not enough staff 2", "Too many other surveys 1"]
  })
}

test "a country where nothing has happened, or no place is eligible, still has a report" {
  play(() => {
    (admin, _) = open_norway(1)
    tab = admin.open_tab(address)
    expect tab.texts(css(".empty"))
      == ["The chart begins with the first invitation.", "No school has dropped out."]
    log_steps(admin, 1, [:exclude])
    tab.reload()
    expect tab.texts(css(".stats dd"))[..2] == ["–", "0 of 0 places"]
  })
}

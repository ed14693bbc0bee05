import test_tabs { css }
import server/scenarios { TestClient, wait }
import ./main { play }
import ./steps { log_steps, open_norway }

with scenarios

test "a country's activity is listed newest first, and leads to each place" with test_tabs {
  play(() => {
    (admin, ann) = open_norway()
    log_steps(ann, 2, [:invite])
    wait(2h)
    log_steps(ann, 1, [:invite, :refuse])
    log_steps(ann, 2, [:refuse])
    log_steps(admin, 1, [:take_back])

    tab = admin.open_tab("/countries/NOR")
    tab.click("Activity")
    expect tab.texts(css("tbody .row-link")) == [
      "The refusal for Ash 1 was taken back",
      "Ash 2 refused: the dates don't suit",
      "Ash 1 refused: the dates don't suit",
      "Ash 1 was invited",
      "Ash 2 was invited",
    ]
    expect tab.texts(css("tr:has(.badge) .row-link")) == ["Ash 1 refused: the dates don't suit"]
    expect tab.has_text(css("tbody tr:has(a)", showing: "taken back"), "Admin")
    tab.click("Ash 2 was invited")
    expect tab.address() == "/places/NOR/2"
  })
}

test "a drop-out is flagged only within an hour of that school's own invitation" {
  play(() => {
    (admin, ann) = open_norway(1)
    log_steps(ann, 1, [:invite])
    wait(61m)
    log_steps(ann, 1, [:refuse, :invite])
    wait(59m)
    log_steps(ann, 1, [:agree, :withdraw])
    flagged = admin.send(Server.activity.of_country("NOR")).filter(entry => entry.is_quick)
    expect flagged.map(entry => "{entry.school_name} {entry.step.name}") == ["Birch 1 withdraw"]
  })
}

test "every kind of entry about a substitute is sealed again with it, and returns with its turn" {
  play(() => {
    (admin, ann) = open_norway(1)
    log_steps(ann, 1, [:invite, :refuse, :note, :invite, :agree, :withdraw, :note])
    log_steps(admin, 1, [:note, :note, :take_back])
    expect turns_listed(ann) == "0 0 1 1 1 1 1"
    log_steps(admin, 1, [:take_back, :take_back])
    expect turns_listed(ann) == "0 0 1 1 1 1 1 1 1"
    log_steps(admin, 1, [:take_back])
    expect turns_listed(ann) == "0 0 0"
    expect turns_listed(admin) == "0 0 1 1 1 1 2 2 2 1 1 1 0"
    log_steps(ann, 1, [:refuse])
    expect turns_listed(ann) == "0 0 1 1 1 1 1 1 1 0 0"
  })
}

// Which school each entry is about, oldest first.
fn turns_listed(client: TestClient) -> Text {
  client.send(Server.activity.of_country("NOR")).reversed().map(it => "{Int(it.turn)}").join(" ")
}

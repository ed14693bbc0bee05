import calls { Seen }
import test_tabs { css }
import server/scenarios { TestClient, wait }
import ./main { play }
import ./steps
import ./testing/accounts { invited }
import ./testing/actions { add_notes, log_steps, refuse }
import ./testing/readings { place_of }
import ./testing/screens { rows_found, rows_shown, rows_with }
import ./testing/set_ups { busy_norway, open_country, open_norway }
import ./testing/values { sample_text }

with scenarios

test "a country's activity is listed newest first, and leads to each place" with test_tabs {
  play(() => {
    (admin, ann) = open_norway()
    log_steps(ann, 2, [:invite])
    wait(2h)
    log_steps(ann, 1, [:invite, :refuse])
    log_steps(ann, 2, [:refuse])
    log_steps(admin, 1, [:take_back])

    tab = admin.open_tab("/countries/NOR")
    tab.click("Activity")
    expect rows_shown(tab) == [
      "The refusal for Ash 1 was taken back",
      "Ash 2 refused: the dates don't suit",
      "Ash 1 refused: the dates don't suit",
      "Ash 1 was invited",
      "Ash 2 was invited",
    ]
    expect tab.texts(css("tr:has(.badge) .row-link")) == ["Ash 1 refused: the dates don't suit"]
    expect tab.has_text(css("tbody tr:has(a)", showing: "taken back"), "Admin")
    tab.click("Ash 2 was invited")
    expect tab.address() == "/places/NOR/2"
  })
}

test "a drop-out is flagged only within an hour of that school's own invitation" {
  play(() => {
    (admin, ann) = open_norway(1)
    log_steps(ann, 1, [:invite])
    wait(61m)
    log_steps(ann, 1, [:refuse, :invite])
    wait(59m)
    log_steps(ann, 1, [:agree, :withdraw])
    flagged =
      admin.send(Server.activity.of_country("NOR")).page.rows.filter(entry => entry.is_quick)
    expect flagged.map(entry => "{entry.school_name} {entry.step.name}") == ["Birch 1 withdraw"]
  })
}

test "every kind of entry about a substitute is sealed again with it, and returns with its turn" {
  play(() => {
    (admin, ann) = open_norway(1)
    log_steps(ann, 1, [:invite, :refuse, :note, :invite, :agree, :withdraw, :note])
    log_steps(admin, 1, [:note, :note, :take_back])
    expect turns_listed(ann) == "0 0 1 1 1 1 1"
    log_steps(admin, 1, [:take_back, :take_back])
    expect turns_listed(ann) == "0 0 1 1 1 1 1 1 1"
    log_steps(admin, 1, [:take_back])
    expect turns_listed(ann) == "0 0 0"
    expect turns_listed(admin) == "0 0 1 1 1 1 2 2 2 1 1 1 0"
    log_steps(ann, 1, [:refuse])
    expect turns_listed(ann) == "0 0 1 1 1 1 1 1 1 0 0"
  })
}

// Which school each entry is about, oldest first.
fn turns_listed(client: TestClient) -> Text {
  client.send(Server.activity.of_country("NOR")).page.rows
    .reversed()
    .map(it => "{Int(it.turn)}")
    .join(" ")
}

test "a search reads each entry's kind, school, note, place and author" with test_tabs {
  play(() => {
    tab = busy_norway().0.open_tab("/countries/NOR/activity")
    expect rows_found(tab, "refusals").size == 6
    expect rows_found(tab, "BÏRCH 4")
      == ["Birch 4 refused: the dates don't suit", "Birch 4 was invited"]
    expect rows_found(tab, "phone ann 7") == ["Ash 7 was invited"]
    expect rows_found(tab, "admin") == ["The place was marked ineligible"]
    expect rows_found(tab, "willow").is_empty() and tab.is_focused("Search")
  })
}

test "a search finds an entry by the words of its sentence and its reason" with test_tabs {
  play(() => {
    (_, ann) = open_norway(4)
    log_steps(ann, 1, [:invite, :refuse])
    log_steps(ann, 2, [:invite, :agree])
    ann.send(Server.steps.log(Seen.of(place_of(ann, 2).bookmark), :withdraw, :staff))
    tab = ann.open_tab("/countries/NOR/activity")
    expect rows_found(tab, "invited") == ["Ash 2 was invited", "Ash 1 was invited"]
    for word in ["refused", "dates", "Refusals"] {
      expect rows_found(tab, word) == ["Ash 1 refused: the dates don't suit"]
    }

    expect rows_found(tab, "agreed") == ["Ash 2 agreed"]
    for word in ["withdrew", "staff"] {
      expect rows_found(tab, word) == ["Ash 2 withdrew: not enough staff"]
    }
  })
}

test "every kind of entry is found by all that its row says" with test_tabs {
  set_time_limit(2m)
  play(() => {
    (admin, ann) = open_norway()
    log_steps(admin, 1, [:exclude, :restore, :note, :correct])
    log_steps(ann, 1, [:ask_exclusion, :cancel, :invite, :agree, :take_back, :agree, :withdraw])
    for reason in Reason.all {
      log_steps(ann, 2, [:invite])
      ann.send(Server.steps.log(Seen.of(place_of(ann, 2).bookmark), :refuse, reason, "By phone."))
      log_steps(admin, 2, [:take_back, :take_back])
    }

    log_steps(ann, 1, [:invite, :refuse, :invite, :refuse])
    for (request, decision) in [
      (Step.ask_second_back, Step.decline),
      (Step.ask_first_back, Step.grant),
      (Step.ask_original_back, Step.grant),
    ] {
      log_steps(ann, 1, [request])
      log_steps(admin, 1, [decision])
    }

    log_steps(admin, 1, [:take_back])
    expect Step.all.all(step => place_of(admin, 1).history.any(entry => entry.step == step))

    tab = (if each(true, false) { admin } else { ann }).open_tab(
      "/countries/NOR/activity?page_size=100"
    )
    listed = rows_shown(tab)
    for sentence in Set.of(listed) {
      expect rows_found(tab, sentence).count(it => it == sentence)
        == listed.count(it => it == sentence)
    }
  })
}

test "a recruiter's search doesn't find why a sealed school refused" with test_tabs {
  play(() => {
    (admin, ann) = open_norway(4)
    log_steps(ann, 4, [:invite, :refuse, :invite])
    refuse(ann, 4, :staff)
    log_steps(admin, 4, [:take_back, :take_back, :take_back])
    office = admin.open_tab("/countries/NOR/activity")
    expect rows_found(office, "staff") == ["Birch 4 refused: not enough staff"]
    field = ann.open_tab("/countries/NOR/activity")
    expect rows_found(field, "staff").is_empty()
    expect rows_found(field, "refused") == ["Ash 4 refused: the dates don't suit"]
  })
}

test "the search, the filters and the order cover the entries on other pages" with test_tabs {
  play(() => {
    (_, ann) = open_norway()
    log_steps(invited("bo", :recruiter, "NOR").0, 2, [:invite, :refuse])
    add_notes(ann, 1, 30)
    (invitation, refusal) = ("Ash 2 was invited", "Ash 2 refused: the dates don't suit")
    tab = ann.open_tab("/countries/NOR/activity")
    expect rows_shown(tab) == List.filled(25, "A note about Ash 1")

    match each("page", "search", "step", "author", "flag", "sort") {
      "page" => {
        tab.click(css("nav button", text: "2"))
        expect rows_shown(tab)[5..] == [refusal, invitation]
      }
      "search" => expect rows_found(tab, "phone") == [refusal, invitation]
      "step" => expect rows_with(tab, "Step", "Invitations") == [invitation]
      "author" => expect rows_with(tab, "Logged by", "bo") == [refusal, invitation]
      "flag" => expect rows_with(tab, "Flag", "Quick drop-outs") == [refusal]
      else => {
        tab.click(css("thead button", text: "When"))
        expect rows_shown(tab)[..2] == [invitation, refusal]
      }
    }
  })
}

test "the requests for all three schools are one choice in the filter, and sort in their turn"
    with test_tabs {
  play(() => {
    (_, ann) = open_norway(4)
    log_steps(ann, 1, [:invite, :refuse, :invite, :refuse, :invite, :refuse])
    log_steps(ann, 1, [:ask_first_back, :cancel, :ask_second_back, :cancel, :ask_original_back])
    [ash, birch, cedar] = ["Ash", "Birch", "Cedar"].map(it => "A request to bring back {it} 1")
      else panic("there are three")
    tab = ann.open_tab("/countries/NOR/activity")
    expect rows_with(tab, "Step", "Requests to come back") == [ash, cedar, birch]
    expect tab.address() == "/countries/NOR/activity?filter=step%3Aask_back"
    choices = tab.texts(css("[popover] label"))
    expect choices.size == 14 and choices.count(it => it == "Requests to come back") == 1

    tab.press("escape")
    tab.click(css("thead button", text: "Step"))
    expect rows_shown(tab) == [ash, birch, cedar]
  })
}

test "a grant of ineligibility is found among the places that were marked ineligible"
    with test_tabs {
  play(() => {
    (admin, ann) = open_norway()
    log_steps(ann, 1, [:ask_exclusion])
    log_steps(admin, 1, [:grant])
    tab = ann.open_tab("/countries/NOR/activity")
    kind = each("Marked ineligible", "Requests granted")
    found = if each(true, false) { rows_with(tab, "Step", kind) } else { rows_found(tab, kind) }
    expect found == ["The request to mark the place of Ash 1 ineligible was granted"]
  })
}

test "no search, filter or page tells a recruiter of a sealed school or another country" {
  play(() => {
    (admin, ann) = open_norway(1)
    open_country(admin, "CHL", "Chile", sample_text(1))
    log_steps(invited("cy", :recruiter, "CHL").0, 1, [:invite], "CHL")
    log_steps(ann, 1, [:invite, :refuse])
    add_notes(invited("bo", :recruiter, "NOR").0, 1, 30)
    log_steps(admin, 1, [:take_back])

    for query in [
      Query { search: "birch" },
      Query { search: "call" },
      Query { filter: "author:bo" },
    ] {
      expect admin.send(Server.activity.of_country("NOR", query)).page.total == 30
      expect ann.send(Server.activity.of_country("NOR", query)).page.total == 0
    }

    seen = ann.send(Server.activity.of_country("NOR", Query { page: 2 }))
    expect seen.page.rows.map(it => it.index) == [2, 1, 0] and seen.authors == ["Admin", "ann"]
    expect ann.send(Server.activity.of_country("CHL")) fails e and e.kind is :not_found
  })
}

import calls { Seen }
import tasks
import test_tabs { css }
import extra/data_table { Query }
import server/scenarios { TestClient, kill, move_clock, start, wait }
import ../share/progress { Step }
import ../share/reasons { Reason }
import ../share/tally { Tally }
import ./activity
import ./book
import ./main { play }
import ./participation
import ./report
import ./steps
import ./testing/accounts { invited }
import ./testing/actions { log_steps, logging, refuse }
import ./testing/readings { in_sheet, place_of, rates, reasons_counted, stages }
import ./testing/screens {
  history_shown, log_with_note, rows_shown, rows_with, schools_shown, statuses,
}
import ./testing/set_ups { open_country, open_norway, open_norway_with, set_last_day }
import ./testing/values { sample_text, usual_places }

with scenarios

fn waiting_at(agency: TestClient) -> List<Text> {
  agency.send(Server.requests.waiting()).rows.map(row => "{row.country} {row.number}")
}

// Returns the admin, Ann, and Bo, who recruits in Chile. Ann and then Bo have each made a request.
fn two_requests() -> (TestClient, TestClient, TestClient) {
  (admin, ann) = open_norway()
  open_country(admin, "CHL", "Chile", sample_text(1))
  (bo, _) = invited("bo", :recruiter, "CHL")
  ann.send(Server.steps.log(Seen.of(place_of(ann, 2).bookmark), :ask_exclusion, none, "It closed."))
  log_steps(bo, 1, [:ask_exclusion], "CHL")
  (admin, ann, bo)
}

test "the overview says how many requests wait, and leads to the list and on to a decision"
    with test_tabs {
  play(() => {
    (admin, _, _) = two_requests()
    log_steps(admin, 2, [:note])
    tab = admin.open_tab("/")
    tab.click("2 requests are waiting.")
    expect rows_shown(tab) == ["Ash 2", "Ash 1"]
    expect tab.texts(css("tbody small")) == ["It closed.", "By phone."]
    cells = tab.texts(css("tbody td"))
    expect cells[1..5] == ["Mark ineligible", "Norway", "2", "ann"]
    expect cells[5].starts_with("Mar 1, 2027")

    for button in ["Ash 2", "Grant the request", "Log it", "Countries"] { tab.click(button) }
    tab.click("1 request is waiting.")
    for button in ["Ash 1", "Grant the request", "Log it", "Requests"] { tab.click(button) }
    expect tab.is_visible("No request is waiting.")
    tab.click("Countries")
    expect tab.is_visible("No request is waiting.")
  })
}

test "the oldest request is first, after a restart too, and even if the clock is set back" {
  play(() => {
    wait(2h)
    (admin, ann, _) = two_requests()
    expect waiting_at(admin) == ["Norway 2", "Chile 1"]
    kill()
    start([])
    move_clock(-1h)
    log_steps(ann, 1, [:ask_exclusion])
    expect waiting_at(admin) == ["Norway 2", "Chile 1", "Norway 1"]
    log_steps(ann, 2, [:cancel, :ask_exclusion])
    expect waiting_at(admin) == ["Chile 1", "Norway 1", "Norway 2"]
  })
}

test "a long list is in pages" with test_tabs {
  play(() => {
    (admin, ann) = open_norway(27)
    for number in reverse 1..=27 { log_steps(ann, number, [:ask_exclusion]) }
    tab = admin.open_tab("/requests")
    expect rows_shown(tab) == List.filled_by(25, i => "Ash {27 - i}")
    tab.click(css("main nav button", text: "2"))
    expect rows_shown(tab) == ["Ash 2", "Ash 1"]
  })
}

test "only a country's recruiters ask and cancel, and only the agency lists and decides" {
  play(() => {
    (admin, ann, bo) = two_requests()
    expect place_of(bo, 2) fails e and e.kind is :not_found
    expect bo.send(logging(ann, 2, :cancel)) fails e and e.kind is :not_found
    expect waiting_at(ann) fails e and e.kind is :forbidden
    for step in [Step.grant, :decline] {
      expect ann.send(logging(ann, 2, step)) fails e and e.kind is :forbidden
    }

    expect admin.send(logging(admin, 1, :ask_exclusion)) fails e and e.kind is :forbidden
    expect admin.send(logging(admin, 2, :cancel)) fails e and e.kind is :forbidden
    expect waiting_at(admin) == ["Norway 2", "Chile 1"]
  })
}

test "after the last day, recruiters can't ask or cancel, and the agency can still decide" {
  play(() => {
    (admin, ann, _) = two_requests()
    set_last_day(admin, "2027-02-01")
    for (number, step) in [(1, Step.ask_exclusion), (2, Step.cancel)] {
      expect ann.send(logging(ann, number, step)) fails e
        and e.message.starts_with("Recruiting has ended")
    }

    log_steps(admin, 2, [each(Step.grant, :decline)])
    expect waiting_at(admin) == ["Chile 1"]
  })
}

test "of a grant, a decline and a cancellation at once, exactly one settles the request" {
  play(() => {
    (admin, ann, _) = two_requests()
    team = [copy admin, invited("mia", :methodologist).0, copy ann]
    answers = [Step.grant, :decline, :cancel].map(step => logging(ann, 2, step))
    simulate(only: [], () => {
      were_saved = tasks.map_index(team.size, i => team[i].post_call(answers[i]).status() == 200)
      expect were_saved.count(it => it) == 1 and place_of(ann, 2).history.size == 2
      expect place_of(ann, 2).progress.is_ineligible == were_saved[0]
      expect waiting_at(admin) == ["Chile 1"]
    })
  })
}

// ## Coming back

// Returns the admin and Ann. Norway's places weigh 10, 20, 30 and 40. At place 1, Ash has agreed.
// At place 2, Ash and Birch have refused, and Cedar has agreed.
fn norway_with_cedar() -> (TestClient, TestClient) {
  var places = usual_places(4)
  for edit place in places { place.weight *= 10 }
  (admin, ann) = open_norway_with(places)
  log_steps(ann, 1, [:invite, :agree])
  for reason in [Reason.timing, :staff] {
    log_steps(ann, 2, [:invite])
    refuse(ann, 2, reason)
  }

  log_steps(ann, 2, [:invite, :agree])
  (admin, ann)
}

const rates_with_cedar = "25.0% 50.0%, 10.0% 30.0%"

fn statuses_at(client: TestClient, number: Int) -> List<Text> {
  statuses(client.open_tab("/places/NOR/{number}"))
}

fn bring_back(agency: TestClient, recruiter: TestClient, number: Int, request: Step) {
  log_steps(recruiter, number, [request])
  log_steps(agency, number, [:grant])
}

test "a request that a school come back needs a note, moves no rate and holds its place"
    with test_tabs {
  play(() => {
    (admin, ann) = norway_with_cedar()
    expect rates(ann) == rates_with_cedar
    seen = Seen.of(place_of(ann, 2).bookmark)
    expect ann.send(Server.steps.log(seen, :ask_original_back)) fails e and e.field == "note"
    tab = ann.open_tab("/places/NOR/2")
    log_with_note(tab, "Ask to bring back Ash 2", "The head has changed her mind.")
    expect history_shown(tab)[0] == "A request to bring back Ash 2"
    expect rates(ann) == rates_with_cedar and stages(ann)[1] is :with_agency

    office = admin.open_tab("/")
    office.click("1 request is waiting.")
    expect rows_shown(office) == ["Ash 2"]
    expect office.texts(css("tbody td"))[1..5] == ["Come back", "Norway", "2", "ann"]

    for (client, step) in [
      (copy ann, Step.ask_first_back),
      (copy ann, Step.withdraw),
      (copy admin, Step.take_back),
    ] {
      expect client.send(logging(client, 2, step)) fails e
        and e.message.contains("takes only notes")
    }

    for client in [ann, admin] { log_steps(client, 2, [:note]) }
  })
}

test "a grant makes the school agreed, and names the one that's stood down" with test_tabs {
  play(() => {
    (admin, ann) = norway_with_cedar()
    log_steps(ann, 2, [:ask_original_back])
    other = invited("mia", :methodologist).0.open_tab("/places/NOR/2")
    other.click("Decline the request")
    other.type("Why?", "It's too late.")

    office = admin.open_tab("/places/NOR/2")
    office.click("Grant the request")
    expect office.has_text(css("dialog"), "Ash 2 will be taking part. Cedar 2 will be stood down")
    office.click("Log it")
    expect rates(ann) == "50.0% 50.0%, 30.0% 30.0%"

    tab = ann.open_tab("/places/NOR/2")
    expect schools_shown(tab) == ["Ash 2", "Birch 2", "Cedar 2"]
    expect statuses(tab) == ["Agreed", "Refused", "Stood down"]
    expect history_shown(tab)[0] == "The request to bring back Ash 2 was granted"
    expect in_sheet(ann, 2) == [
      "Ash-2|Ash 2|Ashton||agreed",
      "Birch-2|Birch 2|Birchton||refused",
      "Cedar-2|Cedar 2|Cedarton||stood_down",
    ]
    tab.click("Norway")
    expect tab.texts(css("tr:has(a[href$='/2']) :is(a, small)"))
      == ["Ash 2", "Ash-2 · Ashton", "Stood down: Cedar 2"]
    expect reasons_counted(ann) == ["Not enough staff 1"] and waiting_at(admin).is_empty()

    other.click("Log it")
    expect other.has_text(css("dialog"), "Someone has just logged something for this place")
    expect place_of(ann, 2).history[0].step is :grant
  })
}

test "a school that was stood down is invited afresh, and each take-back restores all three"
    with test_tabs {
  play(() => {
    (admin, ann) = norway_with_cedar()
    bring_back(admin, ann, 2, :ask_original_back)
    expect ann.send(logging(ann, 2, :take_back)) fails e
      and e.message == "Only the agency can take back a comeback."
    expect ann.send(logging(ann, 2, :ask_first_back)) fails e and e.message.contains("ahead of it")

    tab = ann.open_tab("/places/NOR/2")
    tab.click("Log withdrawal")
    expect tab.has_text(
      css("dialog"),
      "The turn passes to Cedar 2, which has to be invited afresh.",
    )
    tab.type("Reason", "Never answered")
    tab.click("Log it")
    expect rates(ann).starts_with("25.0% 25.0%")
    row = copy ann.send(Server.book.rows("NOR"))[1]
    expect row.school.name == "Cedar 2" and row.stage is :to_invite
    expect ann.send(logging(ann, 2, :agree)) fails e and e.kind is :invalid
    log_steps(ann, 2, [:invite, :take_back])
    expect statuses_at(ann, 2) == ["Withdrew", "Refused", "Stood down"]

    office = admin.open_tab("/places/NOR/2")
    log_with_note(office, "Take back last step", "It was a mistake.")
    office.click("Take back last step")
    expect office.has_text(css("dialog"), "Take back the comeback for Ash 2")
    expect office.has_text(css("dialog"), "The request won't be reopened.")
    office.type("Why?", "So was this.")
    office.click("Log it")
    expect history_shown(office)[..3] == [
      "The comeback for Ash 2 was taken back",
      "The withdrawal for Ash 2 was taken back",
      "The invitation for Cedar 2 was taken back",
    ]
    expect statuses(office) == ["Refused", "Refused", "Agreed"]
    expect rates(ann) == rates_with_cedar and waiting_at(admin).is_empty()
    expect reasons_counted(ann) == ["The dates don't suit 1", "Not enough staff 1"]
    log_steps(admin, 2, [:take_back])
    expect statuses_at(ann, 2) == ["Refused", "Refused", "Invited"]
  })
}

test "a substitute that wasn't invited is sealed again by a comeback, with its entries"
    with test_tabs {
  play(() => {
    (admin, ann) = norway_with_cedar()
    log_steps(ann, 3, [:invite, :refuse])
    ann.send(Server.steps.log(Seen.of(place_of(ann, 3).bookmark), :note, none, "Try on Friday."))
    log_steps(ann, 3, [:ask_original_back])
    office = admin.open_tab("/places/NOR/3")
    office.click("Grant the request")
    expect office.has_text(css("dialog"), "This seals the first substitute again")
    office.click("Log it")

    tab = ann.open_tab("/places/NOR/3")
    asked_and_granted: List<Text> = [
      "The request to bring back Ash 3 was granted",
      "A request to bring back Ash 3",
    ]
    expect statuses(tab) == ["Agreed", "Sealed", "Sealed"]
    expect history_shown(tab)[..2] == asked_and_granted
    tab.visit("/countries/NOR/activity")
    expect rows_with(tab, "Step", "Requests to come back") == asked_and_granted[1..]
    expect not tab.received_text().contains("Birch 3")
      and not tab.received_text().contains("Friday")
    expect in_sheet(ann, 3) == ["Ash-3|Ash 3|Ashton||agreed"]

    log_steps(admin, 3, [:exclude])
    expect stages(ann)[2] is :ineligible
  })
}

test "schools come back to a place that had none left, and it still counts once" with test_tabs {
  play(() => {
    (admin, ann) = norway_with_cedar()
    log_steps(ann, 4, [:invite, :refuse, :invite, :refuse, :invite, :refuse])
    bring_back(admin, ann, 4, :ask_first_back)
    expect ann.send(Server.participation.overview(:unweighted))[0].places
      == Tally { originals: 1, first: 1, second: 1, open_originals: 1 }
    tab = ann.open_tab("/places/NOR/4")
    expect statuses(tab) == ["Refused", "Agreed", "Refused"] and tab.count(css(".alert")) == 0

    tab.click("Log withdrawal")
    expect tab.has_text(css("dialog"), "No school is left after this one.")
    log_steps(ann, 4, [:withdraw])
    expect stages(ann)[3] is :exhausted
    office = admin.open_tab("/places/NOR/4")
    office.click("Take back last step")
    expect office.texts(css("dialog hgroup > *")) == [
      "Take back the withdrawal for Birch 4",
      "The history will keep both the step and this correction.",
    ]

    bring_back(admin, ann, 4, :ask_first_back)
    bring_back(admin, ann, 4, :ask_original_back)
    expect ann.send(Server.participation.overview(:unweighted))[0].places
      == Tally { originals: 2, second: 1, open_originals: 1 }
    expect statuses_at(ann, 4) == ["Agreed", "Stood down", "Refused"]
  })
}

test "once a substitute is sealed again, no entry about another school tells how it had answered" {
  play(() => {
    (admin, ann) = open_norway(1)
    log_steps(ann, 1, [:invite, :refuse, :invite, :agree, :ask_original_back])
    wait(24h)
    log_steps(admin, 1, if each(true, false) { [:decline, :note] } else { [:grant, :take_back] })
    wait(24h)
    log_steps(admin, 1, [:take_back, :take_back, :take_back])

    history = copy place_of(ann, 1).history
    expect history.any(entry => entry.step is :ask_original_back)
    expect history.all(entry => entry.from.first is :not_invited and entry.to.first is :not_invited)
    expect substitutes_charted(ann) == [0, 0, 0] and substitutes_charted(admin) == [1, 1, 0]
  })
}

fn substitutes_charted(client: TestClient) -> List<Int> {
  client.send(Server.report.of_country("NOR", :unweighted)).trend.map(day => Int(day.tally.first))
}

// ## Notes while a request waits

test "a note that's added while a comeback waits is about that school, and outlasts the grant"
    with test_tabs {
  play(() => {
    (admin, ann) = open_norway(4)
    log_steps(ann, 1, [:invite, :refuse, :ask_original_back])
    tab = ann.open_tab("/places/NOR/1")
    tab.click("Add a note")
    expect tab.texts(css("dialog h2")) == ["A note about Ash 1"]
    tab.type("Note", "Ash can only do 3 May")
    tab.click("Log it")
    log_steps(admin, 1, [:note, :grant])
    if each(false, true) {
      kill()
      start([])
    }

    tab.reload()
    expect statuses(tab) == ["Agreed", "Sealed", "Sealed"]
    expect history_shown(tab)[1..3] == ["A note about Ash 1", "A note about Ash 1"]
    expect tab.texts(css(".history .note p")) == ["By phone.", "Ash can only do 3 May"]
    found = ann.send(Server.activity.of_country("NOR", Query { search: "only do" })).page.rows
    expect found.map(entry => entry.note.value) == ["Ash can only do 3 May"]
  })
}

test "once a request is declined, a note is about the school whose turn it is again"
    with test_tabs {
  play(() => {
    (admin, ann) = open_norway(4)
    log_steps(ann, 2, [:invite, :refuse, :invite, :refuse, :ask_first_back, :note])
    log_steps(admin, 2, [:decline])
    tab = ann.open_tab("/places/NOR/2")
    tab.click("Add a note")
    expect tab.texts(css("dialog h2")) == ["A note about Cedar 2"]
    tab.type("Note", "Try on Friday.")
    tab.click("Log it")
    expect tab.texts(css(".history .note b")) == ["A note about Cedar 2", "A note about Birch 2"]
  })
}

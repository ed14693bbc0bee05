import calls { Seen }
import tasks
import test_tabs { css }
import server/scenarios { TestClient, kill, move_clock, start, wait }
import ../share/progress { Step }
import ./main { play }
import ./people { invited }
import ./samples { open_country, sample_text }
import ./steps { log_steps, logging, open_norway, place_of, set_last_day }

with scenarios

pub fn waiting_at(agency: TestClient) -> List<Text> {
  agency.send(Server.requests.waiting()).rows.map(row => "{row.country} {row.number}")
}

// Returns the admin, Ann, and Bo, who recruits in Chile. Ann and then Bo have each made a request.
fn two_requests() -> (TestClient, TestClient, TestClient) {
  (admin, ann) = open_norway()
  open_country(admin, "CHL", "Chile", sample_text(1))
  (bo, _) = invited("bo", :recruiter, "CHL")
  ann.send(Server.steps.log(Seen.of(place_of(ann, 2).bookmark), :ask_exclusion, none, "It closed."))
  log_steps(bo, 1, [:ask_exclusion], "CHL")
  (admin, ann, bo)
}

test "the overview says how many requests wait, and leads to the list and on to a decision"
    with test_tabs {
  play(() => {
    (admin, _, _) = two_requests()
    log_steps(admin, 2, [:note])
    tab = admin.open_tab("/")
    tab.click("2 requests are waiting.")
    expect tab.texts(css("tbody .row-link")) == ["Ash 2", "Ash 1"]
    expect tab.texts(css("tbody small")) == ["It closed.", "By phone."]
    cells = tab.texts(css("tbody td"))
    expect cells[1..5] == ["Mark ineligible", "Norway", "2", "ann"]
    expect cells[5].starts_with("Mar 1, 2027")

    for button in ["Ash 2", "Grant the request", "Log it", "Countries"] { tab.click(button) }
    tab.click("1 request is waiting.")
    for button in ["Ash 1", "Grant the request", "Log it", "Requests"] { tab.click(button) }
    expect tab.is_visible("No request is waiting.")
    tab.click("Countries")
    expect tab.is_visible("No request is waiting.")
  })
}

test "the oldest request is first, after a restart too, and even if the clock is set back" {
  play(() => {
    wait(2h)
    (admin, ann, _) = two_requests()
    expect waiting_at(admin) == ["Norway 2", "Chile 1"]
    kill()
    start([])
    move_clock(-1h)
    log_steps(ann, 1, [:ask_exclusion])
    expect waiting_at(admin) == ["Norway 2", "Chile 1", "Norway 1"]
    log_steps(ann, 2, [:cancel, :ask_exclusion])
    expect waiting_at(admin) == ["Chile 1", "Norway 1", "Norway 2"]
  })
}

test "a long list is in pages" with test_tabs {
  play(() => {
    (admin, ann) = open_norway(27)
    for number in reverse 1..=27 { log_steps(ann, number, [:ask_exclusion]) }
    tab = admin.open_tab("/requests")
    expect tab.texts(css("tbody .row-link")) == List.filled_by(25, i => "Ash {27 - i}")
    tab.click(css("main nav button", text: "2"))
    expect tab.texts(css("tbody .row-link")) == ["Ash 2", "Ash 1"]
  })
}

test "only a country's recruiters ask and cancel, and only the agency lists and decides" {
  play(() => {
    (admin, ann, bo) = two_requests()
    expect place_of(bo, 2) fails e and e.kind is :not_found
    expect bo.send(logging(ann, 2, :cancel)) fails e and e.kind is :not_found
    expect waiting_at(ann) fails e and e.kind is :forbidden
    for step in [Step.grant, :decline] {
      expect ann.send(logging(ann, 2, step)) fails e and e.kind is :forbidden
    }

    expect admin.send(logging(admin, 1, :ask_exclusion)) fails e and e.kind is :forbidden
    expect admin.send(logging(admin, 2, :cancel)) fails e and e.kind is :forbidden
    expect waiting_at(admin) == ["Norway 2", "Chile 1"]
  })
}

test "after the last day, recruiters can't ask or cancel, and the agency can still decide" {
  play(() => {
    (admin, ann, _) = two_requests()
    set_last_day(admin, "2027-02-01")
    for (number, step) in [(1, Step.ask_exclusion), (2, Step.cancel)] {
      expect ann.send(logging(ann, number, step)) fails e
        and e.message.starts_with("Recruiting has ended")
    }

    log_steps(admin, 2, [each(Step.grant, :decline)])
    expect waiting_at(admin) == ["Chile 1"]
  })
}

test "of a grant, a decline and a cancellation at once, exactly one settles the request" {
  play(() => {
    (admin, ann, _) = two_requests()
    team = [copy admin, invited("mia", :methodologist).0, copy ann]
    answers = [Step.grant, :decline, :cancel].map(step => logging(ann, 2, step))
    simulate(only: [], () => {
      were_saved = tasks.map_index(team.size, i => team[i].post_call(answers[i]).status() == 200)
      expect were_saved.count(it => it) == 1 and place_of(ann, 2).history.size == 2
      expect place_of(ann, 2).progress.is_ineligible == were_saved[0]
      expect waiting_at(admin) == ["Chile 1"]
    })
  })
}

import calls { Edit }
import random
import tasks
import server/scenarios { TestClient, anonymous, kill, start, wait }
import ./book
import ./main { play }
import ./participation
import ./people
import ./testing/accounts { invited }
import ./testing/actions { correcting, log_steps, logging }
import ./testing/model { Model }
import ./testing/readings { place_of, rates }
import ./testing/set_ups { open_country, open_norway, set_last_day }
import ./testing/values { sample_text }

with scenarios

fn schools_seen(client: TestClient, number: Int) -> List<Text> {
  place_of(client, number).slots.filter_map(slot => slot.school?.name)
}

test "a recruiter sees each substitute only once the school ahead of it has dropped out" {
  play(() => {
    (admin, ann) = open_norway()
    expect schools_seen(admin, 1) == ["Ash 1", "Birch 1", "Cedar 1"]
    log_steps(ann, 1, [:invite])
    expect schools_seen(ann, 1) == ["Ash 1"]
    log_steps(ann, 1, [:refuse, :invite, :agree])
    expect schools_seen(ann, 1) == ["Ash 1", "Birch 1"]
    log_steps(ann, 1, [:withdraw])
    expect schools_seen(ann, 1) == ["Ash 1", "Birch 1", "Cedar 1"]
    expect schools_seen(ann, 2) == ["Ash 2"]
  })
}

test "only the agency takes back a refusal, which seals the substitute and its entries again" {
  play(() => {
    (admin, ann) = open_norway()
    log_steps(ann, 1, [:invite, :refuse, :invite, :take_back])
    expect ann.send(logging(ann, 1, :take_back)) fails e
      and e.message == "Only the agency can take back a refusal or a withdrawal."
    log_steps(admin, 1, [:take_back])
    expect schools_seen(ann, 1) == ["Ash 1"]
    expect place_of(ann, 1).history.map(it => it.step) == [:take_back, :refuse, :invite]
    expect place_of(admin, 1).history.map(it => it.school_name)
      == ["Ash 1", "Birch 1", "Birch 1", "Ash 1", "Ash 1"]
  })
}

test "a place can't be marked ineligible once its original school has dropped out" {
  play(() => {
    (admin, ann) = open_norway()
    histories: List<List<Step>> = [
      [:invite, :refuse],
      [:invite, :agree, :withdraw],
      [:invite, :refuse, :invite, :refuse, :invite, :refuse],
    ]
    steps = histories[each(0..3)]
    log_steps(ann, 1, [:invite, :agree])
    log_steps(ann, 2, steps)
    expect admin.send(logging(admin, 2, :exclude)) fails e
      and e.message.contains("original school has dropped out")
    expect not place_of(admin, 2).offered.has(:exclude)
    expect place_of(admin, 2).history.size == steps.size
    expect rates(admin) == "50.0% 50.0%, 33.3% 33.3%"
  })
}

test "a place can be marked ineligible once its original school's refusal is taken back" {
  play(() => {
    (admin, ann) = open_norway()
    log_steps(ann, 1, [:invite, :agree])
    log_steps(ann, 2, [:invite, :refuse, :invite])
    log_steps(admin, 2, [:take_back, :take_back, :exclude])
    expect place_of(admin, 2).history.map(it => it.step)
      == [:exclude, :take_back, :take_back, :invite, :refuse, :invite]
    expect rates(admin) == "100.0% 100.0%, 100.0% 100.0%"
  })
}

test "a place can be marked ineligible while its original school is still in" {
  play(() => {
    (admin, ann) = open_norway(1)
    log_steps(ann, 1, [Step.invite, :agree][..each(0..=2)])
    log_steps(admin, 1, [:exclude])
    expect place_of(ann, 1).progress.is_ineligible
  })
}

test "nobody can ask to mark a place ineligible once its original school has dropped out" {
  play(() => {
    (_, ann) = open_norway(1)
    log_steps(ann, 1, [:invite, :refuse])
    expect ann.send(logging(ann, 1, :ask_exclusion)) fails e
      and e.message.contains("original school has dropped out")
  })
}

test "a place offers each person just the steps that the server allows them" {
  play(() => {
    (admin, ann) = open_norway(Step.all.size)
    client = if each(true, false) { copy admin } else { copy ann }
    earlier = [Step.invite, :refuse, :invite, :agree][..each(0..=4)]
    for index, step in Step.all {
      log_steps(ann, index + 1, earlier)
      is_offered = place_of(client, index + 1).offered.has(step)
      status = client.post_call(logging(client, index + 1, step)).status()
      expect if is_offered { status == 200 } else { status is 400 | 403 }
    }
  })
}

test "a drop-out needs a reason and no other step has one, and taking back needs a note" {
  play(() => {
    (_, ann) = open_norway()
    log_steps(ann, 1, [:invite])
    seen = Seen.of(place_of(ann, 1).bookmark)
    expect ann.send(Server.steps.log(seen, :refuse)) fails e and e.message == "Choose a reason."
    expect ann.send(Server.steps.log(seen, :refuse, :other)) fails e and e.field == "note"
    expect ann.send(Server.steps.log(seen, :take_back, none, " ")) fails e and e.field == "note"
    expect ann.send(Server.steps.log(seen, :agree, :timing)) fails e and e.kind is :invalid
  })
}

test "where nothing is logged, each call that's out of order or unexplained is told why" {
  play(() => {
    (admin, ann) = open_norway(4)
    blank_note = Server.steps.log(Seen.of(place_of(ann, 1).bookmark), :note, none, " ")
    new_contact = correcting(ann, 1, :original, contact: "Head", note: " ")
    for (client, call, refusal) in [
      (copy ann, logging(ann, 1, :take_back), "There's no step to take back."),
      (copy ann, logging(ann, 1, :agree), "Only a school that has an open invitation can answer."),
      (copy ann, logging(ann, 1, :cancel), "No request is waiting at this place."),
      (copy admin, logging(admin, 1, :grant), "No request is waiting at this place."),
      (copy admin, logging(admin, 1, :restore), "This place isn't marked ineligible."),
      (copy ann, blank_note, "Write the note."),
      (copy ann, new_contact, "Say where the new details came from."),
    ] {
      expect client.send(call) fails e and e.message == refusal
    }

    expect place_of(admin, 1).history.is_empty()
  })
}

test "another country's recruiter, one with no country and a visitor get nowhere" {
  play(() => {
    (admin, ann) = open_norway()
    open_country(admin, "CHL", "Chile", sample_text(1))
    for stranger in [invited("bo", :recruiter, "CHL").0, invited("cy").0] {
      expect place_of(stranger, 1) fails e and e.kind is :not_found
      expect stranger.send(logging(ann, 1, :invite)) fails e and e.kind is :not_found
    }

    expect anonymous().send(logging(ann, 1, :invite)) fails e and e.kind is :signed_out
  })
}

test "a recruiter who is moved or disabled loses their country at once" {
  play(() => {
    (admin, ann) = open_norway()
    ((bo, bo_id), (cy, cy_id)) =
      (invited("bo", :recruiter, "NOR"), invited("cy", :recruiter, "NOR"))
    log_steps(bo, 1, [:invite])
    _ = admin.send(Server.people.set_country(bo_id, Edit.of(some("NOR"), none)))
    admin.send(Server.people.set_disabled(cy_id, true))
    expect place_of(bo, 1) fails e and e.kind is :not_found
    expect bo.send(logging(ann, 1, :agree)) fails e and e.kind is :not_found
    expect cy.send(logging(ann, 1, :agree)) fails e and e.kind is :signed_out
    expect place_of(ann, 1).history[0].author == "bo"
  })
}

test "steps stop once the last day has ended everywhere, until the agency gives more time" {
  play(() => {
    (admin, ann) = open_norway()
    set_last_day(admin, "2027-03-01")
    wait(26h + 50m)  // That's 11:50 UTC on March 2.
    log_steps(ann, 1, [:invite])
    wait(20m)
    expect place_of(ann, 1).offered == [:note, :correct]
    expect ann.send(logging(ann, 1, :agree)) fails e
      and e.message.starts_with("Recruiting has ended")
    set_last_day(admin, "2027-03-02")
    log_steps(ann, 1, [:agree])
  })
}

test "a refusal from a screen that's behind isn't logged for the next school" {
  play(() => {
    (_, ann) = open_norway()
    log_steps(ann, 1, [:invite])
    late_refusal = logging(ann, 1, :refuse)
    log_steps(invited("bo", :recruiter, "NOR").0, 1, [:refuse, :invite])
    expect ann.send(late_refusal) fails e and e.message == moved_on
    expect schools_seen(ann, 1) == ["Ash 1", "Birch 1"]
  })
}

test "of three recruiters who log an answer at once, exactly one is heard" {
  play(() => {
    (_, ann) = open_norway()
    log_steps(ann, 1, [:invite])
    team = [invited("bo", :recruiter, "NOR").0, invited("cy", :recruiter, "NOR").0, copy ann]
    answers = [Step.agree, :refuse, :refuse].map(step => logging(ann, 1, step))
    simulate(only: [], () => {
      replies = tasks.map_index(team.size, i => team[i].post_call(answers[i]))
      expect replies.count(reply => reply.status() == 200) == 1
      expect place_of(ann, 1).history.size == 2
    })
  })
}

test "a substitute is never invited in a batch while the agency is sealing it again" {
  play(() => {
    (admin, ann) = open_norway()
    log_steps(ann, 2, [:invite, :refuse])
    batch = Server.steps.invite_all(Seen.of([1, 2].map(number => place_of(ann, number).bookmark)))
    (team, requests) = ([copy ann, copy admin], [batch, logging(admin, 2, :take_back)])
    simulate(only: [], () => {
      were_saved = tasks.map_index(team.size, i => team[i].post_call(requests[i]).status() == 200)
      rows = ann.send(Server.book.rows("NOR")).map(row => "{row.school.name} {row.stage.name}")
      expect were_saved[0] != were_saved[1]
      expect rows.join(", ")
        == if were_saved[0] {
          "Ash 1 awaiting, Birch 2 awaiting"
        } else {
          "Ash 1 to_invite, Ash 2 awaiting"
        }
    })
  })
}

test "a refusal is saved once, even if the server crashes or its disk fails" {
  play(() => {
    (_, ann) = open_norway()
    log_steps(ann, 1, [:invite])
    (same_call, refusal) = (ann.with_header("idempotency-key", "k1"), logging(ann, 1, :refuse))
    _ = simulate(() => same_call.post_call(refusal))
    same_call.send(refusal)
    kill()
    start([])
    expect place_of(ann, 1).history.map(it => it.step) == [:refuse, :invite]
    expect schools_seen(ann, 1) == ["Ash 1", "Birch 1"]
  })
}

test "any run of steps is allowed, revealed and counted as in a plain model" (seed: u32) {
  set_time_limit(2m)
  play(() => {
    (admin, ann) = open_norway(1)
    var model = Model {}, dice = random.new(Int(seed))
    for _ in 0..60 {
      (step, is_agency) = model.random_step(edit dice)
      client = if is_agency { copy admin } else { copy ann }
      was_saved = client.post_call(logging(client, 1, step)).status() == 200
      expect was_saved == model.try_step(step, is_agency)

      page = place_of(ann, 1)
      for school, slot in page.slots {
        expect page.progress.status(slot.turn).name == model.status(school)
        was_invited = model.standing.any(it => it.school == school and it.step is :invite)
        expect (slot.school is not none) == (school <= model.turn() or was_invited)
      }

      standing = admin.send(Server.participation.overview(:unweighted))[0]
      (tally, agreed) =
        (standing.tally, if model.is_ineligible { none } else { model.agreed_school() })
      expect tally.eligible() == if model.is_ineligible { 0 } else { 1 }
      expect [tally.originals, tally.first, tally.second].find(1) == agreed
      expect tally.taking_part() == if agreed is none { 0 } else { 1 }
      expect tally.unfilled == if model.turn() == 3 { 1 } else { 0 }
      expect standing.waiting_requests == if model.asked is none { 0 } else { 1 }
    }
  })
}

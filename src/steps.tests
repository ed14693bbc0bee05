import calls { Edit, ExportCall }
import random
import tasks
import time
import server/scenarios { TestClient, anonymous, kill, start, wait }
import ./account { signed_in }
import ./corrections { correcting }
import ./countries { Details }
import ./main { play }
import ./participation
import ./people { invited }
import ./places { PlacePage }
import ./samples { open_country, sample_text }
import ./book

with scenarios

// Returns the admin, and Ann, who recruits in Norway.
pub fn open_norway(place_count: Int = 2) -> (TestClient, TestClient) {
  admin = signed_in("admin")
  open_country(admin, "NOR", "Norway", sample_text(place_count))
  (admin, invited("ann", :recruiter, "NOR").0)
}

pub fn place_of(client: TestClient, number: Int, code: Str = "NOR") -> PlacePage {
  client.send(Server.places.one(code, number))
}

// The call that takes a step from the place as `client` sees it now. A correction gives the
// original school a new contact.
pub fn logging(client: TestClient, number: Int, step: Step, code: Str = "NOR") -> ExportCall<()> {
  if step is :correct {
    contact = "Line {place_of(client, number, code).bookmark.entry_count}"
    return correcting(client, number, :original, contact: contact, code: code)
  }

  reason = if step is :refuse | :withdraw { some(Reason.timing) } else { none }
  Server.steps.log(Seen.of(place_of(client, number, code).bookmark), step, reason, "By phone.")
}

pub fn log_steps(client: TestClient, number: Int, steps: [Step], code: Str = "NOR") {
  for step in steps { client.send(logging(client, number, step, code)) }
}

pub fn set_last_day(agency: TestClient, day: Str) {
  was = agency.send(Server.countries.heading("NOR")).details
  details = Details { ..was, last_day: time.Date.parse(day) }
  _ = agency.send(Server.countries.update("NOR", Edit.of(was, details)))
}

fn schools_seen(client: TestClient, number: Int) -> List<Text> {
  place_of(client, number).slots.filter_map(slot => slot.school?.name)
}

test "a recruiter sees each substitute only once the school ahead of it has dropped out" {
  play(() => {
    (admin, ann) = open_norway()
    expect schools_seen(admin, 1) == ["Ash 1", "Birch 1", "Cedar 1"]
    log_steps(ann, 1, [:invite])
    expect schools_seen(ann, 1) == ["Ash 1"]
    log_steps(ann, 1, [:refuse, :invite, :agree])
    expect schools_seen(ann, 1) == ["Ash 1", "Birch 1"]
    log_steps(ann, 1, [:withdraw])
    expect schools_seen(ann, 1) == ["Ash 1", "Birch 1", "Cedar 1"]
    expect schools_seen(ann, 2) == ["Ash 2"]
  })
}

test "only the agency takes back a refusal, which seals the substitute and its entries again" {
  play(() => {
    (admin, ann) = open_norway()
    log_steps(ann, 1, [:invite, :refuse, :invite, :take_back])
    expect ann.send(logging(ann, 1, :take_back)) fails e
      and e.message == "Only the agency can take back a refusal or a withdrawal."
    log_steps(admin, 1, [:take_back])
    expect schools_seen(ann, 1) == ["Ash 1"]
    expect place_of(ann, 1).history.map(it => it.step) == [:take_back, :refuse, :invite]
    expect place_of(admin, 1).history.map(it => it.school_name)
      == ["Ash 1", "Birch 1", "Birch 1", "Ash 1", "Ash 1"]
  })
}

fn original_rate(client: TestClient) -> Text {
  client.send(Server.participation.overview(:unweighted))[0].tally.original_rate().text()
}

test "a place can't be marked ineligible once its original school has dropped out" {
  play(() => {
    (admin, ann) = open_norway()
    histories: List<List<Step>> = [
      [:invite, :refuse],
      [:invite, :agree, :withdraw],
      [:invite, :refuse, :invite, :refuse, :invite, :refuse],
    ]
    steps = histories[each(0..3)]
    log_steps(ann, 1, [:invite, :agree])
    log_steps(ann, 2, steps)
    expect admin.send(logging(admin, 2, :exclude)) fails e
      and e.message.contains("original school has dropped out")
    expect not place_of(admin, 2).offered.has(:exclude)
    expect place_of(admin, 2).history.size == steps.size
    expect original_rate(admin) == "50.0%"
  })
}

test "a place can be marked ineligible once its original school's refusal is taken back" {
  play(() => {
    (admin, ann) = open_norway()
    log_steps(ann, 1, [:invite, :agree])
    log_steps(ann, 2, [:invite, :refuse, :invite])
    log_steps(admin, 2, [:take_back, :take_back, :exclude])
    expect place_of(admin, 2).history.map(it => it.step)
      == [:exclude, :take_back, :take_back, :invite, :refuse, :invite]
    expect original_rate(admin) == "100.0%"
  })
}

test "a place can be marked ineligible while its original school is still in" {
  play(() => {
    (admin, ann) = open_norway(1)
    log_steps(ann, 1, [Step.invite, :agree][..each(0..=2)])
    log_steps(admin, 1, [:exclude])
    expect place_of(ann, 1).progress.is_ineligible
  })
}

test "nobody can ask to mark a place ineligible once its original school has dropped out" {
  play(() => {
    (_, ann) = open_norway(1)
    log_steps(ann, 1, [:invite, :refuse])
    expect ann.send(logging(ann, 1, :ask_exclusion)) fails e
      and e.message.contains("original school has dropped out")
  })
}

test "a place offers each person just the steps that the server allows them" {
  play(() => {
    (admin, ann) = open_norway(Step.all.size)
    client = if each(true, false) { copy admin } else { copy ann }
    earlier = [Step.invite, :refuse, :invite, :agree][..each(0..=4)]
    for index, step in Step.all {
      log_steps(ann, index + 1, earlier)
      is_offered = place_of(client, index + 1).offered.has(step)
      status = client.post_call(logging(client, index + 1, step)).status()
      expect if is_offered { status == 200 } else { status is 400 | 403 }
    }
  })
}

test "a drop-out needs a reason, and a correction needs an explanation" {
  play(() => {
    (_, ann) = open_norway()
    log_steps(ann, 1, [:invite])
    seen = Seen.of(place_of(ann, 1).bookmark)
    expect ann.send(Server.steps.log(seen, :refuse)) fails e and e.message == "Choose a reason."
    expect ann.send(Server.steps.log(seen, :refuse, :other)) fails e and e.field == "note"
    expect ann.send(Server.steps.log(seen, :take_back, none, " ")) fails e and e.field == "note"
    expect ann.send(Server.steps.log(seen, :agree, :timing)) fails e and e.kind is :invalid
  })
}

test "where nothing is logged, each call that's out of order or unexplained is told why" {
  play(() => {
    (admin, ann) = open_norway(4)
    blank_note = Server.steps.log(Seen.of(place_of(ann, 1).bookmark), :note, none, " ")
    new_contact = correcting(ann, 1, :original, contact: "Head", note: " ")
    for (client, call, refusal) in [
      (copy ann, logging(ann, 1, :take_back), "There's no step to take back."),
      (copy ann, logging(ann, 1, :agree), "Only a school that has an open invitation can answer."),
      (copy ann, logging(ann, 1, :cancel), "No request is waiting at this place."),
      (copy admin, logging(admin, 1, :grant), "No request is waiting at this place."),
      (copy admin, logging(admin, 1, :restore), "This place isn't marked ineligible."),
      (copy ann, blank_note, "Write the note."),
      (copy ann, new_contact, "Say where the new details came from."),
    ] {
      expect client.send(call) fails e and e.message == refusal
    }

    expect place_of(admin, 1).history.is_empty()
  })
}

test "another country's recruiter, one with no country and a visitor get nowhere" {
  play(() => {
    (admin, ann) = open_norway()
    open_country(admin, "CHL", "Chile", sample_text(1))
    for stranger in [invited("bo", :recruiter, "CHL").0, invited("cy").0] {
      expect place_of(stranger, 1) fails e and e.kind is :not_found
      expect stranger.send(logging(ann, 1, :invite)) fails e and e.kind is :not_found
    }

    expect anonymous().send(logging(ann, 1, :invite)) fails e and e.kind is :signed_out
  })
}

test "a recruiter who is moved or disabled loses their country at once" {
  play(() => {
    (admin, ann) = open_norway()
    ((bo, bo_id), (cy, cy_id)) =
      (invited("bo", :recruiter, "NOR"), invited("cy", :recruiter, "NOR"))
    log_steps(bo, 1, [:invite])
    _ = admin.send(Server.people.set_country(bo_id, Edit.of(some("NOR"), none)))
    admin.send(Server.people.set_disabled(cy_id, true))
    expect place_of(bo, 1) fails e and e.kind is :not_found
    expect bo.send(logging(ann, 1, :agree)) fails e and e.kind is :not_found
    expect cy.send(logging(ann, 1, :agree)) fails e and e.kind is :signed_out
    expect place_of(ann, 1).history[0].author == "bo"
  })
}

test "steps stop once the last day has ended everywhere, until the agency gives more time" {
  play(() => {
    (admin, ann) = open_norway()
    set_last_day(admin, "2027-03-01")
    wait(26h + 50m)  // That's 11:50 UTC on March 2.
    log_steps(ann, 1, [:invite])
    wait(20m)
    expect place_of(ann, 1).offered == [:note, :correct]
    expect ann.send(logging(ann, 1, :agree)) fails e
      and e.message.starts_with("Recruiting has ended")
    set_last_day(admin, "2027-03-02")
    log_steps(ann, 1, [:agree])
  })
}

test "a refusal from a screen that's behind isn't logged for the next school" {
  play(() => {
    (_, ann) = open_norway()
    log_steps(ann, 1, [:invite])
    late_refusal = logging(ann, 1, :refuse)
    log_steps(invited("bo", :recruiter, "NOR").0, 1, [:refuse, :invite])
    expect ann.send(late_refusal) fails e and e.message == moved_on
    expect schools_seen(ann, 1) == ["Ash 1", "Birch 1"]
  })
}

test "of three recruiters who log an answer at once, exactly one is heard" {
  play(() => {
    (_, ann) = open_norway()
    log_steps(ann, 1, [:invite])
    team = [invited("bo", :recruiter, "NOR").0, invited("cy", :recruiter, "NOR").0, copy ann]
    answers = [Step.agree, :refuse, :refuse].map(step => logging(ann, 1, step))
    simulate(only: [], () => {
      replies = tasks.map_index(team.size, i => team[i].post_call(answers[i]))
      expect replies.count(reply => reply.status() == 200) == 1
      expect place_of(ann, 1).history.size == 2
    })
  })
}

test "a substitute is never invited in a batch while the agency is sealing it again" {
  play(() => {
    (admin, ann) = open_norway()
    log_steps(ann, 2, [:invite, :refuse])
    batch = Server.steps.invite_all(Seen.of([1, 2].map(number => place_of(ann, number).bookmark)))
    (team, requests) = ([copy ann, copy admin], [batch, logging(admin, 2, :take_back)])
    simulate(only: [], () => {
      were_saved = tasks.map_index(team.size, i => team[i].post_call(requests[i]).status() == 200)
      rows = ann.send(Server.book.rows("NOR")).map(row => "{row.school.name} {row.stage.name}")
      expect were_saved[0] != were_saved[1]
      expect rows.join(", ")
        == if were_saved[0] {
          "Ash 1 awaiting, Birch 2 awaiting"
        } else {
          "Ash 1 to_invite, Ash 2 awaiting"
        }
    })
  })
}

test "a refusal is saved once, even if the server crashes or its disk fails" {
  play(() => {
    (_, ann) = open_norway()
    log_steps(ann, 1, [:invite])
    (same_call, refusal) = (ann.with_header("idempotency-key", "k1"), logging(ann, 1, :refuse))
    _ = simulate(() => same_call.post_call(refusal))
    same_call.send(refusal)
    kill()
    start([])
    expect place_of(ann, 1).history.map(it => it.step) == [:refuse, :invite]
    expect schools_seen(ann, 1) == ["Ash 1", "Birch 1"]
  })
}

// A plain model of one place, which shares nothing with share/progress.stet. `standing` has the
// steps that moved a school and haven't been taken back, where a grant is a comeback.
pub data Model { standing: List<Move> = [], is_ineligible: Bool = false, asked: Step? = none }

pub data Move { school: Int, step: Step, reason: Reason? }

// The latest standing step that was about this school.
pub fn Model.latest(self, school: Int) -> Move? { @standing.last_where(it => it.school == school) }

fn Model.status(self, school: Int) -> Text {
  var status = "not_invited"
  for move in @standing {
    if move.school == school {
      status = match move.step {
        :invite => "invited"
        :refuse => "refused"
        :withdraw => "withdrawn"
        else => "agreed"
      }
    } else if move.step is :grant and status is "invited" | "agreed" {
      status = "stood_down"
    }
  }

  status
}

fn Model.has_dropped_out(self, school: Int) -> Bool { @status(school) is "refused" | "withdrawn" }

// The first school that hasn't dropped out, or 3.
fn Model.turn(self) -> Int { [0, 1, 2].find_where(it => not @has_dropped_out(it)) else 3 }

pub fn Model.agreed_school(self) -> Int? { [0, 1, 2].find_where(it => @status(it) == "agreed") }

const comebacks: List<Step> = [:ask_original_back, :ask_first_back, :ask_second_back]

fn Model.allows(self, step: Step, is_agency: Bool) -> Bool {
  (last, status) = (@standing.last()?.step, if @turn() < 3 { @status(@turn()) } else { "" })
  is_recruiting = not is_agency and not @is_ineligible
  match step {
    :note | :correct => true
    :cancel => @asked is not none and not is_agency
    :grant | :decline => @asked is not none and is_agency
    _ if @asked is not none => false
    :ask_exclusion => is_recruiting and @turn() == 0
    :invite => is_recruiting and status is "not_invited" | "stood_down"
    :agree | :refuse => is_recruiting and status == "invited"
    :withdraw => is_recruiting and status == "agreed"
    :take_back if is_agency => not @is_ineligible and last is not none
    :take_back => is_recruiting and last is some(:invite | :agree)
    :exclude => is_agency and not @is_ineligible and @turn() == 0
    :restore => is_agency and @is_ineligible
    else => is_recruiting and comebacks.find(step) is some(school) and school < @turn()
  }
}

// Returns whether the step is allowed.
pub fn Model.try_step(edit self, step: Step, is_agency: Bool, reason: Reason? = none) -> Bool {
  if not @allows(step, is_agency) { return false }
  match step {
    :note | :correct => {}
    :take_back => _ = @standing.pop()
    :exclude | :restore => @is_ineligible = step is :exclude
    :invite | :agree | :refuse | :withdraw => @standing.push(Move { school: @turn(), step, reason })
    :cancel | :decline => @asked = none
    :grant => match comebacks.find(@asked.take() else panic("it was allowed")) {
      some(school) => @standing.push(Move { school, step, reason })
      none => @is_ineligible = true
    }
    else => @asked = step
  }

  true
}

// A step, and whether the agency tries it. Most are allowed, so that a run gets to its comebacks.
pub fn Model.random_step(self, edit dice: random.Rng) -> (Step, Bool) {
  if dice.below(4) == 0 {
    return (Step.all[dice.below(Step.all.size)], dice.below(2) == 0)
  }

  often = [Step.invite, :invite, :agree, :refuse, :refuse, :withdraw, :withdraw, :grant, :restore]
  allowed = (Step.all[..] + often + often)
    .flat_map(step => [(step, false), (step, true)])
    .filter(((step, is_agency)) => @allows(step, is_agency))
  allowed[dice.below(allowed.size)]
}

test "any run of steps is allowed, revealed and counted as in a plain model" (seed: u32) {
  set_time_limit(2m)
  play(() => {
    (admin, ann) = open_norway(1)
    var model = Model {}, dice = random.new(Int(seed))
    for _ in 0..60 {
      (step, is_agency) = model.random_step(edit dice)
      client = if is_agency { copy admin } else { copy ann }
      was_saved = client.post_call(logging(client, 1, step)).status() == 200
      expect was_saved == model.try_step(step, is_agency)

      page = place_of(ann, 1)
      for school, slot in page.slots {
        expect page.progress.status(slot.turn).name == model.status(school)
        was_invited = model.standing.any(it => it.school == school and it.step is :invite)
        expect (slot.school is not none) == (school <= model.turn() or was_invited)
      }

      standing = admin.send(Server.participation.overview(:unweighted))[0]
      (tally, agreed) =
        (standing.tally, if model.is_ineligible { none } else { model.agreed_school() })
      expect tally.eligible() == if model.is_ineligible { 0 } else { 1 }
      expect [tally.originals, tally.first, tally.second].find(1) == agreed
      expect tally.taking_part() == if agreed is none { 0 } else { 1 }
      expect tally.unfilled == if model.turn() == 3 { 1 } else { 0 }
      expect standing.waiting_requests == if model.asked is none { 0 } else { 1 }
    }
  })
}

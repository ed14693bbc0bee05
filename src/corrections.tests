import calls { ExportCall }
import csv
import random
import tasks
import extra/data_table { Query }
import server/scenarios { TestClient, anonymous, kill, start, wait }
import ./account { signed_in }
import ./activity
import ./book { stages }
import ./countries { add_country }
import ./main { play }
import ./people { invited }
import ./records { School }
import ./report
import ./sample_file { look_alikes }
import ./samples { open_country, sample_text, uploading }
import ./sheets
import ./steps { Model, log_steps, open_norway, place_of }

with scenarios

// Returns the admin and Ann. Place 1's Ash is invited, and is the only school with a contact.
fn four_places() -> (TestClient, TestClient) {
  admin = signed_in("admin")
  sample = sample_text(4).replace("Ash 1,Ashton,", `Ash 1,Ashton,"Office, 555 0100"`)
  open_country(admin, "NOR", "Norway", sample)
  (ann, _) = invited("ann", :recruiter, "NOR")
  log_steps(ann, 1, [:invite])
  (admin, ann)
}

const first_ash = School { id: "Ash-1", name: "Ash 1", town: "Ashton", contact: "Office, 555 0100" }

fn school_at(client: TestClient, number: Int, turn: Turn, code: Str = "NOR") -> School {
  place_of(client, number, code).slots[Int(turn)].school else panic("they can see it")
}

// The call that corrects a school as `client` sees it now. What's left out stays as it is.
pub fn correcting(
  client: TestClient,
  number: Int,
  turn: Turn,
  name: Str? = none,
  town: Str? = none,
  contact: Str? = none,
  note: Note = "From its website.",
  code: Str = "NOR",
) -> ExportCall<()> {
  school = school_at(client, number, turn, code)
  typed = SchoolDetails {
    name: name else school.name,
    town: town else school.town,
    contact: contact else school.contact,
  }

  Server.corrections.correct(Seen.of(place_of(client, number, code).bookmark), turn, typed, note)
}

// The id, name, town and contact in each of the place's rows.
fn in_sheet(client: TestClient, number: Int) -> List<Text> {
  csv.rows(client.send(Server.sheets.schools("NOR")), ',')
    .filter(row => row[0] == "{number}")
    .map(row => row[2..6].join("|"))
}

test "a correction needs a note, lasts through a restart, and is passed over by taking back" {
  play(() => {
    (_, ann) = four_places()
    expect ann.send(
      correcting(ann, 1, :original, contact: "Head, 555 0199", note: each("", " "))
    ) fails e and e.field == "note"
    ann.send(correcting(ann, 1, :original, contact: "Head, 555 0199"))
    kill()
    start([])
    expect in_sheet(ann, 1) == ["Ash-1|Ash 1|Ashton|Head, 555 0199"]
    expect place_of(ann, 1).history.map(it => it.step) == [:correct, :invite]

    log_steps(ann, 1, [:take_back])
    expect place_of(ann, 1).progress.original is :not_invited
    expect school_at(ann, 1, :original) == School { ..first_ash, contact: "Head, 555 0199" }
  })
}

test "a recruiter corrects only a contact, and only in their own country" {
  play(() => {
    (admin, ann) = four_places()
    expect ann.send(correcting(ann, 1, :original, name: "Elm")) fails e and e.kind is :forbidden
    expect ann.send(correcting(ann, 1, :original, town: "Newtown", contact: "Head")) fails e
      and e.kind is :forbidden

    open_country(admin, "CHL", "Chile", sample_text(1))
    call = correcting(ann, 1, :original, contact: "Head")
    expect invited("bo", :recruiter, "CHL").0.send(call) fails e and e.kind is :not_found
    expect anonymous().send(call) fails e and e.kind is :signed_out
    expect school_at(admin, 1, :original) == first_ash and place_of(admin, 1).history.size == 1
  })
}

test "not even the agency corrects a school in a draft" {
  play(() => {
    admin = signed_in("admin")
    add_country(admin, "NOR", "Norway")
    admin.send(uploading("NOR", sample_text(1)))
    expect admin.send(correcting(admin, 1, :original, name: "Elm")) fails e
      and e.message == "This sample hasn't been released."
    expect place_of(admin, 1).offered.is_empty()
  })
}

test "a correction's values are read as an upload's are, and one of them has to change" {
  play(() => {
    (admin, _) = four_places()
    for blank in look_alikes("") + [""] {
      expect admin.send(correcting(admin, 1, :original, name: blank)) fails e and e.field == "name"
    }

    too_long = "x".repeat(201)
    for (call, field) in [
      (correcting(admin, 1, :original, name: too_long), "name"),
      (correcting(admin, 1, :original, town: too_long), "town"),
      (correcting(admin, 1, :original, contact: too_long), "contact"),
    ] {
      expect admin.send(call) fails e and e.field == field
    }

    for town in ["Ashton", "Ashton ", "\u{a0}Ashton\n"] {
      expect admin.send(correcting(admin, 1, :original, town: town)) fails e
        and e.message == "None of the details has changed."
    }

    longest = "学".repeat(200)
    admin.send(correcting(admin, 1, :original, contact: " {longest} "))
    expect school_at(admin, 1, :original).contact == longest
    admin.send(correcting(admin, 1, :original, contact: " "))
    expect school_at(admin, 1, :original) == School { ..first_ash, contact: "" }
    expect place_of(admin, 1).history.map(it => it.step) == [:correct, :correct, :invite]
  })
}

test "a recruiter gets one refusal for a sealed school, whatever they guess its details to be" {
  play(() => {
    (admin, ann) = four_places()
    seen = Seen.of(place_of(ann, 1).bookmark)
    birch = school_at(admin, 1, :first).details()
    for guess in [birch, SchoolDetails { ..birch, contact: "Head" }, first_ash.details()] {
      expect ann.send(Server.corrections.correct(seen, :first, guess, "A guess.")) fails e
        and e.message == "That school isn't in your book."
    }
  })
}

test "a sealed school's correction shows nowhere in a recruiter's book until its turn comes" {
  play(() => {
    (admin, ann) = four_places()
    wait(240h)
    before = copy ann.send(Server.book.rows("NOR"))[0]
    admin.send(correcting(admin, 1, :first, name: "Willow"))
    after = copy ann.send(Server.book.rows("NOR"))[0]
    expect after.stage is :to_chase and after.last_entry_at == before.last_entry_at
    expect names_in_history(ann, 1) == ["Ash 1"] and found(ann, each("Willow", "Admin")).is_empty()
    expect ann.send(Server.report.of_country("NOR", :unweighted)).trend.size == 1

    // Any other correction puts off the chasing, as a note does.
    ann.send(correcting(ann, 1, :original, contact: "Head"))
    expect stages(ann)[0] is :awaiting

    log_steps(ann, 1, [:refuse])
    expect school_at(ann, 1, :first).name == "Willow" and found(ann, "Willow") == ["correct"]
  })
}

test "a substitute's corrections are sealed again with it" {
  play(() => {
    (admin, ann) = four_places()
    log_steps(ann, 1, [:refuse])
    ann.send(correcting(ann, 1, :first, contact: "Head"))
    log_steps(admin, 1, [:take_back])
    expect place_of(ann, 1).history.map(it => it.step) == [:take_back, :refuse, :invite]
    expect school_at(admin, 1, :first).contact == "Head"
  })
}

test "a correction can't be logged as a step with no details" {
  play(() => {
    (_, ann) = open_norway(1)
    seen = Seen.of(place_of(ann, 1).bookmark)
    expect ann.send(Server.steps.log(seen, :correct, none, "By phone.")) fails e
      and e.kind is :invalid
  })
}

test "of three people who correct a place's schools at once, exactly one is heard" {
  play(() => {
    (admin, ann) = four_places()
    team = [copy ann, copy admin, copy admin]
    sent = [
      correcting(ann, 1, :original, contact: "Head"),
      correcting(admin, 1, :original, town: "Newtown"),
      correcting(admin, 1, :first, name: "Elm"),
    ]
    simulate(only: [], () => {
      were_saved = tasks.map_index(team.size, i => team[i].post_call(sent[i]).status() == 200)
      (ash, birch) = (school_at(admin, 1, :original), school_at(admin, 1, :first))
      expect were_saved.count(it => it) == 1 and place_of(admin, 1).history.size == 2
      expect were_saved == [ash.contact == "Head", ash.town == "Newtown", birch.name == "Elm"]
    })
  })
}

// ## The history

// Each entry's school, oldest first.
fn names_in_history(client: TestClient, number: Int) -> List<Text> {
  place_of(client, number).history.reversed().map(entry => entry.school_name)
}

test "renaming a school changes no name that's already in the history" {
  play(() => {
    (admin, ann) = four_places()
    admin.send(correcting(admin, 1, :original, name: "Elm"))
    log_steps(ann, 1, [:refuse, :invite])
    admin.send(correcting(admin, 1, :original, name: "Fir"))
    admin.send(correcting(admin, 1, :first, name: "Oak"))
    log_steps(ann, 1, [:agree, :ask_original_back])
    expect names_in_history(if each(true, false) { admin } else { ann }, 1)
      == ["Ash 1", "Ash 1", "Elm", "Birch 1", "Elm", "Birch 1", "Oak", "Fir"]
  })
}

// The steps of the entries that the search finds, oldest first.
fn found(client: TestClient, search: Str) -> List<Text> {
  page = client.send(Server.activity.of_country("NOR", Query { search })).page
  page.rows.reversed().map(entry => Text(entry.step.name))
}

test "the Activity finds an entry by its school's name then or now, and by what it changed" {
  play(() => {
    (admin, ann) = four_places()
    admin.send(correcting(admin, 1, :original, name: "Hillside", town: "Newtown"))
    log_steps(ann, 1, [:agree])
    expect found(ann, "Hillside") == ["invite", "correct", "agree"]
    expect found(ann, "Ash") == ["invite", "correct"]
    expect found(ann, each("Ashton", "Newtown", "details corrected")) == ["correct"]
    expect found(ann, "0100").is_empty()
  })
}

test "after any corrections and steps, the schools and the history's names are a plain model's" (
  seed: u32,
) {
  set_time_limit(2m)
  play(() => {
    (admin, ann) = open_norway(1)
    var schools = Turn.all.map(turn => school_at(admin, 1, turn)), names = List<Text>()
    var model = Model {}, dice = random.new(Int(seed))
    for _ in 0..40 {
      (step, is_agency) = model.random_step(edit dice)
      client = if is_agency { copy admin } else { copy ann }
      if step != :correct and dice.below(2) == 0 {
        if not model.try_step(step, is_agency) { continue }
        log_steps(client, 1, [step])
        names.push(schools[Int(place_of(admin, 1).history[0].turn)].name)
        continue
      }

      (turn, detail, value) = (Turn.all[dice.below(3)], dice.below(3), "No. {dice.below(3)}")
      was = copy schools[Int(turn)]
      wanted = match detail {
        0 => School { ..was, name: value }
        1 => School { ..was, town: value }
        else => School { ..was, contact: value }
      }

      page = place_of(ann, 1)
      is_allowed = is_agency or (detail == 2 and page.slots[Int(turn)].school is not none)
      call = Server.corrections.correct(Seen.of(page.bookmark), turn, wanted.details(), "By phone.")
      was_saved = client.post_call(call).status() == 200
      expect was_saved == (is_allowed and wanted != was)
      if was_saved {
        names.push(was.name)
        schools[Int(turn)] = wanted
      }

      expect Turn.all.map(it => school_at(admin, 1, it)) == schools
      expect place_of(ann, 1).progress == page.progress
    }

    expect names_in_history(admin, 1) == names
  })
}

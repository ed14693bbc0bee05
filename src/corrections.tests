import random
import tasks
import test_tabs { BrowserTab, css }
import extra/data_table { Query }
import server/scenarios { TestClient, anonymous, kill, start, wait }
import ./activity
import ./book
import ./main { play }
import ./report
import ./requests
import ./testing/accounts { invited, signed_in }
import ./testing/actions { correcting, log_steps }
import ./testing/model { Model }
import ./testing/readings { in_sheet, place_of, rates, reasons_counted, school_at, stages }
import ./testing/screens { history_shown, log_with_note, rows_with, statuses }
import ./testing/set_ups {
  add_country, open_country, open_norway, open_norway_with, set_last_day, uploading,
}
import ./testing/values { look_alikes, sample_text, usual_places }

with scenarios

// Returns the admin and Ann. Place 1's Ash is invited, and is the only school with a contact.
fn four_places() -> (TestClient, TestClient) {
  var places = usual_places(4)
  places[0].original.contact = "Office, 555 0100"
  (admin, ann) = open_norway_with(places)
  log_steps(ann, 1, [:invite])
  (admin, ann)
}

const first_ash = School { id: "Ash-1", name: "Ash 1", town: "Ashton", contact: "Office, 555 0100" }

test "a correction needs a note, lasts through a restart, and is passed over by taking back" {
  play(() => {
    (_, ann) = four_places()
    expect ann.send(
      correcting(ann, 1, :original, contact: "Head, 555 0199", note: each("", " "))
    ) fails e and e.field == "note"
    ann.send(correcting(ann, 1, :original, contact: "Head, 555 0199"))
    kill()
    start([])
    expect in_sheet(ann, 1) == ["Ash-1|Ash 1|Ashton|Head, 555 0199|invited"]
    expect place_of(ann, 1).history.map(it => it.step) == [:correct, :invite]

    log_steps(ann, 1, [:take_back])
    expect place_of(ann, 1).progress.original is :not_invited
    expect school_at(ann, 1, :original) == School { ..first_ash, contact: "Head, 555 0199" }
  })
}

test "a recruiter corrects only a contact, and only in their own country" {
  play(() => {
    (admin, ann) = four_places()
    expect ann.send(correcting(ann, 1, :original, name: "Elm")) fails e and e.kind is :forbidden
    expect ann.send(correcting(ann, 1, :original, town: "Newtown", contact: "Head")) fails e
      and e.kind is :forbidden

    open_country(admin, "CHL", "Chile", sample_text(1))
    call = correcting(ann, 1, :original, contact: "Head")
    expect invited("bo", :recruiter, "CHL").0.send(call) fails e and e.kind is :not_found
    expect anonymous().send(call) fails e and e.kind is :signed_out
    expect school_at(admin, 1, :original) == first_ash and place_of(admin, 1).history.size == 1
  })
}

test "not even the agency corrects a school in a draft" {
  play(() => {
    admin = signed_in("admin")
    add_country(admin, "NOR", "Norway")
    admin.send(uploading("NOR", sample_text(1)))
    expect admin.send(correcting(admin, 1, :original, name: "Elm")) fails e
      and e.message == "This sample hasn't been released."
    expect place_of(admin, 1).offered.is_empty()
  })
}

test "a correction's values are read as an upload's are, and one of them has to change" {
  play(() => {
    (admin, _) = four_places()
    for blank in look_alikes("") + [""] {
      expect admin.send(correcting(admin, 1, :original, name: blank)) fails e and e.field == "name"
    }

    too_long = "x".repeat(201)
    for (call, field) in [
      (correcting(admin, 1, :original, name: too_long), "name"),
      (correcting(admin, 1, :original, town: too_long), "town"),
      (correcting(admin, 1, :original, contact: too_long), "contact"),
    ] {
      expect admin.send(call) fails e and e.field == field
    }

    for town in ["Ashton", "Ashton ", "\u{a0}Ashton\n"] {
      expect admin.send(correcting(admin, 1, :original, town: town)) fails e
        and e.message == "None of the details has changed."
    }

    longest = "学".repeat(200)
    admin.send(correcting(admin, 1, :original, contact: " {longest} "))
    expect school_at(admin, 1, :original).contact == longest
    admin.send(correcting(admin, 1, :original, contact: " "))
    expect school_at(admin, 1, :original) == School { ..first_ash, contact: "" }
    expect place_of(admin, 1).history.map(it => it.step) == [:correct, :correct, :invite]
  })
}

test "a recruiter gets one refusal for a sealed school, whatever they guess its details to be" {
  play(() => {
    (admin, ann) = four_places()
    seen = Seen.of(place_of(ann, 1).bookmark)
    birch = school_at(admin, 1, :first).details()
    for guess in [birch, SchoolDetails { ..birch, contact: "Head" }, first_ash.details()] {
      expect ann.send(Server.corrections.correct(seen, :first, guess, "A guess.")) fails e
        and e.message == "That school isn't in your book."
    }
  })
}

test "a sealed school's correction shows nowhere in a recruiter's book until its turn comes" {
  play(() => {
    (admin, ann) = four_places()
    wait(240h)
    before = copy ann.send(Server.book.rows("NOR"))[0]
    admin.send(correcting(admin, 1, :first, name: "Willow"))
    after = copy ann.send(Server.book.rows("NOR"))[0]
    expect after.stage is :to_chase and after.last_entry_at == before.last_entry_at
    expect names_in_history(ann, 1) == ["Ash 1"] and found(ann, each("Willow", "Admin")).is_empty()
    expect ann.send(Server.report.of_country("NOR", :unweighted)).trend.size == 1

    // Any other correction puts off the chasing, as a note does.
    ann.send(correcting(ann, 1, :original, contact: "Head"))
    expect stages(ann)[0] is :awaiting

    log_steps(ann, 1, [:refuse])
    expect school_at(ann, 1, :first).name == "Willow" and found(ann, "Willow") == ["correct"]
  })
}

test "a substitute's corrections are sealed again with it" {
  play(() => {
    (admin, ann) = four_places()
    log_steps(ann, 1, [:refuse])
    ann.send(correcting(ann, 1, :first, contact: "Head"))
    log_steps(admin, 1, [:take_back])
    expect place_of(ann, 1).history.map(it => it.step) == [:take_back, :refuse, :invite]
    expect school_at(admin, 1, :first).contact == "Head"
  })
}

test "a correction can't be logged as a step with no details" {
  play(() => {
    (_, ann) = open_norway(1)
    seen = Seen.of(place_of(ann, 1).bookmark)
    expect ann.send(Server.steps.log(seen, :correct, none, "By phone.")) fails e
      and e.kind is :invalid
  })
}

test "of three people who correct a place's schools at once, exactly one is heard" {
  play(() => {
    (admin, ann) = four_places()
    team = [copy ann, copy admin, copy admin]
    sent = [
      correcting(ann, 1, :original, contact: "Head"),
      correcting(admin, 1, :original, town: "Newtown"),
      correcting(admin, 1, :first, name: "Elm"),
    ]
    simulate(only: [], () => {
      were_saved = tasks.map_index(team.size, i => team[i].post_call(sent[i]).status() == 200)
      (ash, birch) = (school_at(admin, 1, :original), school_at(admin, 1, :first))
      expect were_saved.count(it => it) == 1 and place_of(admin, 1).history.size == 2
      expect were_saved == [ash.contact == "Head", ash.town == "Newtown", birch.name == "Elm"]
    })
  })
}

test "a correction is saved once, even if the server crashes or its disk fails" {
  play(() => {
    (_, ann) = four_places()
    same_call = ann.with_header("idempotency-key", "k1")
    correction = correcting(ann, 1, :original, contact: "Head")
    _ = simulate(() => same_call.post_call(correction))
    same_call.send(correction)
    kill()
    start([])
    expect place_of(ann, 1).history.size == 2 and school_at(ann, 1, :original).contact == "Head"
  })
}

// ## The history

// Each entry's school, oldest first.
fn names_in_history(client: TestClient, number: Int) -> List<Text> {
  place_of(client, number).history.reversed().map(entry => entry.school_name)
}

test "renaming a school changes no name that's already in the history" {
  play(() => {
    (admin, ann) = four_places()
    admin.send(correcting(admin, 1, :original, name: "Elm"))
    log_steps(ann, 1, [:refuse, :invite])
    admin.send(correcting(admin, 1, :original, name: "Fir"))
    admin.send(correcting(admin, 1, :first, name: "Oak"))
    log_steps(ann, 1, [:agree, :ask_original_back])
    expect names_in_history(if each(true, false) { admin } else { ann }, 1)
      == ["Ash 1", "Ash 1", "Elm", "Birch 1", "Elm", "Birch 1", "Oak", "Fir"]
  })
}

// The steps of the entries that the search finds, oldest first.
fn found(client: TestClient, search: Str) -> List<Text> {
  page = client.send(Server.activity.of_country("NOR", Query { search })).page
  page.rows.reversed().map(entry => Text(entry.step.name))
}

test "the Activity finds an entry by its school's name then or now, and by what it changed" {
  play(() => {
    (admin, ann) = four_places()
    admin.send(correcting(admin, 1, :original, name: "Hillside", town: "Newtown"))
    log_steps(ann, 1, [:agree])
    expect found(ann, "Hillside") == ["invite", "correct", "agree"]
    expect found(ann, "Ash") == ["invite", "correct"]
    expect found(ann, each("Ashton", "Newtown", "details corrected")) == ["correct"]
    expect found(ann, "0100").is_empty()
  })
}

test "after any corrections and steps, the schools and the history's names are a plain model's" (
  seed: u32,
) {
  set_time_limit(2m)
  play(() => {
    (admin, ann) = open_norway(1)
    var schools = Turn.all.map(turn => school_at(admin, 1, turn)), names = List<Text>()
    var model = Model {}, dice = random.new(Int(seed))
    for _ in 0..40 {
      (step, is_agency) = model.random_step(edit dice)
      client = if is_agency { copy admin } else { copy ann }
      if step != :correct and dice.below(2) == 0 {
        if not model.try_step(step, is_agency) { continue }
        log_steps(client, 1, [step])
        names.push(schools[Int(place_of(admin, 1).history[0].turn)].name)
        continue
      }

      (turn, detail, value) = (Turn.all[dice.below(3)], dice.below(3), "No. {dice.below(3)}")
      was = copy schools[Int(turn)]
      wanted = match detail {
        0 => School { ..was, name: value }
        1 => School { ..was, town: value }
        else => School { ..was, contact: value }
      }

      page = place_of(ann, 1)
      is_allowed = is_agency or (detail == 2 and page.slots[Int(turn)].school is not none)
      call = Server.corrections.correct(Seen.of(page.bookmark), turn, wanted.details(), "By phone.")
      was_saved = client.post_call(call).status() == 200
      expect was_saved == (is_allowed and wanted != was)
      if was_saved {
        names.push(was.name)
        schools[Int(turn)] = wanted
      }

      expect Turn.all.map(it => school_at(admin, 1, it)) == schools
      expect place_of(ann, 1).progress == page.progress
    }

    expect names_in_history(admin, 1) == names
  })
}

// ## The page

const source = "Where did the new details come from?"

// Fills in the form that's open, by its labels, and sends it with a note.
fn send_form(tab: BrowserTab, typed: [(Str, Str)]) {
  for (label, text) in typed { tab.type(label, text) }
  tab.type(source, "From its website.")
  tab.click("Log it")
}

fn cards(tab: BrowserTab) -> List<Text> { tab.texts(css(".school > *")) }
fn changes_shown(tab: BrowserTab) -> List<Text> { tab.texts(css(".change")) }

test "a recruiter corrects a contact, and the card, the history and the Activity show it"
    with test_tabs {
  play(() => {
    (_, ann) = four_places()
    tab = ann.open_tab("/places/NOR/1")
    expect tab.count(css("button", showing: "Correct details")) == 1
    tab.click("Correct details Ash 1")
    expect tab.value("Contact") == "Office, 555 0100" and tab.count(css("dialog input")) == 1
    tab.type("Contact", "Head, 555 0199")
    tab.click("Log it")
    expect history_shown(tab).size == 1
    send_form(tab, [])

    (entry, change) = (
      "The details of Ash 1 were corrected",
      "Contact: from “Office, 555 0100” to “Head, 555 0199”",
    )
    expect cards(tab) == ["Ash 1", "Ash-1 · Ashton", "Head, 555 0199"]
    expect history_shown(tab) == [entry, "Ash 1 was invited"] and changes_shown(tab) == [change]
    expect tab.texts(css(".history p"))[0] == "From its website."
    expect tab.texts(css(".history small"))[0].starts_with("ann · ") and stages(ann)[0] is :awaiting
    tab.visit("/countries/NOR/activity")
    expect rows_with(tab, "Step", "Details corrected") == [entry] and changes_shown(tab) == [change]
  })
}

test "the agency corrects a name and a town in one entry, and the book finds the new name"
    with test_tabs {
  play(() => {
    (admin, ann) = four_places()
    office = admin.open_tab("/places/NOR/2")
    expect office.count(css("button", showing: "Correct details")) == 3
    office.click("Correct details Ash 2")
    send_form(office, [("Name", "Hillside Academy"), ("Town", "Newtown")])
    expect history_shown(office).size == 1
    expect changes_shown(office)
      == ["Name: from “Ash 2” to “Hillside Academy”", "Town: from “Ashton” to “Newtown”"]
    expect in_sheet(ann, 2) == ["Ash-2|Hillside Academy|Newtown||not_invited"]

    tab = ann.open_tab("/countries/NOR")
    tab.type("Search", "Hillside")
    wait(2s)
    expect tab.texts(css("tbody :is(.row-link, small)")) == ["Hillside Academy", "Ash-2 · Newtown"]
    tab.click("Hillside Academy")
    log_with_note(tab, "Log invitation", "")
    expect history_shown(tab)[0] == "Hillside Academy was invited"
  })
}

test "corrections move no rate, reason or request, and outlast a comeback that's taken back"
    with test_tabs {
  play(() => {
    (admin, ann) = four_places()
    log_steps(ann, 3, [:invite, :refuse, :invite, :agree])
    tab = ann.open_tab("/places/NOR/3")
    tab.click("Correct details Ash 3")
    send_form(tab, [("Contact", "Head")])
    expect history_shown(tab)[0] == "The details of Ash 3 were corrected"
    expect changes_shown(tab) == ["Contact: from blank to “Head”"]
    expect in_sheet(ann, 3)
      == ["Ash-3|Ash 3|Ashton|Head|refused", "Birch-3|Birch 3|Birchton||agreed"]
    expect rates(ann) == "0.0% 25.0%, 0.0% 30.0%"
      and reasons_counted(ann) == ["The dates don't suit 1"]

    log_with_note(tab, "Ask to bring back Ash 3", "The new head is keen.")
    tab.click("Correct details Birch 3")
    send_form(tab, [("Contact", "Deputy")])
    expect stages(ann)[2] is :with_agency
    expect admin.send(Server.requests.waiting()).rows.map(it => "{it.author}: {it.note.value}")
      == ["ann: The new head is keen."]

    log_steps(admin, 3, [:grant])
    expect rates(ann) == "25.0% 25.0%, 30.0% 30.0%"
    log_steps(admin, 3, [:take_back])
    tab.reload()
    expect statuses(tab) == ["Refused", "Agreed", "Sealed"]
    expect cards(tab)
      == ["Ash 3", "Ash-3 · Ashton", "Head", "Birch 3", "Birch-3 · Birchton", "Deputy"]
  })
}

test "a form that's out of date undoes no correction, at an ineligible place after the last day"
    with test_tabs {
  play(() => {
    (admin, ann) = four_places()
    log_steps(admin, 4, [:exclude])
    set_last_day(admin, "2027-02-01")
    field = ann.open_tab("/places/NOR/4")
    office = invited("mia", :methodologist).0.open_tab("/places/NOR/4")
    for tab in [field, office] { tab.click("Correct details Ash 4") }
    send_form(field, [("Contact", "Head")])
    wait(each(0s, 15s))
    send_form(office, [("Town", "Newtown")])
    expect office.has_text(css("dialog"), "Someone has just logged something for this place")
    expect in_sheet(ann, 4) == ["Ash-4|Ash 4|Ashton|Head|not_invited"]

    office.click("Cancel")
    office.click("Correct details Ash 4")
    expect ["Town", "Contact", source].map(label => office.value(label))
      == ["Ashton", "Head", "From its website."]
    send_form(office, [("Town", "Newtown")])
    expect in_sheet(ann, 4) == ["Ash-4|Ash 4|Newtown|Head|not_invited"]
      and stages(ann)[3] is :ineligible
  })
}

test "each form starts with its own school's details, and says what's wrong with them"
    with test_tabs {
  play(() => {
    office = four_places().0.open_tab("/places/NOR/1")
    office.click("Correct details Ash 1")
    send_form(office, [])
    expect office.has_text(css("dialog"), "None of the details has changed.")
    send_form(office, [("Contact", "x".repeat(201))])
    expect office.has_text(css("dialog"), "Keep the contact to 200 characters.")
    if each(true, false) { office.press("escape") } else { office.reload() }

    office.click("Correct details Cedar 1")
    expect office.has_text(css("dialog h2"), "Correct the details of Cedar 1")
    expect ["Name", "Town", "Contact"].map(it => office.value(it)) == ["Cedar 1", "Cedarton", ""]
  })
}

test "a form says that its note is too long, whether it's a step's or a correction's"
    with test_tabs {
  play(() => {
    tab = four_places().1.open_tab("/places/NOR/1")
    log_with_note(tab, each("Add a note", "Correct details Ash 1"), "x".repeat(2_001))
    expect tab.texts(css(".field-error")) == ["Keep the note to 2,000 characters."]
    expect history_shown(tab).size == 1
  })
}

test "a line break from an upload stays through the form, and isn't taken for a change"
    with test_tabs {
  play(() => {
    var places = usual_places(1)
    places[0].original.town = "Old\r\nAshton"
    places[0].original.contact = "Office\n555 0100"
    (admin, ann) = open_norway_with(places)
    client = if each(true, false) { copy admin } else { ann }
    was = school_at(admin, 1, :original)
    tab = client.open_tab("/places/NOR/1")
    tab.click("Correct details Ash 1")
    send_form(tab, [("Contact", "{tab.value("Contact")}1")])
    expect school_at(admin, 1, :original) == School { ..was, contact: "Office\n555 01001" }
  })
}

// Returns the admin. Place 3's Ash is uploaded with these cells.
fn with_third_ash(name: Str, town: Str, contact: Str) -> TestClient {
  var places = usual_places(4)
  places[2].original = SchoolDetails { name, town, contact }
  open_norway_with(places).0
}

// Opens the form for place 3's Ash. Asking for its size moves the test to Chromium, so that the
// fields treat line breaks as real ones do.
fn open_third_ash(tab: BrowserTab) {
  tab.click(css(".slot:first-child button", showing: "Correct details"))
  expect tab.bounding_box(css("dialog")).width > 0.0
}

test "correcting a name that has a line break keeps its words apart, and the town as it was"
    with test_tabs {
  play(() => {
    admin = with_third_ash("Ash Upper\nSecondary Scool", "Old\nAshton", "")
    tab = admin.open_tab("/places/NOR/3")
    open_third_ash(tab)
    tab.press_in("Town", "ctrl+end")
    tab.press("space")
    send_form(tab, [])
    expect tab.has_text(css("dialog"), "None of the details has changed.")
    tab.click("Cancel")

    open_third_ash(tab)
    tab.press_in("Name", "ctrl+end")
    for key in ["left", "left", "left", "h"] { tab.press(key) }
    send_form(tab, [])
    expect cards(tab)[..2] == ["Ash Upper Secondary School", "Ash-3 · Old Ashton"]
    expect changes_shown(tab)
      == ["Name: from “Ash Upper Secondary Scool” to “Ash Upper Secondary School”"]
    expect in_sheet(admin, 3) == ["Ash-3|Ash Upper\nSecondary School|Old\nAshton||not_invited"]
  })
}

test "whatever parts a detail's words, the form saves what was typed and no other change"
    with test_tabs {
  set_time_limit(2m)
  play(() => {
    uploaded = "Old{each("\n", "\r\n", "\r", " \n\n", "\t", "\u{2028}")}Ash"
    admin = with_third_ash(uploaded, uploaded, uploaded)
    tab = admin.open_tab("/places/NOR/3")
    for index, label in ["Name", "Town", "Contact"] {
      before = details_of_third_ash(admin)
      open_third_ash(tab)
      tab.press_in(label, "ctrl+end")
      tab.press("space")
      send_form(tab, [])
      expect details_of_third_ash(admin) == before
      expect tab.has_text(css("dialog"), "None of the details has changed.")

      tab.press_in(label, "ctrl+end")
      tab.press("x")
      tab.click("Log it")
      after = details_of_third_ash(admin)
      expect unicode.words(after[index]) == ["Old", "Ash", "x"]
      expect after[..index] == before[..index] and after[index + 1..] == before[index + 1..]
    }
  })
}

fn details_of_third_ash(client: TestClient) -> List<Text> {
  School { name, town, contact, .. } = school_at(client, 3, :original)
  [name, town, contact]
}

import calls { Seen }
import random
import test_tabs { BrowserTab, css }
import server/scenarios { wait }
import ./main { play }
import ./participation
import ./people
import ./testing/accounts { invited }
import ./testing/actions { add_notes, log_steps }
import ./testing/readings { place_of, stages }
import ./testing/screens {
  history_shown, log_with_note, rates_shown, schools_shown, sign_in_by_form, statuses,
}
import ./testing/set_ups { open_country, open_norway, set_last_day }
import ./testing/values { sample_text }

with scenarios, test_tabs

test "a recruiter logs a refusal, meets the first substitute and logs its agreement" {
  play(() => {
    tab = open_norway().1.open_tab("/")
    tab.click("Ash 2")
    expect statuses(tab) == ["Not invited yet", "Sealed", "Sealed"]
    tab.click("Log invitation")
    tab.click("Log it")
    tab.click("Log refusal")
    expect tab.has_text(css("dialog"), "This reveals the first substitute.")
    tab.click("Log it")
    expect schools_shown(tab) == ["Ash 2"] and not tab.received_text().contains("Birch")

    tab.type("Reason", "Not enough staff")
    tab.type("Note (optional)", "Two teachers are on leave.")
    tab.click("Log it")
    expect schools_shown(tab) == ["Ash 2", "Birch 2"] and not tab.is_visible("Take back last step")
    for button in ["Log invitation", "Log it", "Log agreement", "Log it"] { tab.click(button) }
    expect statuses(tab) == ["Refused", "Agreed", "Sealed"]
    expect history_shown(tab) == [
      "Birch 2 agreed",
      "Birch 2 was invited",
      "Ash 2 refused: not enough staff",
      "Ash 2 was invited",
    ]
    expect tab.texts(css(".history p")) == ["Two teachers are on leave."]
    expect tab.texts(css(".history small")).all(line => line.starts_with("ann · Mar 1, 2027"))
    expect not tab.received_text().contains("Cedar")
  })
}

test "the agency takes back a refusal, and the substitute leaves the recruiter's open page" {
  play(() => {
    (admin, ann) = open_norway()
    log_steps(ann, 1, [:invite, :refuse])
    (office, field) = (admin.open_tab("/places/NOR/1"), ann.open_tab("/places/NOR/1"))
    expect schools_shown(office) == ["Ash 1", "Birch 1", "Cedar 1"]
    expect not office.is_visible("Log invitation")
    office.click("Take back last step")
    expect office.has_text(css("dialog"), "This seals the first substitute again")
    office.type("Why?", "The head has changed her mind.")
    office.click("Log it")
    wait(15s)
    expect schools_shown(field) == ["Ash 1"] and field.is_visible("Log agreement")
    expect history_shown(field)[0] == "The refusal for Ash 1 was taken back"
  })
}

test "an ineligible place takes only notes and corrections until the agency restores it" {
  play(() => {
    (admin, ann) = open_norway()
    office = admin.open_tab("/places/NOR/1")
    office.click("Mark ineligible")
    office.type("Why?", "The school closed in June.")
    office.click("Log it")
    expect office.is_visible("This place is ineligible, so it counts in neither rate.")
    expect place_of(ann, 1).offered == [:note, :correct]
    office.click("Make eligible again")
    office.type("Why?", "That was another school.")
    office.click("Log it")
    expect place_of(ann, 1).offered == [:invite, :note, :ask_exclusion, :correct]
  })
}

test "the agency can't mark a place ineligible to remove its original school's refusal" {
  play(() => {
    (admin, ann) = open_norway()
    log_steps(ann, 1, [:invite, :agree])
    log_steps(ann, 2, [:invite, :refuse])
    office = admin.open_tab("/places/NOR/2")
    expect office.is_visible("Take back last step") and not office.is_visible("Mark ineligible")
    office.visit("/places/NOR/1")
    office.click("Mark ineligible")
    office.type("Why?", "It has closed.")
    office.click("Log it")
    office.visit("/")
    expect rates_shown(office)[0] == "0.0%"
  })
}

test "a refusal that's being typed isn't logged for the school that a colleague moved on to" {
  play(() => {
    (_, ann) = open_norway()
    log_steps(ann, 1, [:invite])
    tab = ann.open_tab("/places/NOR/1")
    tab.click("Log refusal")
    tab.type("Reason", "Never answered")
    log_steps(invited("bo", :recruiter, "NOR").0, 1, [:refuse, :invite])
    wait(15s)
    for _ in 0..2 {
      tab.click("Log it")
      expect tab.has_text(css("dialog"), "Someone has just logged something for this place")
    }

    expect place_of(ann, 1).progress.first is :invited
  })
}

test "a note that's refused because a colleague got in first doesn't have to be typed again" {
  play(() => {
    (admin, ann) = open_norway()
    tab = ann.open_tab("/places/NOR/1")
    tab.click("Add a note")
    tab.type("Note", "A long account of the call.")
    log_steps(admin, 1, [:note])
    tab.click("Log it")
    expect tab.has_text(css("dialog"), "Look at it again first.")
    tab.click("Cancel")
    tab.click("Add a note")
    expect tab.value("Note") == "A long account of the call."
    tab.click("Log it")
    expect tab.texts(css(".history p")) == ["A long account of the call.", "By phone."]
  })
}

test "a typed note goes only once it's saved, or canceled while it could have been" {
  play(() => {
    (admin, ann) = open_norway()
    log_steps(ann, 1, [:invite])
    tab = ann.open_tab("/places/NOR/1")
    tab.click(each("Add a note", "Log agreement", "Take back last step"))
    tab.type(css("textarea"), "Rang twice.")
    (is_overtaken, way_out) = (each(false, true), each("Log it", "Cancel", "escape"))
    if is_overtaken { log_steps(admin, 1, [:note]) }
    wait(15s)
    if way_out != "escape" { tab.click(way_out) }
    if tab.count(css("dialog")) > 0 { tab.press("escape") }

    is_saved = place_of(ann, 1).history.any(entry => entry.note.value == "Rang twice.")
    is_canceled = way_out == "Cancel" and not is_overtaken
    expect is_saved == (way_out == "Log it" and not is_overtaken)
    tab.click("Add a note")
    expect tab.value("Note") == if is_saved or is_canceled { "" } else { "Rang twice." }

    // It never follows its author to another place.
    tab.press("escape")
    tab.click("Norway")
    tab.click("Ash 2")
    tab.click("Add a note")
    expect tab.value("Note") == ""
  })
}

// Opens the form for a note, and returns what it starts with.
fn note_in_form(tab: BrowserTab) -> Text {
  tab.click("Add a note")
  tab.value("Note")
}

test "a refused note lasts through other pages and a reload, at its own place and for its author" {
  play(() => {
    (admin, ann) = open_norway(4)
    _ = invited("bo", :recruiter, "NOR")
    tab = ann.open_tab("/places/NOR/1")
    tab.click("Add a note")
    tab.type("Note", "Long call")
    log_steps(admin, 1, [:note])
    tab.click("Log it")
    expect tab.has_text(css("dialog"), "your note will be kept")
    for button in ["Cancel", "Norway", "Ash 2"] { tab.click(button) }
    expect note_in_form(tab) == ""

    for button in ["Cancel", "Norway", "Ash 1"] { tab.click(button) }
    tab.reload()
    expect note_in_form(tab) == "Long call"
    tab.click("Log it")
    expect tab.texts(css(".history p")) == ["Long call", "By phone."]
    tab.reload()
    expect note_in_form(tab) == ""

    tab.type("Note", "Private")
    tab.press("escape")
    tab.click("Sign out")
    sign_in_by_form(tab, "bo", "a-password")
    tab.click("Ash 1")
    expect note_in_form(tab) == "" and not tab.screen().contains("Private")
  })
}

test "a kept note isn't in another country's form, and is in any step's at its own place" {
  play(() => {
    (admin, _) = open_norway(4)
    open_country(admin, "CHL", "Chile", sample_text(1))
    tab = admin.open_tab("/places/NOR/1")
    tab.click("Add a note")
    tab.type("Note", "Cedar next")
    tab.press("escape")
    tab.visit("/places/CHL/1")
    expect note_in_form(tab) == ""
    tab.press("escape")
    tab.visit("/places/NOR/1")
    tab.click("Mark ineligible")
    expect tab.value("Why?") == "Cedar next"
  })
}

// The same few texts come again, and the agency logs them too, so that a kept note can't be told
// from a saved one by its text.
test "wherever its author goes, each form starts with the note that's kept for its place and tab" {
  set_time_limit(2m)
  play(() => {
    (admin, ann) = open_norway()
    tabs = [ann.open_tab("/"), ann.open_tab("/")]
    var kept = Map<(Int, Int), Text>(), dice = random.new(each(0..8))
    for _ in 0..20 {
      (which, number) = (dice.below(4) / 3, 1 + dice.below(2))
      tab = tabs[which]
      if dice.below(2) == 0 { tab.reload() }
      for link in ["Recruiting book", "Ash {number}"] { tab.click(link) }
      is_correction = dice.below(3) == 0
      tab.click(if is_correction { "Correct details Ash {number}" } else { "Add a note" })
      edit note = kept.get_or_insert((which, number), "")
      expect tab.value(css("textarea")) == note

      if is_correction {
        contact = place_of(ann, number).slots[0].school?.contact else panic("Ash is shown")
        expect tab.value("Contact") == contact
        tab.type("Contact", "{contact}5")
      }

      if note == "" or dice.below(2) == 0 {
        note = ["By phone.", "Rang.\nNo answer."][dice.below(2)]
        tab.type(css("textarea"), note)
      }

      is_overtaken = dice.below(3) == 0
      if is_overtaken {
        log_steps(admin, number, [:note])
        wait(15s)
      }

      way_out = ["Log it", "Cancel", "escape", "reload", "back"][dice.below(5)]
      match way_out {
        "escape" => tab.press("escape")
        "reload" => tab.reload()
        "back" => tab.back()
        else => {
          tab.click(way_out)
          if not is_overtaken { note = "" } else if way_out == "Log it" { tab.click("Cancel") }
        }
      }
    }
  })
}

test "a note whose reply never came is kept just if it wasn't logged" {
  play(() => {
    (_, ann) = open_norway(1)
    add_notes(ann, 1, 1)
    tab = ann.open_tab("/places/NOR/1")
    tab.click("Add a note")
    tab.type("Note", "Call 1")
    is_logged = each(false, true)
    tab.set_network(if is_logged { :lost_reply(100) } else { :lost_request(100) }, only: "log")
    tab.click("Log it")
    tab.reload()
    tab.set_network(:ok)
    expect history_shown(tab).size == if is_logged { 2 } else { 1 }
    expect note_in_form(tab) == if is_logged { "" } else { "Call 1" }
  })
}

test "a note goes once it's logged, even if its author has left the place by then" {
  play(() => {
    tab = open_norway(1).1.open_tab("/places/NOR/1")
    tab.click("Add a note")
    tab.type("Note", "Long call")
    tab.set_network(:late_reply(5s), only: "log")
    tab.click("Log it")
    tab.press("escape")
    tab.click("Norway")
    wait(15s)
    tab.click("Ash 1")
    expect tab.texts(css(".history p")) == ["Long call"] and note_in_form(tab) == ""
  })
}

test "a kept note waits for its author if their session ends, and not for anyone else" {
  play(() => {
    (admin, _) = open_norway(1)
    (bo, bo_id) = invited("bo", :recruiter, "NOR")
    tab = bo.open_tab("/places/NOR/1")
    tab.click("Add a note")
    tab.type("Note", "Private")
    tab.press("escape")
    for is_disabled in [true, false] { admin.send(Server.people.set_disabled(bo_id, is_disabled)) }
    wait(15s)
    if each(false, true) { tab.reload() }
    name = each("bo", "ann")
    sign_in_by_form(tab, name, "a-password")
    expect note_in_form(tab) == if name == "bo" { "Private" } else { "" }
  })
}

test "a note is added once, whatever the network does" {
  play(() => {
    (_, ann) = open_norway()
    tab = ann.open_tab("/places/NOR/1")
    tab.click("Add a note")
    tab.type("Note", "Call on Friday.")
    tab.set_network(each(:lost_request(1), :lost_reply(1), :repeat(5s)))
    tab.click("Log it")
    wait(45s)
    expect history_shown(tab) == ["A note about Ash 1"] and tab.count(css("dialog")) == 0
  })
}

test "after the last day, a place says so and offers no step" {
  play(() => {
    (admin, ann) = open_norway()
    set_last_day(admin, "2027-02-01")
    tab = ann.open_tab("/places/NOR/1")
    expect tab.is_visible("Recruiting has ended in Norway.")
      and not tab.is_visible("Log invitation")
    tab.click("Norway")
    expect tab.is_visible("Recruiting ended on Feb 1, 2027")
  })
}

fn calls_from(newest: Int, oldest: Int) -> List<Text> {
  List.filled_by(newest - oldest + 1, i => "Call {newest - i}")
}

test "a long history is in pages, newest first, and its oldest entry is on the last" {
  play(() => {
    (_, ann) = open_norway(1)
    add_notes(ann, 1, 101)
    tab = ann.open_tab("/places/NOR/1")
    expect tab.texts(css(".history p")) == calls_from(101, 52)
    tab.click(css("section nav button", text: "2"))
    expect tab.texts(css(".history p")) == calls_from(51, 2)
    tab.click(css("section nav button", text: "3"))
    expect tab.texts(css(".history p")) == ["Call 1"]

    // A step can be logged from any page, and is then shown.
    tab.click("Log invitation")
    tab.click("Log it")
    expect history_shown(tab)[0] == "Ash 1 was invited"

    for (page, first) in [(0, "Call 101"), (Int.max_value(), "Call 2")] {
      tab.visit("/places/NOR/1?page={page}")
      expect tab.texts(css(".history p"))[0] == first
    }
  })
}

test "a sealed substitute's entries take up no room on a recruiter's pages" {
  play(() => {
    (admin, ann) = open_norway(1)
    log_steps(ann, 1, [:invite, :refuse])
    add_notes(ann, 1, 60)
    log_steps(admin, 1, [:take_back])
    expect place_of(admin, 1).page_count == 2
    tab = ann.open_tab("/places/NOR/1?page={each(1, 2)}")
    expect history_shown(tab).size == 3 and tab.count(css("section nav")) == 0
    expect not tab.received_text().contains("Call")
  })
}

test "a request to mark a place ineligible is declined, then cancelled, and then granted" {
  play(() => {
    (admin, ann) = open_norway()
    log_steps(ann, 1, [:invite])
    (field, office) = (ann.open_tab("/places/NOR/1"), admin.open_tab("/places/NOR/1"))
    log_with_note(field, "Ask to mark ineligible", "It has closed.")
    expect field.has_text(css(".alert"), "With the agency: a request to mark the place of Ash 1")
    expect stages(ann)[0] is :with_agency and place_of(ann, 1).offered == [:note, :cancel, :correct]

    seen = Seen.of(place_of(admin, 1).bookmark)
    expect admin.send(Server.steps.log(seen, :decline, none, " ")) fails e and e.field == "note"
    wait(15s)
    log_with_note(office, "Decline the request", "It has only moved.")
    expect stages(ann)[0] is :awaiting

    log_steps(ann, 1, [:ask_exclusion])
    log_with_note(
      invited("bo", :recruiter, "NOR").0.open_tab("/places/NOR/1"),
      "Cancel the request",
      "",
    )
    log_steps(ann, 1, [:ask_exclusion])
    wait(15s)
    log_with_note(office, "Grant the request", "")
    wait(15s)
    expect stages(ann)[0] is :ineligible and schools_shown(field) == ["Ash 1"]
    expect admin.send(Server.participation.overview(:unweighted))[0].tally.eligible() == 1

    request = "request to mark the place of Ash 1 ineligible"
    asked = "A {request}"
    expect history_shown(field).reversed()[1..] == [
      asked,
      "The {request} was declined",
      asked,
      "The {request} was cancelled",
      asked,
      "The {request} was granted",
    ]
    expect place_of(ann, 1).history.reversed()[1..].map(it => it.author)
      == ["ann", "Admin", "ann", "bo", "ann", "Admin"]
  })
}

test "the form that cancels a request has no Cancel button that would leave it waiting" {
  play(() => {
    (_, ann) = open_norway(1)
    log_steps(ann, 1, [:ask_exclusion])
    tab = ann.open_tab("/places/NOR/1")
    tab.click("Cancel the request")
    expect tab.texts(css("dialog footer button")) == ["Close", "Log it"]
    tab.click("Close")
    expect tab.count(css("dialog")) == 0 and stages(ann) == [:with_agency]
  })
}

// ## What the forms say

// The heading of the form that this button opens, and what it says will happen.
fn form_behind(tab: BrowserTab, button: Str) -> List<Text> {
  tab.reload()
  tab.click(button)
  said = tab.texts(css("dialog hgroup > *"))
  tab.press("escape")
  said
}

test "a recruiter's forms name the school that each step is about, and say what it will do" {
  play(() => {
    (_, ann) = open_norway(4)
    tab = ann.open_tab("/places/NOR/1")
    expect form_behind(tab, "Log invitation")
      == ["Ash 1 has been invited", "Log this once the invitation has gone out."]
    log_steps(ann, 1, [:invite])
    expect form_behind(tab, "Log agreement")
      == ["Ash 1 has agreed", "The place will count in both rates."]

    log_steps(ann, 1, [:refuse, :invite])
    expect form_behind(tab, "Log agreement")
      == ["Birch 1 has agreed", "The place will count only in the rate with substitutes."]
    expect form_behind(tab, "Take back last step")[0] == "Take back the invitation for Birch 1"
    expect form_behind(tab, "Ask to bring back Ash 1")[0] == "Ask the agency to bring back Ash 1"
  })
}

test "the agency's forms say what a decision will do, and a sealed card says whom it waits for" {
  play(() => {
    (admin, ann) = open_norway(4)
    log_steps(ann, 1, [:invite, :refuse, :invite, :refuse, :ask_original_back])
    office = admin.open_tab("/places/NOR/1")
    expect form_behind(office, "Decline the request")
      == ["Decline the request to bring back Ash 1", "The place will go on from where it left off."]
    expect form_behind(office, "Correct details Cedar 1")[0] == "Correct the details of Cedar 1"
    expect form_behind(office, "Grant the request")[1]
      == "Ash 1 will be taking part. This seals the second substitute again, though recruiters may remember it."

    log_steps(admin, 1, [:grant])
    for (number, ahead) in [(1, "original school"), (2, "first substitute")] {
      expect ann.open_tab("/places/NOR/{number}").texts(css(".slot:last-child .seal"))
        == ["Recruiters see this school only if the {ahead} drops out."]
    }
  })
}

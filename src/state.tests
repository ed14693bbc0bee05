// These tests break each rule in `State.rules` on purpose. The mutations never do, so nothing else
// would notice if a rule were weakened or removed.

import time
import ../share/progress { Progress, Step }
import ../share/school_details { Correction }
import ./testing/values { blank_entry, look_alikes }

// Norway's sample is released and Chile's is a draft. Each has one place, and Ann recruits in
// Norway.
fn sample_state() -> State {
  var db = State {}
  db.countries.put("NOR", Country { name: "Norway", sample: :released })
  db.countries.put("CHL", Country { name: "Chile", sample: :draft("1") })
  db.postings.put("ann", "NOR")
  for user_id in ["ann", "bo", "mia"] { db.names.put(user_id, "Someone") }
  for code in ["NOR", "CHL"] {
    db.places.put((code, 1), urban_place)
    db.lineups.put((code, 1), lineup_of(code, "Ash"))
  }

  db
}

const urban_place = Place { stratum: "Urban", weight: 1 }

fn lineup_of(code: Str, name: Str) -> Private<Lineup> {
  school = School { id: name, name, town: "", contact: "" }
  Private(code, Lineup { original: school, first: school, second: school })
}

// Mia is a methodologist, and everyone else is a recruiter.
fn broken_rule(user_id: Str, make_edit: fn(edit State)) -> Text? {
  broken_rule_from(sample_state(), user_id, make_edit)
}

fn broken_rule_from(before: State, user_id: Str, make_edit: fn(edit State)) -> Text? {
  role = if user_id == "mia" { Role.methodologist } else { Role.recruiter }
  var after = copy before, tx = saved_state.fake_tx(user_id, Moment.epoch(), role.rank())
  make_edit(edit after)
  saved_state.run_rules(before, after, edit tx)
  tx.broken_rule.map(error => "{error.text()}")
}

test "only the agency can set someone else's name" {
  expect broken_rule(each("ann", "mia"), db => db.names.put("ann", "Ann")) is none
  expect broken_rule("bo", db => db.names.put("ann", "Ann"))
    == "only the agency can set someone else's name"
}

test "no account is given a name that another has, however it's spelled" {
  taken = "no account is given a name that another has"
  var before = sample_state()
  before.names.put("ann", "Ann Lee")
  for spelled in look_alikes("Ann Lee") + ["Ann Lee", "ann  LEE"] {
    name = UserName.of(spelled) else panic("it isn't blank")
    expect broken_rule_from(before, "mia", db => db.names.put("ann", name)) is none
    for other_id in ["bo", "new"] {
      expect broken_rule_from(before, "mia", db => db.names.put(other_id, name)) == taken
    }
  }

  expect broken_rule("mia", db => {
    db.names.put("cy", "Cy")
    db.names.put("new", "Cy")
  }) == taken

  // Bo and Mia were both "Someone" already.
  expect broken_rule_from(before, "mia", db => db.names.put("bo", "Someone")) is none
}

test "only the agency sets up the survey" {
  peru = Country { name: "Peru" }
  expect broken_rule("mia", db => db.countries.put("PER", peru)) is none
  expect broken_rule("ann", db => db.countries.put("PER", peru))
    == "only the agency sets up the survey"
  expect broken_rule("ann", db => { db.survey.standard.target = 60 })
    == "only the agency sets up the survey"
  expect broken_rule("ann", db => db.postings.put("ann", "PER"))
    == "only the agency sets up the survey"
}

test "a sample can be changed only by the agency, and only until it's released" {
  way = each(0..7)
  expect broken_rule("mia", db => change_sample(edit db, "CHL", way)) is none
  expect broken_rule("ann", db => change_sample(edit db, "CHL", way))
    == "only the agency sets up the survey"
  expect broken_rule("mia", db => change_sample(edit db, "NOR", way))
    == "a released sample is never changed"
}

fn change_sample(edit db: State, code: Str, way: Int) {
  match way {
    0 => db.lineups.put((code, 1), lineup_of(code, "Birch"))
    1 => db.places.put((code, 2), urban_place)
    2 => db.places.remove((code, 1))
    3 => db.places.put((code, 1), Place { ..urban_place, weight: 2 })
    4 => db.places.put((code, 1), Place { ..urban_place, stratum: "Rural" })
    5 => db.countries.remove(code)
    else => db.countries.put(code, Country { name: "Anywhere", sample: :draft("2") })
  }
}

// Moves Norway's place and adds an entry, with none of the mutation's checks.
fn force_step(edit db: State, author_id: Str, step: Step, to: Progress) {
  place = db.places.get(("NOR", 1)) else panic("the sample has it")
  entry = Entry { ..blank_entry, step, from: place.progress, to, author_id }

  db.entries.put(("NOR", 1, place.entry_count), Private("NOR", entry))
  db.places.put(("NOR", 1), Place { ..place, progress: to, entry_count: place.entry_count + 1 })
}

const invited = Progress { original: :invited }
const refused = Progress { original: :refused }
const out_of_order = "steps are taken in order, by those who may"

test "steps are taken in order, by those who may" {
  expect broken_rule("ann", db => force_step(edit db, "ann", :invite, invited)) is none
  expect broken_rule("ann", db => force_step(edit db, "ann", :refuse, refused)) == out_of_order
  other = each("mia", "bo")
  expect broken_rule(other, db => force_step(edit db, other, :invite, invited)) == out_of_order
  expect broken_rule("mia", db => db.places.put(("CHL", 2), Place {
    ..urban_place,
    progress: invited,
  })) == out_of_order
}

test "only the agency takes back a refusal" {
  var before = sample_state()
  force_step(edit before, "ann", :refuse, refused)
  expect broken_rule_from(before, "mia", db => force_step(edit db, "mia", :take_back, invited))
    is none
  expect broken_rule_from(before, "ann", db => force_step(edit db, "ann", :take_back, invited))
    == out_of_order
}

test "an original school's drop-out stays in the rates, unless its place had already left them" {
  from = each(refused, Progress { original: :withdrawn, first: :agreed })
  ineligible = Progress { ..from, is_ineligible: true }
  var before = sample_state()
  force_step(edit before, "ann", :refuse, from)
  expect broken_rule_from(before, "mia", db => force_step(edit db, "mia", :exclude, ineligible))
    == "an original school's drop-out stays in the rates"

  // An earlier release could save such a place.
  force_step(edit before, "mia", :exclude, ineligible)
  expect broken_rule_from(before, "ann", db => force_step(edit db, "ann", :note, ineligible))
    is none
  expect broken_rule_from(before, "mia", db => force_step(edit db, "mia", :restore, from)) is none
}

test "a request moves nothing until the agency grants it" {
  moved = "a request moves nothing until the agency grants it"
  waiting = Progress { ..invited, request: :exclusion }
  expect broken_rule("ann", db => force_step(edit db, "ann", :ask_exclusion, waiting)) == moved

  var before = sample_state()
  force_step(edit before, "ann", :ask_exclusion, waiting)
  ineligible = Progress { ..invited, is_ineligible: true }
  expect broken_rule_from(before, "mia", db => force_step(edit db, "mia", :grant, ineligible))
    is none
  expect broken_rule_from(before, "ann", db => force_step(edit db, "ann", :grant, ineligible))
    == moved
  agreed = Progress { ..waiting, original: :agreed }
  expect broken_rule_from(before, "mia", db => force_step(edit db, "mia", :agree, agreed)) == moved
}

test "a recruiter takes no step after the last day" {
  var before = sample_state()
  last_day = time.Date.parse("1969-12-30")
  before.countries.put("NOR", Country { name: "Norway", last_day, sample: :released })
  expect broken_rule_from(before, "ann", db => force_step(edit db, "ann", :invite, invited))
    == out_of_order
}

// Ann asks to mark Norway's place ineligible, after seven requests elsewhere.
fn ask_with(asked: records.Asked?, request_count: Int) -> Text? {
  var before = sample_state()
  before.request_count = 7
  broken_rule_from(before, "ann", db => {
    force_step(edit db, "ann", :ask_exclusion, Progress { request: :exclusion })
    _ = db.places.update(("NOR", 1), place => { place.asked = asked })
    db.request_count = request_count
  })
}

test "each request joins the end of the agency's list" {
  unqueued = "each request joins the end of the agency's list"
  next = records.Asked { serial: 7, entry_index: 0 }
  expect ask_with(next, request_count: 8) is none
  expect ask_with(next, request_count: 7) == unqueued
  expect ask_with(none, request_count: 8) == unqueued
  expect ask_with(records.Asked { ..next, serial: 6 }, request_count: 8) == unqueued
  expect ask_with(records.Asked { ..next, entry_index: 1 }, request_count: 8) == unqueued
  expect broken_rule("mia", db => { db.request_count = -1 }) == unqueued
}

const unlogged = "each step is in the history, under its author's name"
const rewritten = "the history is never rewritten"

test "each step is in the history, under its author's name" {
  moved = Place { ..urban_place, progress: invited, entry_count: 1 }
  expect broken_rule("ann", db => db.places.put(("NOR", 1), moved)) == unlogged
  expect broken_rule("ann", db => force_step(edit db, "bo", :invite, invited)) == unlogged
  expect broken_rule("ann", db => force_step(edit db, "ann", :note, invited)) == unlogged
}

const true_entry = Entry { ..blank_entry, step: :invite, to: invited, author_id: "ann" }

// Invites Norway's original school, and saves whatever it's given as the record of that.
fn invite_with(edit db: State, entry: Entry, owner: Str = "NOR", entry_count: Size = 1) {
  db.entries.put(("NOR", 1, 0), Private(owner, entry))
  db.places.put(("NOR", 1), Place { ..urban_place, progress: invited, entry_count })
}

test "an entry tells the truth about its step and its time, and is where it will be found" {
  expect broken_rule("ann", db => invite_with(edit db, true_entry)) is none

  agreed = Progress { original: :agreed }
  for false_entry in [
    Entry { ..true_entry, at: Moment.epoch() + 1h },
    Entry { ..true_entry, step: :take_back, from: agreed },
    Entry { ..true_entry, step: :note, to: Progress {} },
  ] {
    expect broken_rule("ann", db => invite_with(edit db, false_entry)) == unlogged
  }

  expect broken_rule("ann", db => invite_with(edit db, true_entry, owner: "CHL")) == unlogged
  expect broken_rule("ann", db => invite_with(edit db, true_entry, entry_count: 2)) == unlogged
}

test "no entry is slipped in beside a real step, or before a sample is released" {
  expect broken_rule("ann", db => {
    invite_with(edit db, true_entry)
    db.entries.put(("NOR", 1, 5), Private("NOR", true_entry))
  }) == rewritten

  expect broken_rule("mia", db => {
    db.entries.put(("CHL", 1, 0), Private("CHL", true_entry))
    db.places.put(("CHL", 1), Place { ..urban_place, entry_count: 1 })
  }) == rewritten
}

test "a step doesn't overwrite an entry, even if its place has lost count" {
  var before = sample_state()
  before.entries.put(("NOR", 1, 0), Private("NOR", Entry { ..true_entry, author_id: "bo" }))
  expect broken_rule_from(before, "ann", db => invite_with(edit db, true_entry)) == rewritten
}

test "the history is never rewritten" {
  var before = sample_state()
  force_step(edit before, "ann", :invite, invited)
  first = before.entries.get(("NOR", 1, 0)) else panic("it was just added")
  expect broken_rule_from(before, "mia", db => db.entries.remove(("NOR", 1, 0))) == rewritten
  expect broken_rule_from(before, "mia", db => db.entries.put(("NOR", 1, 1), first)) == rewritten
}

test "a grant hides no note from while its request waited" {
  // Each note is about the first substitute, which the grant seals unless it has been invited.
  (first, broken) = each<(progress.Status, Text?)>(
    (:not_invited, "a grant hides no note from while its request waited"),
    (:invited, none),
  )

  waiting = Progress { ..refused, first, request: :comeback(:original) }
  var before = sample_state()
  force_step(edit before, "ann", :ask_original_back, waiting)
  expect broken_rule_from(before, "ann", db => force_step(edit db, "ann", :note, waiting)) == broken
}

test "whoever logs a step has a name, and keeps it" {
  unnamed = "whoever logs a step has a name, and keeps it"
  var before = sample_state()
  force_step(edit before, "ann", :invite, invited)
  changer = each("ann", "mia")
  expect broken_rule_from(before, changer, db => db.names.put("ann", "Amy")) == unnamed
  expect broken_rule_from(before, changer, db => db.names.remove("ann")) == unnamed
  expect broken_rule_from(before, "mia", db => db.names.put("bo", "Bob")) is none
  expect broken_rule_from(before, "mia", db => db.names.remove("bo")) is none

  // Nor can someone sign a first step with a name that they take in the same change.
  expect broken_rule("ann", db => {
    db.names.put("ann", "Amy")
    force_step(edit db, "ann", :invite, invited)
  }) == unnamed

  before.names.remove("mia")
  expect broken_rule_from(before, "mia", db => force_step(edit db, "mia", :note, invited))
    == unnamed
}

// Ann and Mia have each written `count` notes, and have each logged one step with none.
fn with_notes(count: Int) -> State {
  var db = sample_state()
  for number, author_id in ["ann", "mia"] {
    for index in 0..=count {
      entry = Entry {
        ..true_entry,
        author_id,
        note: Frozen.of(if index < count { "Rang." } else { "" }),
      }

      db.entries.put(("NOR", 2 + number, index), Private("NOR", entry))
    }
  }

  db
}

fn add_note(edit db: State, author_id: Str, note: records.Note) {
  entry = Entry { ..true_entry, step: :note, to: Progress {}, author_id, note: Frozen.of(note) }
  db.entries.put(("NOR", 1, 0), Private("NOR", entry))
  db.places.put(("NOR", 1), Place { ..urban_place, entry_count: 1 })
}

test "a recruiter writes only so many notes, whichever steps they're on" {
  too_many = "a recruiter writes only so many notes"
  expect broken_rule_from(with_notes(4_999), "ann", db => add_note(edit db, "ann", "Rang.")) is none

  full = with_notes(each(5_000, 5_001))
  expect broken_rule_from(full, "ann", db => add_note(edit db, "ann", "Rang.")) == too_many
  expect broken_rule_from(full, "ann", db => invite_with(edit db, Entry {
    ..true_entry,
    note: Frozen.of(" "),
  })) == too_many

  expect broken_rule_from(full, "ann", db => invite_with(edit db, true_entry)) is none
  expect broken_rule_from(full, "mia", db => add_note(edit db, "mia", "Rang.")) is none
}

const ash = SchoolDetails { name: "Ash", town: "", contact: "" }

const new_contact = Correction {
  turn: :original,
  from: ash,
  to: SchoolDetails { ..ash, contact: "Head" },
}

// Corrects a school at Norway's place, with none of the mutation's checks.
fn force_correction(
  edit db: State,
  author_id: Str,
  correction: Correction,
  step: Step = :correct,
  to: Progress = Progress {},
) {
  place = db.places.get(("NOR", 1)) else panic("the sample has it")
  entry = Entry { ..true_entry, step, to, author_id, correction: Frozen.of(correction) }
  db.entries.put(("NOR", 1, place.entry_count), Private("NOR", entry))
  db.places.put(("NOR", 1), Place { ..place, progress: to, entry_count: place.entry_count + 1 })
  db.latest_corrections.put(("NOR", 1, Int(correction.turn)), place.entry_count)
}

test "a school's details change just as its history says" {
  untrue = "a school's details change just as its history says"
  expect broken_rule("ann", db => force_correction(edit db, "ann", new_contact)) is none
  expect broken_rule("ann", db => force_step(edit db, "ann", :correct, Progress {})) == untrue
  expect broken_rule("ann", db => force_correction(edit db, "ann", new_contact, step: :note))
    == untrue
  misquoted = Correction { ..new_contact, from: SchoolDetails { ..ash, name: "Elm" } }
  expect broken_rule("mia", db => force_correction(edit db, "mia", misquoted)) == untrue
  expect broken_rule("ann", db => {
    force_correction(edit db, "ann", new_contact)
    db.latest_corrections.remove(("NOR", 1, 0))
  }) == untrue

  // Nor is a correction undone, or used for another school, without an entry of its own.
  var before = sample_state()
  force_correction(edit before, "ann", new_contact)
  force_correction(edit before, "ann", Correction {
    turn: :original,
    from: new_contact.to,
    to: ash,
  })

  expect broken_rule_from(before, "mia", db => db.latest_corrections.remove(("NOR", 1, 0)))
    == untrue
  expect broken_rule_from(before, "mia", db => db.latest_corrections.put(("NOR", 1, each(0, 1)), 0))
    == untrue
}

// The earlier rules refuse these changes too, so this asks the rule itself.
test "a correction changes nothing but one school's details" {
  before = sample_state()
  var alone = copy before, with_step = copy before
  force_correction(edit alone, "ann", new_contact)
  force_correction(edit with_step, "ann", new_contact, step: :invite, to: invited)
  var with_other = copy alone
  force_correction(edit with_other, "mia", Correction { ..new_contact, turn: :first })
  expect [alone, with_step, with_other].map(after => rules.corrects_one_school(before, after))
    == [true, false, false]
}

test "a recruiter corrects only a contact that they see" {
  correction = each(
    Correction { ..new_contact, to: SchoolDetails { ..ash, name: "Elm" } },
    Correction { ..new_contact, to: SchoolDetails { ..ash, town: "Newtown", contact: "Head" } },
    Correction { ..new_contact, turn: :first },
  )
  expect broken_rule("mia", db => force_correction(edit db, "mia", correction)) is none
  expect broken_rule("ann", db => force_correction(edit db, "ann", correction))
    == "a recruiter corrects only a contact that they see"
  expect broken_rule("bo", db => force_correction(edit db, "bo", new_contact)) == out_of_order
}

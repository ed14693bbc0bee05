// Who may see and do what. Queries and mutations get their rows from these functions, and don't
// test the user themselves.
import calls
import server/backend { User }
import server/private_rows
import ../share/course { Course }
import ../share/progress { Progress, Step, Turn }
import ../share/school_details { Correction, School }
import ./records { Country, Entry, Place, max_notes }
import ./roles
import ./state { Actor, State }

// ## Countries and places

// What NOTES.md says that each person may see, in terms of the saved rows alone.
pub spec fn may_see_country(db: State, user: User, code: Str) -> Bool {
  db.countries.row(code) is not none and (user.role >= 1 or db.postings.row(user.id) == code)
}

pub spec fn may_see_sample(db: State, user: User, code: Str) -> Bool {
  user.role >= 1
    or (db.postings.row(user.id) == code and db.countries.row(code)?.sample == some(:released))
}

// A table lists each of its rows once, in the order of their keys.
pub spec fn visible_codes(db: State, user: User) -> [Text] {
  db.countries.entries().map(row => row.0).filter(code => may_see_country(db, user, code))
}

pub spec fn place_rows(db: State, code: Str) -> [((Text, Int), Place)] {
  db.places.entries().filter(row => row.0.0 == code)
}

pub spec fn visible_places(db: State, user: User, code: Str) -> [(Int, Place)] {
  if may_see_sample(db, user, code) {
    place_rows(db, code).map(row => (row.0.1, row.1))
  } else {
    []
  }
}

pub proof fn each_place_is_listed(db: State, user: User, code: Str, number: Int) {
  require may_see_sample(db, user, code) and db.places.row((code, number)) is not none

  claim visible_places(db, user, code).any(it => it.0 == number)
}

// The codes of the countries that `user` may see.
pub fn country_codes(db: State, user: User) -> List<Text> {
  claim result == visible_codes(db, user)

  // A recruiter is never told of another country.
  claim user.role >= 1 or every code in result { db.postings.row(user.id) == code }

  db.countries.all().keys().filter(code => db.actor(user.id, user.role, code) != :outsider)
}

// Another country's recruiter gets the same refusal as for a country that doesn't exist.
pub fn country(db: State, user: User, code: Str) -> Country {
  claim succeeds == may_see_country(db, user, code)
  claim if succeeds { db.countries.row(code) == result }

  if db.actor(user.id, user.role, code) != :outsider and db.countries.get(code) is some(found) {
    return found
  }

  fail calls.not_found("That country isn't in your book.")
}

// A draft may be drawn again, and its original schools could then be substitutes. So recruiters
// have to wait for its release.
table may_see_places(actor: Actor, is_released: Bool) -> Bool {
  :agency    | _    => true
  :recruiter | true => true
  _          | _    => false
}

fn sees_places(db: State, user: User, code: Str) -> Bool {
  may_see_places(db.actor(user.id, user.role, code), db.is_released(code))
}

// A country's places, each with its number, in order.
pub fn places(db: State, user: User, code: Str) -> List<(Int, Place)> {
  claim result == visible_places(db, user, code)

  // No place is left out, made up or given twice.
  claim every (number, found) in result { db.places.row((code, number)) == found }
  claim every i in 1..result.size { result[i - 1].0 < result[i].0 }
  claim every number: Int {
    result.any(it => it.0 == number)
      == (may_see_sample(db, user, code) and db.places.row((code, number)) is not none)
  }

  if not sees_places(db, user, code) { return [] }
  rows = db.places.all().under(code).to_list()
  proof same_members_sorted(rows, place_rows(db, code), (a, b) => a.0 < b.0)
  rows.map(row => (row.0.1, row.1))
}

pub fn place(db: State, user: User, code: Str, number: Int) -> Place {
  claim succeeds == (may_see_sample(db, user, code) and db.places.row((code, number)) is not none)
  claim if succeeds { db.places.row((code, number)) == result }

  if sees_places(db, user, code) and db.places.get((code, number)) is some(found) { return found }
  fail calls.not_found("That place isn't in your book.")
}

// ## Sealed substitutes

// What NOTES.md says that a recruiter may see, in terms of the saved rows alone.
spec fn is_shown_to_recruiter(db: State, user_id: Str, code: Str, number: Int, turn: Turn) -> Bool {
  db.postings.row(user_id) == code
    and db.countries.row(code)?.sample == some(:released)
    and db.places.row((code, number)) is some(its_place)
    and its_place.progress.reveals(turn)
}

spec fn may_see_school(db: State, user: User, code: Str, number: Int, turn: Turn) -> Bool {
  if user.role >= 1 {
    db.places.row((code, number)) is not none
  } else {
    is_shown_to_recruiter(db, user.id, code, number, turn)
  }
}

pub spec fn visible_school(db: State, user: User, code: Str, number: Int, turn: Turn) -> School? {
  if not may_see_school(db, user, code, number, turn) { return none }
  saved_school(db, code, number, turn)
}

// The school that was uploaded, with the details from its latest correction if it has one.
pub spec fn saved_school(db: State, code: Str, number: Int, turn: Turn) -> School? {
  stored = try db.lineups.row((code, number))
  lineup = try stored.read(private_rows.read_as(code))
  uploaded = match turn {
    :original => lineup.original
    :first => lineup.first
    :second => lineup.second
  }

  index = db.latest_corrections.row((code, number, Int(turn))) else return uploaded
  latest = try (try db.entries.row((code, number, index))).read(private_rows.read_as(code))
  correction = try latest.correction
  if correction.turn != turn { return none }
  details = correction.to
  School { ..uploaded, name: details.name, town: details.town, contact: details.contact }
}

// `user` sees this school and those ahead of it. It's none if they don't see the place.
fn last_seen(db: State, user: User, code: Str, number: Int) -> Turn? {
  progress = try db.places.read((code, number), found => found.progress)
  if not sees_places(db, user, code) { return none }
  if roles.is_agency(user.role) { :second } else { progress.last_revealed() }
}

// Returns none while the school is sealed. There's no other way to a school's details.
pub fn school(db: State, user: User, code: Str, number: Int, turn: Turn) -> School? {
  claim result == visible_school(db, user, code, number, turn)

  if Int(turn) > Int(try last_seen(db, user, code, number)) { return none }
  db.school(code, number, turn)
}

pub spec fn visible_entry(db: State, user: User, code: Str, number: Int, index: Int) -> Entry? {
  stored = try db.entries.row((code, number, index))
  saved = try stored.read(private_rows.read_as(code))
  if not may_see_school(db, user, code, number, saved.turn()) { return none }
  if may_see_school(db, user, code, number, :second) { return saved }
  saved.up_to(if may_see_school(db, user, code, number, :first) { :first } else { :original })
}

// A note may name its school. So if a substitute is sealed again, its entries are too, and so is
// its status in the entries about other schools.
pub fn entry(db: State, user: User, code: Str, number: Int, index: Int) -> Entry? {
  claim if result is some(shown) {
    user.role >= 1 or is_shown_to_recruiter(db, user.id, code, number, shown.turn())
  }

  // Nothing else is hidden, and what's shown is what was saved.
  claim result == visible_entry(db, user, code, number, index)

  // The harm, without `Entry.turn`: a recruiter reads what was logged for a substitute that's
  // sealed.
  claim if user.role < 1 and result is some(shown) and shown.is_a_step() {
    every turn: Turn {
      if shown.is_about(turn) { is_shown_to_recruiter(db, user.id, code, number, turn) }
    }
  }

  // Or learns from another school's entry how such a substitute had answered.
  claim if user.role < 1 and result is some(shown) {
    every turn: Turn {
      is_shown_to_recruiter(db, user.id, code, number, turn)
        or (shown.from.status(turn) is :not_invited and shown.to.status(turn) is :not_invited)
    }
  }

  stored = try db.entries.get((code, number, index))
  found = try stored.read(private_rows.read_as(code))
  last = try last_seen(db, user, code, number)
  if Int(found.turn()) <= Int(last) { found.up_to(last) } else { none }
}

// The keys of one place's entries, in order.
pub spec fn entry_keys(db: State, code: Str, number: Int) -> [(Text, Int, Int)] {
  db.entries.entries().map(row => row.0).filter(key => key.0 == code and key.1 == number)
}

pub spec fn visible_history(db: State, user: User, code: Str, number: Int) -> [Entry] {
  entry_keys(db, code, number).filter_map(key => visible_entry(db, user, code, number, key.2))
}

// The entries of a place that `user` may see, oldest first.
pub fn history(db: State, user: User, code: Str, number: Int) -> List<Entry> {
  claim result == visible_history(db, user, code, number)

  keys = db.entries.all().under((code, number)).keys()
  proof same_members_sorted(keys, entry_keys(db, code, number), (a, b) => a < b)
  keys.filter_map(key => entry(db, user, code, number, key.2))
}

pub spec fn visible_histories(db: State, user: User, code: Str) -> [[Entry]] {
  visible_places(db, user, code).map(((number, _)) => visible_history(db, user, code, number))
}

// Each place's history, in the order of `places`.
pub fn histories(db: State, user: User, code: Str) -> List<List<Entry>> {
  claim result == visible_histories(db, user, code)

  places(db, user, code).map(((number, _)) => history(db, user, code, number))
}

// ## Steps

// Who may take which step, as NOTES.md has it.
pub spec fn may_take(
  db: State,
  user: User,
  code: Str,
  course: Course,
  step: Step,
  now: Moment,
) -> Bool {
  country = db.countries.row(code) else return false
  if country.sample is not :released { return false }
  if user.role >= 1 {
    if step is :exclude { return course.progress.original is not :refused | :withdrawn }
    return step is :note | :correct | :take_back | :restore | :grant | :decline
  }

  if db.postings.row(user.id) != code { return false }
  changes_a_drop_out = course.before_last_move() is some(before) and Turn.all.any(turn => {
    (was, now_is) = (before.status(turn), course.progress.status(turn))
    was != now_is and (was is :refused | :withdrawn or now_is is :refused | :withdrawn)
  })

  match step {
    :note | :correct => true
    :invite | :agree | :refuse | :withdraw => not country.is_closed(now)
    :ask_exclusion | :ask_original_back | :ask_first_back | :ask_second_back | :cancel =>
      not country.is_closed(now)
    :take_back => not country.is_closed(now) and not changes_a_drop_out
    :exclude | :restore | :grant | :decline => false
  }
}

pub fn may_write_note(db: State, user: User) -> Bool {
  roles.is_agency(user.role) or db.note_count(user.id) < max_notes
}

// This is only about which details change. Whoever may add a note may correct a school they see.
pub fn may_correct(user: User, correction: Correction) -> Bool {
  Correction { from, to, .. } = correction
  roles.is_agency(user.role) or (to.name == from.name and to.town == from.town)
}

// Whether a screen should have a button for this step.
pub fn offers(db: State, user: User, code: Str, course: Course, step: Step, now: Moment) -> Bool {
  course.after(step) is not none and refusal_in(db, user, code, course, step, now) is none
}

// Returns why `user` may not take this step, or none if they may.
pub fn refusal_in(
  db: State,
  user: User,
  code: Str,
  course: Course,
  step: Step,
  now: Moment,
) -> Str? {
  claim (result is none) == may_take(db, user, code, course, step, now)

  if not db.is_released(code) { return "This sample hasn't been released." }
  step_refusal(db.actor(user.id, user.role, code), course, step, db.is_closed(code, now))
}

pub fn step_refusal(actor: Actor, course: Course, step: Step, is_closed: Bool) -> Str? {
  spec from = course.progress
  claim if actor is :outsider { result is not none }
  claim if step is :invite | :agree | :refuse | :withdraw | :cancel or step.request() is not none {
    (result is none) == (actor is :recruiter and not is_closed)
  }

  claim if step is :grant | :decline { (result is none) == (actor is :agency) }

  // A recruiter can never undo a drop-out, so can't look at a substitute and then go back. Nor can
  // they lift a rate by removing a hard place, or move one after the last day. That's what
  // `not_met_is_beyond_saving` takes as given.
  claim if actor is :recruiter and result is none and course.after(step)?.progress is some(next) {
    from.could_lead_to(next) and (not is_closed or next == from)
  }

  // Nor can they take back a comeback, which would make its school a drop-out again.
  claim if actor is :recruiter and result is none and step is :take_back {
    course.after(step)?.progress is not some(next) or next.could_lead_to(from)
  }

  progress = course.progress
  if actor is :agency and step is :exclude and progress.original.has_dropped_out() {
    return drop_out_stays
  }

  before = course.before_last_move() else progress
  (undoes_drop_out, undoes_comeback) =
    (loses_a_drop_out(progress, before), loses_a_drop_out(before, progress))
  step_rules(actor, step, is_closed, undoes_drop_out, undoes_comeback)
}

fn loses_a_drop_out(from: Progress, to: Progress) -> Bool {
  Turn.all.any(turn => from.status(turn).has_dropped_out() and to.status(turn) != from.status(turn))
}

// The first row that matches wins.
table step_rules(
  actor: Actor,
  step: Step,
  is_closed: Bool,
  undoes_drop_out: Bool,
  undoes_comeback: Bool,
) -> Str? {
  :outsider  | _                                  | _    | _    | _    => "That place isn't in your book."
  _          | :note or :correct                  | _    | _    | _    => none
  :agency    | :take_back or :exclude or :restore | _    | _    | _    => none
  :agency    | :grant or :decline                 | _    | _    | _    => none
  :agency    | _                                  | _    | _    | _    => only_recruiters
  :recruiter | :grant or :decline                 | _    | _    | _    => only_agency_decides
  :recruiter | :exclude or :restore               | _    | _    | _    => only_agency_excludes
  :recruiter | _                                  | true | _    | _    => has_ended
  :recruiter | :take_back                         | _    | true | _    => only_agency_reopens
  :recruiter | :take_back                         | _    | _    | true => only_agency_undoes_comebacks
  :recruiter | _                                  | _    | _    | _    => none
}

const only_recruiters =
  "Only the country's recruiters log invitations and answers, or make and cancel requests."

const only_agency_decides = "Only the agency grants or declines a request."
const only_agency_excludes = "Only the agency decides whether a place is eligible."
const drop_out_stays = "The original school has dropped out, so this place has to stay in the rates. If that school was ineligible, take back the place's steps first."

const only_agency_reopens = "Only the agency can take back a refusal or a withdrawal."
const only_agency_undoes_comebacks = "Only the agency can take back a comeback."
const has_ended = "Recruiting has ended in this country. Ask the agency if you need more time."

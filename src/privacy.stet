// Proves rule 1 of the queries themselves: what a recruiter is sent doesn't depend on
// anything that's hidden from them, even through a count, an order or a refusal. Nothing calls this
// code.
part privacy_lemmas

import extra/data_table { Query }
import server/backend { Now, User }
import server/private_rows { Private }
import ../share/course { Course }
import ../share/progress { Step, Turn }
import ../share/tally { Basis }
import ./access
import ./account
import ./activity
import ./book
import ./countries
import ./participation
import ./places
import ./records { Country, Entry, Lineup, Place }
import ./report
import ./samples
import ./sheets
import ./state { EntryKey, State }
import ./survey

// Two states that differ only in what's hidden from a recruiter. Anything that the claim leaves out
// may differ: other countries and their people, a draft, sealed schools, and what was logged for
// those.
pub type Worlds { ours: State, theirs: State, user: User }
  claim @user.role < 1 and look_alike(@ours, @theirs, @user)

spec fn look_alike(db: State, other: State, user: User) -> Bool {
  identical(db.survey, other.survey)
    and db.names.row(user.id) == other.names.row(user.id)
    and db.postings.row(user.id) == other.postings.row(user.id)
    and every code: Text {
      if db.postings.row(user.id) == code { is_same_country(db, other, user, code) }
    }
}

spec fn is_same_country(db: State, other: State, user: User, code: Str) -> Bool {
  identical(db.countries.row(code), other.countries.row(code))
    and (db.countries.row(code)?.sample != some(:released)
      or every number: Int { is_same_place(db, other, user, code, number) })
}

spec fn is_same_place(db: State, other: State, user: User, code: Str, number: Int) -> Bool {
  identical(db.places.row((code, number)), other.places.row((code, number)))
    and (every turn: Turn {
      identical(
        access.visible_school(db, user, code, number, turn),
        access.visible_school(other, user, code, number, turn),
      )
    })
    and every index: Int { is_same_entry(db, other, user, code, number, index) }
}

// A sealed entry may say anything, but it has to be there, since a place's bookmark counts it.
spec fn is_same_entry(
  db: State,
  other: State,
  user: User,
  code: Str,
  number: Int,
  index: Int,
) -> Bool {
  key = (code, number, index)
  shown = access.visible_entry(db, user, code, number, index)
  (db.entries.row(key) is none) == (other.entries.row(key) is none)
    and identical(shown, access.visible_entry(other, user, code, number, index))
    and (shown is not some(entry)
      or db.names.row(entry.author_id) == other.names.row(entry.author_id))
}

// ## The secrets
// If `look_alike` asked too much, the proofs below would be about less than they seem. So these
// make Worlds by changing the saved rows themselves.

// Any two lineups that agree on the schools whose turn has come, or that have been invited.
pub fn with_other_substitutes(
  db: State,
  user: User,
  code: Text,
  number: Int,
  lineup: Lineup,
  other: Lineup,
) -> Worlds? {
  progress = (try db.places.get((code, number))).progress
  if user.role >= 1 or lineup.original != other.original { return none }
  is_first_known = progress.original is :refused | :withdrawn or progress.first != :not_invited
  is_second_known = progress.second != :not_invited
    or (progress.original is :refused | :withdrawn and progress.first is :refused | :withdrawn)
  if is_first_known and lineup.first != other.first { return none }
  if is_second_known and lineup.second != other.second { return none }
  var ours = copy db, theirs = copy db
  ours.lineups.put((code, number), Private(code, lineup))
  theirs.lineups.put((code, number), Private(code, other))
  Worlds { ours, theirs, user }
}

// Any two entries about substitutes that are sealed.
pub fn with_other_sealed_entry(
  db: State,
  user: User,
  key: EntryKey,
  entry: Entry,
  other: Entry,
) -> Worlds? {
  progress = (try db.places.get((key.0, key.1))).progress
  if user.role >= 1 or progress.reveals(entry.turn()) or progress.reveals(other.turn()) {
    return none
  }

  var ours = copy db, theirs = copy db
  ours.entries.put(key, Private(key.0, entry))
  theirs.entries.put(key, Private(key.0, other))

  // A school's details may come from an entry, but only from one that's about that school.
  prove every place: (Text, Int) {
    every turn: Turn {
      access.visible_school(ours, user, place.0, place.1, turn)
        == access.visible_school(theirs, user, place.0, place.1, turn)
    }
  }

  Worlds { ours, theirs, user }
}

// A sealed substitute that has been corrected in any of its place's entries, or never.
pub fn with_other_sealed_correction(db: State, user: User, key: EntryKey, turn: Turn) -> Worlds? {
  (code, number, index) = key
  if user.role >= 1 or (try db.places.get((code, number))).progress.reveals(turn) { return none }
  var ours = copy db, theirs = copy db
  ours.latest_corrections.remove((code, number, Int(turn)))
  theirs.latest_corrections.put((code, number, Int(turn)), index)
  Worlds { ours, theirs, user }
}

// Any place, with its schools and an entry, that's added or replaced in a draft or in another
// country.
pub fn with_other_place(
  db: State,
  user: User,
  key: EntryKey,
  place: Place,
  lineup: Lineup,
  entry: Entry,
) -> Worlds? {
  (code, number, _) = key
  if user.role >= 1 or (db.postings.get(user.id) == code and db.is_released(code)) { return none }
  var theirs = copy db
  theirs.places.put((code, number), place)
  theirs.lineups.put((code, number), Private(code, lineup))
  theirs.entries.put(key, Private(code, entry))
  Worlds { ours: copy db, theirs, user }
}

// Any other country that's added or changed, and anyone else who is moved to it.
pub fn with_other_country(
  db: State,
  user: User,
  code: Text,
  country: Country,
  recruiter_id: Text,
) -> Worlds? {
  if user.role >= 1 or db.postings.get(user.id) == code or recruiter_id == user.id { return none }
  var theirs = copy db
  theirs.countries.put(code, country)
  theirs.postings.put(recruiter_id, code)
  Worlds { ours: copy db, theirs, user }
}

// ## The queries
// Add a function here for each new query that takes a `User`.

type Outcome<T, E> = replied(T) | refused(E)

fn outcome<T, E>(db: State, query: fn(State) -> T fails E) -> Outcome<T, E> {
  :replied(query(db) catch refusal { return :refused(refusal) })
}

// Whether the query gives the same reply in both worlds, or else the same refusal.
fn Worlds.answer_alike<T, E>(self, query: fn(State) -> T fails E) -> ProofOnly<Bool> {
  (ours, theirs) = (outcome(@ours, query), outcome(@theirs, query))
  proof_only(identical(ours, theirs))
}

pub fn Worlds.me(self) -> ProofOnly<Bool> fails nothing {
  claim result

  @answer_alike(db => account.me(@user, db))
}

pub fn Worlds.settings(self) -> ProofOnly<Bool> fails nothing {
  claim result

  @answer_alike(db => survey.settings(@user, db))
}

pub fn Worlds.countries(self) -> ProofOnly<Bool> fails nothing {
  claim result

  proof same_codes(@ours, @theirs, @user)
  @answer_alike(db => countries.list(@user, db))
}

pub fn Worlds.heading(self, now: Now, code: Text) -> ProofOnly<Bool> fails nothing {
  claim result

  @answer_alike(db => countries.heading(@user, db, now, code))
}

pub fn Worlds.sample(self, code: Text) -> ProofOnly<Bool> fails nothing {
  claim result

  @answer_alike(db => samples.list(@user, db, code))
}

pub fn Worlds.book(self, now: Now, code: Text) -> ProofOnly<Bool> fails nothing {
  claim result

  proof same_places(@ours, @theirs, @user, code)
  proof same_schools(@ours, @theirs, @user, code)
  proof same_offers(@ours, @theirs, @user, now, code)
  @answer_alike(db => book.rows(@user, db, now, code))
}

pub fn Worlds.place(self, now: Now, code: Text, number: Int, page: Int) -> ProofOnly<Bool>
    fails nothing {
  claim result

  proof same_schools(@ours, @theirs, @user, code)
  proof same_shown_history(@ours, @theirs, @user, code, number)
  proof same_offers(@ours, @theirs, @user, now, code)
  @answer_alike(db => places.one(@user, db, now, code, number, page))
}

pub fn Worlds.activity(self, code: Text, query: Query) -> ProofOnly<Bool> fails nothing {
  claim result

  proof same_activity(@ours, @theirs, @user, code)
  @answer_alike(db => activity.of_country(@user, db, code, query))
}

pub fn Worlds.overview(self, now: Now, basis: Basis) -> ProofOnly<Bool> fails nothing {
  claim result

  proof same_codes(@ours, @theirs, @user)
  proof same_own_places(@ours, @theirs, @user)
  @answer_alike(db => participation.overview(@user, db, now, basis))
}

pub fn Worlds.report(self, now: Now, code: Text, basis: Basis) -> ProofOnly<Bool> fails nothing {
  claim result

  proof same_places(@ours, @theirs, @user, code)
  proof same_histories(@ours, @theirs, @user, code)
  @answer_alike(db => report.of_country(@user, db, now, code, basis))
}

pub fn Worlds.sheet_of_rates(self, now: Now) -> ProofOnly<Bool> fails nothing {
  claim result

  proof same_rate_rows(@ours, @theirs, @user, now)
  @answer_alike(db => sheets.rates(@user, db, now))
}

pub fn Worlds.sheet_of_schools(self, now: Now, code: Text) -> ProofOnly<Bool> fails nothing {
  claim result

  proof same_school_rows(@ours, @theirs, @user, now, code)
  @answer_alike(db => sheets.schools(@user, db, now, code))
}

// Who may see and do what. Queries and mutations get their rows from these functions, and don't
// test the user themselves.
import calls
import server/backend { User }
import server/private_rows
import ../share/progress { Turn }
import ./records { Country, Place, School }
import ./state { Actor, State }

// The codes of the countries that `user` may see.
pub fn country_codes(db: State, user: User) -> List<Text> {
  db.countries.all().keys().filter(code => db.actor(user.id, user.role, code) != :outsider)
}

// Another country's recruiter gets the same refusal as for a country that doesn't exist.
pub fn country(db: State, user: User, code: Str) -> Country {
  claim if succeeds { db.actor(user.id, user.role, code) != :outsider }

  if db.actor(user.id, user.role, code) != :outsider and db.countries.get(code) is some(found) {
    return found
  }

  fail calls.not_found("That country isn't in your book.")
}

// A draft may be drawn again, and its original schools could then be substitutes. So recruiters
// have to wait for its release.
table may_see_places(actor: Actor, is_released: Bool) -> Bool {
  :agency    | _    => true
  :recruiter | true => true
  _          | _    => false
}

fn sees_places(db: State, user: User, code: Str) -> Bool {
  may_see_places(db.actor(user.id, user.role, code), db.is_released(code))
}

// A country's places, each with its number, in order.
pub fn places(db: State, user: User, code: Str) -> List<(Int, Place)> {
  claim if db.actor(user.id, user.role, code) is :outsider { result.is_empty() }

  if not sees_places(db, user, code) { return [] }
  db.places.all().under(code).map(row => (row.key().1, row.value()))
}

// Returns none while the school is sealed. There's no other way to a school's name.
pub fn school(db: State, user: User, code: Str, number: Int, turn: Turn) -> School? {
  claim if result is not none and user.role < 1 {
    db.postings.row(user.id) == code
      and db.countries.row(code)?.sample == some(:released)
      and db.places.row((code, number)) is some(its_place)
      and its_place.progress.reveals(turn)
  }

  if not sees_places(db, user, code) { return none }
  progress = (try db.places.get((code, number))).progress
  if db.actor(user.id, user.role, code) != :agency and not progress.reveals(turn) { return none }
  stored = try db.lineups.get((code, number))
  (try stored.read(private_rows.read_as(code))).school(turn)
}

// Who may see and do what. Queries and mutations get their rows from these functions, and don't
// test the user themselves.
import server/backend { User }
import ./state { State }

// The codes of the countries that `user` may see.
pub fn country_codes(db: State, user: User) -> List<Text> {
  db.countries.all().keys().filter(code => db.actor(user.id, user.role, code) != :outsider)
}

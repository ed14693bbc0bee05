// Who may see and do what. Queries and mutations get their rows from these functions, and don't
// test the user themselves.
import server/backend { User }
import ./roles
import ./state { State }

// The codes of the countries that `user` may see.
pub fn country_codes(db: State, user: User) -> List<Text> {
  if roles.is_agency(user.role) { db.countries.all().keys() } else { [] }
}

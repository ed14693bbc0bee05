// Signing in, and a user's own account.
import calls
import server/backend { Password, Session, User }
import ./records
import ./roles
import ./roles { Role }
import ./state { database, State }

pub type UserName = records.UserName

pub fn name_of(db: State, user_id: Str) -> Text { db.names.get(user_id) else "" }

// They may keep the name that they have, even if an earlier release gave it to someone else too.
pub fn may_have_name(db: State, user_id: Str, name: Str) -> Bool {
  db.names.get(user_id) == name or not db.is_name_taken(name, user_id)
}

pub const name_is_taken =
  "Another account has that name. Add something to tell them apart, such as a country."

pub data Me { name: Text, is_agency: Bool, is_admin: Bool }

export query me(user: User, db: State) -> Me {
  Me {
    name: name_of(db, user.id),
    is_agency: roles.is_agency(user.role),
    is_admin: user.role >= Role.admin.rank(),
  }
}

// Everyone joins by invitation, in people.stet. The page never calls this, and it's here only so
// that a call to join is refused with the reason.
export mutation join(
  edit session: Session,
  name: UserName,
  email: Text,
  password: Password,
  code: Text?,
) by anyone {
  safe to repeat

  // Without these, a call would be refused for its fields or for a session that has ended instead.
  _ = (session, name, email, password, code)
  fail calls.forbidden("You need an invitation to join.")
}

export mutation sign_in(edit session: Session, email: Text, password: Password) by anyone {
  safe to repeat

  backend.sign_in(edit session, email, password, database)
}

export mutation change_password(
  edit session: Session,
  user: User,
  old_password: Password,
  new_password: Password,
) {
  backend.change_password(edit session, user, old_password, new_password, database, (_, _) => {})
}

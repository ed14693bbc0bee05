// What the agency does to other people's accounts. Each can change those of a lower rank, and
// admins can also demote or disable each other. Nobody can change their own, so an admin is always
// left.
//
// Nothing here sets a password or an address, since whoever can do that can sign in as anyone, and
// read what's private to them. People choose their own passwords, by a link that's mailed to them.
import calls { Edit }
import server/backend { After, Staff, Tx }
import server/members
import server/password_reset
import ./account
import ./account { UserName }
import ./account_mail
import ./roles
import ./roles { Role }
import ./state { database, State }

// If the role went to whoever joined first, a stranger could take over a new server. If no admin
// can sign in, a new ADMIN_EMAIL adds another, who can then disable the old ones.
pub fn add_first_admin() {
  members.add_admin_from_env_with(
    "ADMIN_EMAIL",
    "ADMIN_PASSWORD",
    database,
    Role.admin.rank(),
    (draft, admin) => {
      draft.state.names.insert(admin.id, free_admin_name(draft.state, admin.id))
    },
  )
}

fn free_admin_name(db: State, admin_id: Str) -> UserName {
  claim not db.is_name_taken(result, admin_id)

  var name = "Admin", number = 1
  while db.is_name_taken(name, admin_id) {
    number += 1
    name = "Admin {number}"
  }

  name
}

pub data Person {
  key id: Text,
  name: Text,
  email: Text,
  role: Role,
  country_code: Text?,
  is_invited: Bool,
  is_disabled: Bool,
  may_change: Bool,
}

export query list(staff: Staff) -> List<Person> {
  database.members().list().items.map(member => Person {
    id: member.id,
    name: account.name_of(database.state(), member.id),
    email: member.name,
    role: roles.with_rank(member.role),
    country_code: database.state().postings.get(member.id),
    is_invited: member.invited,
    is_disabled: member.disabled,
    may_change: member.role < staff.role
      or (member.role == staff.role and staff.role >= Role.admin.rank() and member.id != staff.id),
  })
}

// Adds a member, and mails them a link. Until they've used it, inviting them again sends a new one.
// Checking the mail settings needs a port, which a transaction can't use. So this returns `After`,
// and Invitation's `save` is the transaction.
export mutation invite(
  _: Staff,
  name: UserName,
  email: Text,
  role: Role,
  country_code: Text?,
) -> After<Invitation, ()> {
  account_mail.check_can_send()
  After(Invitation { name, email, role, country_code })
}

data Invitation { name: UserName, email: Text, role: Role, country_code: Text? }

Invitation is backend.Change {
  fn save(self, staff: Staff, edit db: State, edit tx: Tx) {
    if @role is not :recruiter { roles.check_at_least(staff.role, :admin) }
    member = password_reset.invite(edit tx, @email, members.as_staff(staff), database)
    members.set_role(edit tx, member.id, @role.rank(), members.as_staff(staff), database)
    check_has_not_logged(db, member.id)
    if not account.may_have_name(db, member.id, @name) {
      fail calls.invalid(account.name_is_taken, field: "name")
    }

    db.names.put(member.id, @name)
    post(edit db, member.id, if @role is :recruiter { @country_code } else { none })
  }
}

// Moves a recruiter to another country, or to none.
export mutation set_country(
  _: Staff,
  edit db: State,
  edit tx: Tx,
  id: Text,
  country_code: Edit<Text?>,
) -> Text? {
  member = tx.members.get(id) else fail calls.not_found("That person's account has been removed.")
  if roles.is_agency(member.role) { fail calls.invalid("Only a recruiter has a country.") }
  new_code = country_code.over(db.postings.get(id))
  post(edit db, id, new_code)
  new_code
}

fn post(edit db: State, id: Str, country_code: Text?) {
  code = country_code else return db.postings.remove(id)
  if not db.countries.has(code) { fail calls.invalid("That country has been removed.") }
  db.postings.put(id, code)
}

// Removes someone who hasn't accepted, which ends their link and frees their address.
export mutation withdraw(staff: Staff, edit db: State, edit tx: Tx, id: Text) {
  members.withdraw_invitation(edit tx, id, members.as_staff(staff), database)
  check_has_not_logged(db, id)
  db.names.remove(id)
  db.postings.remove(id)
}

// Someone who hasn't accepted can't have logged anything, but only the accounts' library knows
// that.
fn check_has_not_logged(db: State, id: Str) {
  if db.has_logged(id) {
    fail calls.invalid("Their name is in a place's history, so it has to stay.")
  }
}

// The agency sees the substitutes, so someone who joins it doesn't keep a country to go back to.
export mutation set_role(staff: Staff, edit db: State, edit tx: Tx, id: Text, role: Role) {
  roles.check_at_least(staff.role, :admin)
  members.set_role(edit tx, id, role.rank(), members.as_staff(staff), database)
  if role is not :recruiter { db.postings.remove(id) }
}

// For someone who has left. They're signed out and can't sign in, and their rows stay.
export mutation set_disabled(
  staff: Staff,
  edit _db: State,
  edit tx: Tx,
  id: Text,
  is_disabled: Bool,
) {
  if is_disabled {
    members.disable(edit tx, id, members.as_staff(staff), database)
  } else {
    members.enable(edit tx, id, members.as_staff(staff), database)
  }
}

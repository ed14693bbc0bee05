// The agency's list of accounts. For anyone else the query is refused, and they get the error page.
import fields
import icons { Icon }
import extra/data_table
import widgets/dialog
import widgets/menus
import ../../src/account
import ../../src/countries { ListedCountry }
import ../../src/people { Person }
import ../../src/roles { Role }
import ./layout { Shell }
import ./people_forms { CountryDialog, InviteDialog, role_title }

data PersonRow { name: Text, role: Text, country: Text, person: Person }

PersonRow is fields.Fields

view PeopleScreen() at "/people" in Shell {
  live everyone = await Server.people.list()
  live me = await Server.account.me()
  live all_countries = await Server.countries.list()
  live rows = @everyone.map(person => row_for(person, @all_countries))
  live columns = [
    data_table.column("name", "Name", also_shows: ["person.email"]),
    data_table.column("role", "Role", filter: true),
    data_table.column("country", "Country", filter: true, cell_class: "country"),
    data_table.actions_column("Changes"),
  ]
  live table = data_table.table(@rows, row => row.person.id, @columns, default_sort: "name")
  var is_inviting = false
  var moving_id: Text? = none

  <title>"People"</title>
  <header>
    <hgroup>
      <h1>"People"</h1>
      <p>"A recruiter sees one country. Methodologists and admins see every school."</p>
    </hgroup>
    <button class="primary" on.click={@is_inviting = true}>
      <Icon name={icons.user_plus}/>
      "Invite someone"
    </button>
  </header>
  <data_table.DataTable table={@table} label="People">
    view cell(row, field) {
      match field {
        "name" => <PersonName person={row.person}/>
        "actions" => {
          <PersonMenu
            person={row.person}
            is_admin={@me.is_admin}
            on.move={@moving_id = row.person.id}
          />
        }
        else => "{@table.cell_text(row, field)}"
      }
    }
  </data_table.DataTable>
  if @is_inviting {
    <InviteDialog choices={@all_countries} is_admin={@me.is_admin} on.close={@is_inviting = false}/>
  }
  if @everyone.first_where(person => person.id == @moving_id) is some(person) {
    <CountryDialog person={person} choices={@all_countries} on.close={@moving_id = none}/>
  }
}

fn row_for(person: Person, all_countries: [ListedCountry]) -> PersonRow {
  posted_to = all_countries.first_where(country => country.code == person.country_code)
  country = if person.role is :recruiter {
    posted_to?.name else "None yet"
  } else {
    "All countries"
  }

  PersonRow { name: person.name, role: role_title(person.role), country, person }
}

view PersonName(person: Person) {
  <div class="two-lines">
    <span>
      {person.name}
      if person.is_invited { " " <span class="badge">"Invited"</span> }
      if person.is_disabled { " " <span class="badge danger">"Disabled"</span> }
    </span>
    <small class="muted">{person.email}</small>
  </div>
}

view PersonMenu(person: Person, is_admin: Bool, on.move) {
  action change_role(role: Role) {
    skip if running

    question = "Change {person.name}'s role to {role.name}?"
    if await dialog.confirm(question, detail: role_warning(role), accept: "Change the role") {
      await Server.people.set_role(person.id, role)
    }
  }

  if not person.may_change { return }
  <menus.Menu class="ghost icon" aria-label="Change {person.email}">
    view label() { <Icon name={icons.ellipsis}/> }
    if person.role is :recruiter {
      <menus.MenuItem on.click={on.move()}>"Choose a country"</menus.MenuItem>
    }
    for role in Role.all.filter(it => is_admin and it != person.role) key role {
      <menus.MenuItem on.click={change_role(role)}>"Make {role.name}"</menus.MenuItem>
    }
    <menus.MenuItem on.click={Server.people.set_disabled(person.id, not person.is_disabled)}>
      if person.is_disabled { "Enable" } else { "Disable" }
    </menus.MenuItem>
    if person.is_invited {
      <menus.MenuItem on.click={Server.people.withdraw(person.id)}>
        "Withdraw the invitation"
      </menus.MenuItem>
    }
  </menus.Menu>
}

table role_warning(role: Role) -> Str {
  :recruiter     => "They may remember substitutes that they've seen."
  :methodologist => "They'll see every country, and every sealed substitute."
  :admin         => "They'll see every sealed substitute, and can demote any admin, including you."
}

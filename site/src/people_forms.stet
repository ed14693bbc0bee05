// The agency's forms for inviting someone, and for giving a recruiter a country.
import editing { Draft }
import widgets/dialog
import widgets/toasts
import ../../src/countries { ListedCountry }
import ../../src/people { Person }
import ../../src/roles { Role }
import ./layout { Field }

pub table role_title(role: Role) -> Str {
  :recruiter     => "Recruiter"
  :methodologist => "Methodologist"
  :admin         => "Admin"
}

pub view InviteDialog(choices: List<ListedCountry>, is_admin: Bool, on.close) {
  var role = Role.recruiter

  <dialog.Dialog aria-label="Invite someone" on.close={on.close()}>
    <form
      on.submit={
        await Server.people.invite(form)
        toasts.show("The invitation is on its way.", kind: :success)
        await on.close()
      }
    >
      <h2>"Invite someone"</h2>
      <Field label="Their name" name="name" required autocomplete="off" autofocus/>
      <Field label="Their email" name="email" type="email" required autocomplete="off"/>
      <label>
        "Their role"
        <select name="role" value={edit @role}>
          for choice in Role.all.filter(it => is_admin or it is :recruiter) key choice {
            <option value={choice}>{role_title(choice)}</option>
          }
        </select>
      </label>
      if @role is :recruiter {
        <label>
          "Their country"
          <select name="country_code"><CountryOptions choices={choices}/></select>
        </label>
      }
      if @role is :admin {
        <p class="muted">"An admin can demote or disable any other admin, including you."</p>
      }
      <footer>
        <button type="button" on.click={on.close()}>"Cancel"</button>
        <button class="primary">"Invite"</button>
      </footer>
    </form>
  </dialog.Dialog>
}

pub view CountryDialog(person: Person, choices: List<ListedCountry>, on.close) {
  var draft = Draft.of(person.country_code)

  <dialog.Dialog aria-label="Choose a country" on.close={on.close()}>
    <form
      edits={edit @draft}
      key={person.id}
      on.submit={
        await Server.people.set_country(person.id, form)
        await on.close()
      }
    >
      <h2>"Where does {person.name} recruit?"</h2>
      <label>
        "Their country"
        <select value={edit @draft}><CountryOptions choices={choices}/></select>
      </label>
      <footer>
        <button type="button" on.click={on.close()}>"Cancel"</button>
        <button class="primary">"Save"</button>
      </footer>
    </form>
  </dialog.Dialog>
}

view CountryOptions(choices: List<ListedCountry>) {
  <option value="">"None yet"</option>
  for country in choices { <option value={country.code}>{country.name}</option> }
}

// The agency's forms for a country's details.
import widgets/dialog
import ../../src/countries
import ./layout { Field }

const last_day_hint = "Optional. Recruiters can log steps until that day has ended everywhere."

pub view NewCountryDialog(on.close) {
  <dialog.Dialog aria-label="Add a country" on.close={on.close()}>
    <form
      on.submit={
        _ = await Server.countries.add(form)
        await on.close()
      }
    >
      <h2>"Add a country"</h2>
      <Field label="Name" name="name" required autocomplete="off" autofocus/>
      <Field label="Code" hint="Such as NOR. It can't be changed." name="code" required/>
      <Field label="Last day of recruiting" hint={last_day_hint} name="last_day" type="date"/>
      <footer>
        <button type="button" on.click={on.close()}>"Cancel"</button>
        <button class="primary">"Add"</button>
      </footer>
    </form>
  </dialog.Dialog>
}

// The agency's forms for a country's details.
import editing { Draft }
import router
import widgets/dialog
import ../../src/countries { Heading }
import ./layout { Field }

const last_day_hint = "Optional. Recruiters can log steps until that day has ended everywhere."

pub view NewCountryDialog(on.close) {
  <dialog.Dialog aria-label="Add a country" on.close={on.close()}>
    <form
      on.submit={
        code = await Server.countries.add(form)
        router.push("/countries/{code}/sample")
      }
    >
      <h2>"Add a country"</h2>
      <Field label="Name" name="name" required autocomplete="off" autofocus/>
      <Field label="Code" hint="Such as NOR. It can't be changed." name="code" required/>
      <Field label="Last day of recruiting" hint={last_day_hint} name="last_day" type="date"/>
      <footer>
        <button type="button" on.click={on.close()}>"Cancel"</button>
        <button class="primary">"Add"</button>
      </footer>
    </form>
  </dialog.Dialog>
}

pub view DetailsDialog(heading: Heading, on.close) {
  var draft = Draft.of(heading.details)

  <dialog.Dialog aria-label="Edit name and last day" on.close={on.close()}>
    <form
      edits={edit @draft}
      key={heading.code}
      on.submit={
        await Server.countries.update(heading.code, form)
        await on.close()
      }
    >
      <h2>"Edit name and last day"</h2>
      <Field label="Name" value={edit @draft.name} required/>
      <Field
        label="Last day of recruiting"
        hint={last_day_hint}
        type="date"
        value={edit @draft.last_day}
      />
      <footer>
        <button type="button" on.click={on.close()}>"Cancel"</button>
        <button class="primary">"Save"</button>
      </footer>
    </form>
  </dialog.Dialog>
}

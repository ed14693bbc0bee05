// The agency's form for the survey's title and standard.
import editing { Draft }
import widgets/dialog
import ../../src/survey { Settings }
import ./layout { Field }

pub view SurveyDialog(saved: Settings, on.close) {
  var draft = Draft.of(saved)

  <dialog.Dialog aria-label="Survey settings" on.close={on.close()}>
    <form
      edits={edit @draft}
      key={1}
      on.submit={
        await Server.survey.update(form)
        await on.close()
      }
    >
      <h2>"Survey settings"</h2>
      <Field label="Title" value={edit @draft.title} required/>
      <Field
        label="Target (%)"
        hint="The participation that each country has to reach."
        inputmode="numeric"
        value={edit @draft.standard.target}
        required
      />
      <Field
        label="Floor (%)"
        hint="What original schools have to reach alone, if substitutes are to make up the rest."
        inputmode="numeric"
        value={edit @draft.standard.floor}
        required
      />
      <footer>
        <button type="button" on.click={on.close()}>"Cancel"</button>
        <button class="primary">"Save"</button>
      </footer>
    </form>
  </dialog.Dialog>
}

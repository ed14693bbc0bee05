// The form for one step, which says what the step will do before it's logged.
import calls { Seen }
import ../../share/progress { Step }
import ../../share/reasons { Reason }
import ../../src/account { Me }
import ../../src/places { PlacePage }
import ../../src/steps
import ./entry_dialog { EntryDialog }
import ./step_wording { effect_of, title_for }

pub view StepDialog(place: PlacePage, step: Step, me: Me, on.save, on.close) {
  var opened = copy place
  var reason: Reason? = none

  <EntryDialog
    place={place}
    opened={@opened}
    step={step}
    title={title_for(@opened, step)}
    effect={effect_of(@opened, step)}
    me={me}
    on.send={
      // allow(unchecked-edit): no refresh changes `opened`.
      await Server.steps.log(Seen.of(@opened.bookmark), step, @reason, value)
    }
    on.save={on.save()}
    on.close={on.close()}
  >
    if step is :refuse | :withdraw {
      <label>
        "Reason"
        <select name="reason" value={edit @reason} required>
          <option value="">"Choose one"</option>
          for choice in Reason.all key choice { <option value={choice}>{choice.title}</option> }
        </select>
      </label>
    }
  </EntryDialog>
}

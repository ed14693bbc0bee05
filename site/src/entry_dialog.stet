// What a step's form and a correction's have in common: the heading, the note and the buttons.
import widgets/dialog
import ../../share/progress { Step }
import ../../src/account { Me }
import ../../src/places { PlacePage }
import ../../src/records { Note }
import ./kept_notes

// A form keeps to `opened`, the place as it was when it opened. If a colleague logs something
// meanwhile, the server refuses the entry, so that it can't land on another school than the one
// that's named here. Its author then has to close the form and open another, so the note is kept as
// it's typed. `children` are the form's other fields, and `on.send` makes its call.
pub view EntryDialog(
  place: PlacePage,
  opened: PlacePage,
  step: Step,
  title: Str,
  effect: Str,
  me: Me,
  children: view(),
  on.send: Note,
  on.save,
  on.close,
) {
  var typed = kept_notes.note_at(opened, me.name)
  live is_overtaken = place.bookmark != opened.bookmark

  // "Cancel" would read as cancelling the request.
  live way_out = if step is :cancel { "Close" } else { "Cancel" }

  fn send(note: Note) {
    kept_notes.keep(opened, note, is_sent: true)
    await on.send(note)
    kept_notes.forget(opened, note)
    await on.save()
    await on.close()
  }

  fn cancel() {
    if not @is_overtaken { kept_notes.forget(opened, @typed) }
    on.close()
  }

  <dialog.Dialog aria-label={title} on.close={on.close()}>
    <form on.submit={await send(form)}>
      <hgroup><h2>{title}</h2><p>{effect}</p></hgroup>
      children()
      <label>
        {note_label(step)}
        <textarea
          name="note"
          value={edit @typed}
          on.input={kept_notes.keep(opened, value)}
          rows="3"
          required={step.needs_note()}
        ></textarea>
      </label>
      if me.is_agency {
        <small class="muted">"Recruiters will read this, so don't name a sealed school."</small>
      }
      if @is_overtaken {
        <small class="muted">
          "This place has changed. {@way_out} to see how, and your note will be kept."
        </small>
      }
      <footer>
        <button type="button" on.click={cancel()}>{@way_out}</button>
        <button class={if step is :refuse | :withdraw { "danger" } else { "primary" }}>
          "Log it"
        </button>
      </footer>
    </form>
  </dialog.Dialog>
}

fn note_label(step: Step) -> Str {
  match step {
    :note => "Note"
    :correct => "Where did the new details come from?"
    _ if step.needs_note() => "Why?"
    else => "Note (optional)"
  }
}

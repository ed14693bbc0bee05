// The form that corrects one school's name, town or contact.
import calls { Seen }
import unicode
import ../../share/progress { Turn }
import ../../share/school_details { SchoolDetails }
import ../../src/account { Me }
import ../../src/corrections
import ../../src/places { PlacePage }
import ./entry_dialog { EntryDialog }
import ./layout { Field }

pub view CorrectionDialog(place: PlacePage, turn: Turn, me: Me, on.save, on.close) {
  var opened = copy place
  live saved =
    @opened.slots[Int(turn)].school?.details() else panic("a sealed school's card has no button")
  var details = copy @saved

  <EntryDialog
    place={place}
    opened={@opened}
    step={:correct}
    title="Correct the details of {@saved.name}"
    effect="The history will keep the old details beside the new."
    me={me}
    on.send={
      typed = as_meant(@details, @saved)

      // allow(unchecked-edit): no refresh changes `opened`.
      await Server.corrections.correct(Seen.of(@opened.bookmark), turn, typed, value)
    }
    on.save={on.save()}
    on.close={on.close()}
  >
    <DetailFields details={edit @details} is_agency={me.is_agency}/>
  </EntryDialog>
}

// Once a field is touched, the browser gives each of its line breaks as LF, where an upload may
// have CR LF or CR. That alone isn't a change.
fn as_meant(typed: SchoolDetails, saved: SchoolDetails) -> SchoolDetails {
  SchoolDetails {
    name: saved_if_same(typed.name, saved.name),
    town: saved_if_same(typed.town, saved.town),
    contact: saved_if_same(typed.contact, saved.contact),
  }
}

fn saved_if_same(typed: Str, saved: Str) -> Text {
  in_field = saved.replace("\r\n", "\n").replace("\r", "\n")
  if unicode.trim(typed) == in_field { saved } else { typed }
}

// Typing that came back after a reload could undo a colleague's correction, so none is stored.
view DetailFields(edit details: SchoolDetails, is_agency: Bool) {
  <div class="stack" data-never-store="">
    if is_agency {
      <DetailField label="Name" name="name" text={edit @details.name} is_required={true}/>
      <DetailField label="Town" name="town" text={edit @details.town}/>
    } else {
      <p>
        {@details.name}
        if not @details.town.is_empty() { " · {@details.town}" }
        <br/>
        <small class="muted">"Only the agency changes a school's name or town."</small>
      </p>
    }
    <DetailField label="Contact" name="contact" text={edit @details.contact}/>
  </div>
}

view DetailField(label: Str, name: Literal, edit text: Text, is_required: Bool = false) {
  // An uploaded cell may have several lines, which an input would run together.
  var has_lines = @text.has('\n') or @text.has('\r')

  if @has_lines {
    <label>
      {label}
      <textarea name={name} value={edit @text} rows="3" required={is_required}></textarea>
    </label>
  } else {
    <Field label={label} name={name} value={edit @text} required={is_required} autocomplete="off"/>
  }
}

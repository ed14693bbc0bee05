// The form for one step, which says what the step will do before it's logged.
import calls { Seen }
import unicode
import widgets/dialog
import ../../share/progress { Progress, Step, Turn }
import ../../share/reasons { Reason }
import ../../share/school_details { SchoolDetails }
import ../../share/sentences { purpose_of, undone_noun }
import ../../src/account { Me }
import ../../src/corrections
import ../../src/places { PlacePage }
import ../../src/steps
import ./kept_notes
import ./layout { Field }
import ./wording { name_at, step_button }

// It keeps to the place as it was when it opened. If a colleague logs something meanwhile, the
// server refuses the step, so that it can't land on another school than the one that's named here.
// Its author then has to close the form and open another, so the note is kept as it's typed.
// `card` is the school whose card had the button.
pub view StepDialog(place: PlacePage, step: Step, card: Turn, me: Me, on.save, on.close) {
  var opened = copy place
  var details = details_at(place, card)
  var note = kept_notes.note_at(place, me.name)
  live is_overtaken = place.bookmark != @opened.bookmark
  live is_drop_out = step is :refuse | :withdraw

  // "Cancel" would read as cancelling the request.
  live way_out = if step is :cancel { "Close" } else { "Cancel" }

  fn cancel() {
    if not @is_overtaken { kept_notes.forget(@opened, @note) }
    on.close()
  }

  <dialog.Dialog aria-label={title_for(@opened, step, card)} on.close={on.close()}>
    <form
      on.submit={
        sent_note = copy @note
        kept_notes.keep(@opened, sent_note, is_sent: true)
        if step is :correct {
          typed = as_meant(@details, details_at(@opened, card))

          // allow(unchecked-edit): no refresh changes `opened`.
          await Server.corrections.correct(Seen.of(@opened.bookmark), card, typed, sent_note)
        } else {
          // allow(unchecked-edit): no refresh changes `opened`.
          await Server.steps.log(Seen.of(@opened.bookmark), step, form)
        }

        kept_notes.forget(@opened, sent_note)
        await on.save()
        await on.close()
      }
    >
      <hgroup>
        <h2>{title_for(@opened, step, card)}</h2>
        <p>{effect_of(@opened, step)}</p>
      </hgroup>
      if @is_drop_out {
        <label>
          "Reason"
          <select name="reason" required>
            <option value="">"Choose one"</option>
            for reason in Reason.all key reason { <option value={reason}>{reason.title}</option> }
          </select>
        </label>
      }
      if step is :correct {
        <DetailFields details={edit @details} is_agency={me.is_agency}/>
      }
      <label>
        {note_label(step)}
        <textarea
          name="note"
          value={edit @note}
          on.input={kept_notes.keep(@opened, value)}
          rows="3"
          required={step.needs_note()}
        ></textarea>
      </label>
      if me.is_agency {
        <small class="muted">"Recruiters will read this, so don't name a sealed school."</small>
      }
      if @is_overtaken {
        <small class="muted">
          "This place has changed. {@way_out} to see how, and your note will be kept."
        </small>
      }
      <footer>
        <button type="button" on.click={cancel()}>{@way_out}</button>
        <button class={if @is_drop_out { "danger" } else { "primary" }}>
          "Log it"
        </button>
      </footer>
    </form>
  </dialog.Dialog>
}

fn note_label(step: Step) -> Str {
  match step {
    :note => "Note"
    :correct => "Where did the new details come from?"
    _ if step.needs_note() => "Why?"
    else => "Note (optional)"
  }
}

fn details_at(place: PlacePage, turn: Turn) -> SchoolDetails {
  school = place.slots[Int(turn)].school else panic("a sealed school's card has no button")
  SchoolDetails { name: school.name, town: school.town, contact: school.contact }
}

// Once a field is touched, the browser gives each of its line breaks as LF, where an upload may
// have CR LF or CR. That alone isn't a change.
fn as_meant(typed: SchoolDetails, saved: SchoolDetails) -> SchoolDetails {
  SchoolDetails {
    name: saved_if_same(typed.name, saved.name),
    town: saved_if_same(typed.town, saved.town),
    contact: saved_if_same(typed.contact, saved.contact),
  }
}

fn saved_if_same(typed: Str, saved: Str) -> Text {
  in_field = saved.replace("\r\n", "\n").replace("\r", "\n")
  if unicode.trim(typed) == in_field { saved } else { typed }
}

// Typing that came back after a reload could undo a colleague's correction, so none is stored.
view DetailFields(edit details: SchoolDetails, is_agency: Bool) {
  <div class="stack" data-never-store="">
    if is_agency {
      <DetailField label="Name" name="name" text={edit @details.name} is_required={true}/>
      <DetailField label="Town" name="town" text={edit @details.town}/>
    } else {
      <p>
        {@details.name}
        if not @details.town.is_empty() { " · {@details.town}" }
        <br/>
        <small class="muted">"Only the agency changes a school's name or town."</small>
      </p>
    }
    <DetailField label="Contact" name="contact" text={edit @details.contact}/>
  </div>
}

view DetailField(label: Str, name: Literal, edit text: Text, is_required: Bool = false) {
  // An uploaded cell may have several lines, which an input would run together.
  var has_lines = @text.has('\n') or @text.has('\r')

  if @has_lines {
    <label>
      {label}
      <textarea name={name} value={edit @text} rows="3" required={is_required}></textarea>
    </label>
  } else {
    <Field label={label} name={name} value={edit @text} required={is_required} autocomplete="off"/>
  }
}

fn outcome_of(place: PlacePage, step: Step) -> Progress {
  next: Progress? = if step is :take_back {
    place.before_last_move
  } else {
    place.progress.after(step)
  }

  next else place.progress
}

fn title_for(place: PlacePage, step: Step, card: Turn) -> Text {
  progress = place.progress
  next = outcome_of(place, step)
  request = if step.settles_request() or step is :note { progress.request } else { step.request() }
  moved = Turn.all.first_where(turn => next.status(turn) != progress.status(turn))
  turn = request?.turn() else (moved else progress.turn())
  name = name_at(place, turn)
  match step {
    :invite => "{name} has been invited"
    :agree => "{name} has agreed"
    :refuse => "{name} has refused"
    :withdraw => "{name} has withdrawn"
    :note => "A note about {name}"
    :correct => "Correct the details of {name_at(place, card)}"
    :take_back => "Take back the {undone_noun(progress, next, turn)} for {name}"
    :exclude => "Mark place {place.bookmark.number} ineligible"
    :restore => "Make place {place.bookmark.number} eligible again"
    :ask_exclusion | :ask_original_back | :ask_first_back | :ask_second_back =>
      "Ask the agency {purpose_of(request, name)}"
    :cancel | :grant | :decline => "{step_button(step)} {purpose_of(request, name)}"
  }
}

fn effect_of(place: PlacePage, step: Step) -> Text {
  turn = place.progress.turn()
  next = outcome_of(place, step)
  next_turn = next.turn()
  sealed = Turn.all.first_where(it => place.progress.reveals(it) and not next.reveals(it))
  match step {
    :invite => "Log this once the invitation has gone out."
    :agree if turn is :original => "The place will count in both rates."
    :agree => "The place will count only in the rate with substitutes."
    :refuse | :withdraw if next.has_no_school_left() =>
      "No school is left after this one. {is_final}"
    :refuse | :withdraw if place.progress.reveals(next_turn) => {
      "The turn passes to {name_at(place, next_turn)}, which has to be invited afresh. {is_final}"
    }
    :refuse | :withdraw => "This reveals the {next_turn.title.lower_ascii()}. {is_final}"
    :note => "The agency and the country's recruiters can read it. It can't be edited later."
    :correct => "The history will keep the old details beside the new."
    :take_back if sealed is some(substitute) => seals_again(substitute)
    :take_back
        if place.progress.status(turn) is :agreed and next.status(turn).has_dropped_out() => {
      "All three schools will be as they were before the grant. The request won't be reopened."
    }
    :take_back => "The history will keep both the step and this correction."
    :ask_exclusion | :ask_original_back | :ask_first_back | :ask_second_back => {
      "Until the request is cancelled or decided, this place will take only notes and corrections."
    }
    :cancel | :decline => "The place will go on from where it left off."
    :grant if not next.is_ineligible => effect_of_comeback(place, next, sealed)
    :exclude | :grant => "The place will leave both rates, and no substitute will be revealed."
    :restore => "The place will count in both rates again, from where it left off."
  }
}

fn effect_of_comeback(place: PlacePage, next: Progress, sealed: Turn?) -> Text {
  agreed = "{name_at(place, next.turn())} will be taking part."
  if sealed is some(substitute) { return "{agreed} {seals_again(substitute)}" }
  turn = place.progress.turn()
  if place.progress.status(turn) is not :invited | :agreed { return agreed }
  "{agreed} {name_at(place, turn)} will be stood down, so someone has to tell it."
}

fn seals_again(substitute: Turn) -> Text {
  "This seals the {substitute.title.lower_ascii()} again, though recruiters may remember it."
}

const is_final = "Only the agency can take it back."

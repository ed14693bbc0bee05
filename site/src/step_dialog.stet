// The form for one step, which says what the step will do before it's logged.
import calls { Seen }
import widgets/dialog
import ../../share/progress { Progress, Step, Turn }
import ../../share/reasons { Reason }
import ../../src/places { PlacePage }
import ../../src/steps
import ./wording { name_at, purpose_of, step_button, undone_noun }

// It keeps to the place as it was when it opened. If a colleague logs something meanwhile, the
// server refuses the step, so that it can't land on another school than the one that's named here.
// Its author then has to close the form and open another, so `note` belongs to the screen.
pub view StepDialog(
  place: PlacePage,
  step: Step,
  is_agency: Bool,
  edit note: Text,
  on.save,
  on.close,
) {
  var opened = copy place
  live is_overtaken = place.bookmark != @opened.bookmark
  live is_drop_out = step is :refuse | :withdraw
  live needs_why = step.needs_note() and step != :note

  // "Cancel" would read as cancelling the request.
  live way_out = if step is :cancel { "Close" } else { "Cancel" }

  fn cancel() {
    if not @is_overtaken { @note = "" }
    on.close()
  }

  <dialog.Dialog aria-label={title_for(@opened, step)} on.close={on.close()}>
    <form
      on.submit={
        // allow(unchecked-edit): no refresh changes `opened`.
        await Server.steps.log(Seen.of(@opened.bookmark), step, form)
        @note = ""
        await on.save()
        await on.close()
      }
    >
      <hgroup>
        <h2>{title_for(@opened, step)}</h2>
        <p>{effect_of(@opened, step)}</p>
      </hgroup>
      if @is_drop_out {
        <label>
          "Reason"
          <select name="reason" required>
            <option value="">"Choose one"</option>
            for reason in Reason.all key reason { <option value={reason}>{reason.title}</option> }
          </select>
        </label>
      }
      <label>
        if @needs_why { "Why?" } else if step is :note { "Note" } else { "Note (optional)" }
        <textarea
          name="note"
          value={edit @note}
          rows="3"
          required={@needs_why or step is :note}
        ></textarea>
      </label>
      if is_agency {
        <small class="muted">"Recruiters will read this, so don't name a sealed school."</small>
      }
      if @is_overtaken {
        <small class="muted">
          "This place has changed. {@way_out} to see how, and your note will be kept."
        </small>
      }
      <footer>
        <button type="button" on.click={cancel()}>{@way_out}</button>
        <button class={if @is_drop_out { "danger" } else { "primary" }}>
          "Log it"
        </button>
      </footer>
    </form>
  </dialog.Dialog>
}

fn outcome_of(place: PlacePage, step: Step) -> Progress {
  next: Progress? = if step is :take_back {
    place.before_last_move
  } else {
    place.progress.after(step)
  }

  next else place.progress
}

fn title_for(place: PlacePage, step: Step) -> Text {
  progress = place.progress
  next = outcome_of(place, step)
  request = if step.settles_request() { progress.request } else { step.request() }
  moved = Turn.all.first_where(turn => next.status(turn) != progress.status(turn))
  turn = request?.turn() else (moved else progress.turn())
  name = name_at(place, turn)
  match step {
    :invite => "{name} has been invited"
    :agree => "{name} has agreed"
    :refuse => "{name} has refused"
    :withdraw => "{name} has withdrawn"
    :note => "A note about {name}"
    :correct => "Correct the details of {name}"
    :take_back => "Take back the {undone_noun(progress, next, turn)} for {name}"
    :exclude => "Mark place {place.bookmark.number} ineligible"
    :restore => "Make place {place.bookmark.number} eligible again"
    :ask_exclusion | :ask_original_back | :ask_first_back | :ask_second_back =>
      "Ask the agency {purpose_of(request, name)}"
    :cancel | :grant | :decline => "{step_button(step)} {purpose_of(request, name)}"
  }
}

fn effect_of(place: PlacePage, step: Step) -> Text {
  turn = place.progress.turn()
  next = outcome_of(place, step)
  next_turn = next.turn()
  sealed = Turn.all.first_where(it => place.progress.reveals(it) and not next.reveals(it))
  match step {
    :invite => "Log this once the invitation has gone out."
    :agree if turn is :original => "The place will count in both rates."
    :agree => "The place will count only in the rate with substitutes."
    :refuse | :withdraw if next.has_no_school_left() =>
      "No school is left after this one. {is_final}"
    :refuse | :withdraw if place.progress.reveals(next_turn) => {
      "The turn passes to {name_at(place, next_turn)}, which has to be invited afresh. {is_final}"
    }
    :refuse | :withdraw => "This reveals the {next_turn.title.lower_ascii()}. {is_final}"
    :note => "The agency and the country's recruiters can read it. It can't be edited later."
    :correct => "The history will keep the old details beside the new."
    :take_back if sealed is some(substitute) => seals_again(substitute)
    :take_back
        if place.progress.status(turn) is :agreed and next.status(turn).has_dropped_out() => {
      "All three schools will be as they were before the grant. The request won't be reopened."
    }
    :take_back => "The history will keep both the step and this correction."
    :ask_exclusion | :ask_original_back | :ask_first_back | :ask_second_back => {
      "Until the request is cancelled or decided, this place will take only notes and corrections."
    }
    :cancel | :decline => "The place will go on from where it left off."
    :grant if not next.is_ineligible => effect_of_comeback(place, next, sealed)
    :exclude | :grant => "The place will leave both rates, and no substitute will be revealed."
    :restore => "The place will count in both rates again, from where it left off."
  }
}

fn effect_of_comeback(place: PlacePage, next: Progress, sealed: Turn?) -> Text {
  agreed = "{name_at(place, next.turn())} will be taking part."
  if sealed is some(substitute) { return "{agreed} {seals_again(substitute)}" }
  turn = place.progress.turn()
  if place.progress.status(turn) is not :invited | :agreed { return agreed }
  "{agreed} {name_at(place, turn)} will be stood down, so someone has to tell it."
}

fn seals_again(substitute: Turn) -> Text {
  "This seals the {substitute.title.lower_ascii()} again, though recruiters may remember it."
}

const is_final = "Only the agency can take it back."

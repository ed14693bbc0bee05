// What a step's form says about that step, before it's logged.
import ../../share/progress { Progress, Request, Step, Turn }
import ../../share/sentences { purpose_of, undone_noun }
import ../../src/places { PlacePage }
import ./wording { name_at, step_button }

pub fn title_for(place: PlacePage, step: Step) -> Text {
  progress = place.progress
  name = name_at(place, progress.turn())
  match step.kind() {
    :invite => "{name} has been invited"
    :agree => "{name} has agreed"
    :refuse => "{name} has refused"
    :withdraw => "{name} has withdrawn"

    // While a request waits, a note is about the school in question.
    :note if progress.request is some(request) => "A note about {name_at(place, request.turn())}"
    :note => "A note about {name}"
    :take_back => title_for_taking_back(place)
    :exclude => "Mark place {place.bookmark.number} ineligible"
    :restore => "Make place {place.bookmark.number} eligible again"
    :ask_exclusion | :ask_back => "Ask the agency {purpose_at(place, step.request())}"
    :cancel | :grant | :decline =>
      "{step_button(step.kind())} {purpose_at(place, progress.request)}"
    :correct => panic("a correction has a form of its own")
  }
}

// It names the first school that moves. A comeback may also have stood down one behind it.
fn title_for_taking_back(place: PlacePage) -> Text {
  (from, to) = (place.progress, outcome_of(place, :take_back))
  turn = Turn.all.first_where(it => to.status(it) != from.status(it))
    else panic("taking back is offered only if it moves a school")
  "Take back the {undone_noun(from, to, turn)} for {name_at(place, turn)}"
}

fn purpose_at(place: PlacePage, request: Request?) -> Text {
  turn = request?.turn() else panic("only a step that makes or settles a request has a purpose")
  purpose_of(request, name_at(place, turn))
}

fn outcome_of(place: PlacePage, step: Step) -> Progress {
  next: Progress? = if step is :take_back {
    place.before_last_move
  } else {
    place.progress.after(step)
  }

  next else place.progress
}

pub fn effect_of(place: PlacePage, step: Step) -> Text {
  turn = place.progress.turn()
  next = outcome_of(place, step)
  next_turn = next.turn()
  sealed = Turn.all.first_where(it => place.progress.reveals(it) and not next.reveals(it))
  match step.kind() {
    :invite => "Log this once the invitation has gone out."
    :agree if turn is :original => "The place will count in both rates."
    :agree => "The place will count only in the rate with substitutes."
    :refuse | :withdraw if next.has_no_school_left() =>
      "No school is left after this one. {is_final}"
    :refuse | :withdraw if place.progress.reveals(next_turn) => {
      "The turn passes to {name_at(place, next_turn)}, which has to be invited afresh. {is_final}"
    }
    :refuse | :withdraw => "This reveals the {next_turn.title.lower_ascii()}. {is_final}"
    :note => "The agency and the country's recruiters can read it. It can't be edited later."
    :take_back if sealed is some(substitute) => seals_again(substitute)
    :take_back
        if place.progress.status(turn) is :agreed and next.status(turn).has_dropped_out() => {
      "All three schools will be as they were before the grant. The request won't be reopened."
    }
    :take_back => "The history will keep both the step and this correction."
    :ask_exclusion | :ask_back => {
      "Until the request is cancelled or decided, this place will take only notes and corrections."
    }
    :cancel | :decline => "The place will go on from where it left off."
    :grant if not next.is_ineligible => effect_of_comeback(place, next, sealed)
    :exclude | :grant => "The place will leave both rates, and no substitute will be revealed."
    :restore => "The place will count in both rates again, from where it left off."
    :correct => panic("a correction has a form of its own")
  }
}

fn effect_of_comeback(place: PlacePage, next: Progress, sealed: Turn?) -> Text {
  agreed = "{name_at(place, next.turn())} will be taking part."
  if sealed is some(substitute) { return "{agreed} {seals_again(substitute)}" }
  turn = place.progress.turn()
  if place.progress.status(turn) is not :invited | :agreed { return agreed }
  "{agreed} {name_at(place, turn)} will be stood down, so someone has to tell it."
}

fn seals_again(substitute: Turn) -> Text {
  "This seals the {substitute.title.lower_ascii()} again, though recruiters may remember it."
}

const is_final = "Only the agency can take it back."

// The sentence that tells of an entry. The page shows it, and the server's search reads it.
import ./progress { Progress, Request, Step, Turn }
import ./reasons { Reason }

// What follows "a request". `name` is that of the school in question.
pub fn purpose_of(request: Request?, name: Str) -> Text {
  match request {
    some(:exclusion) => "to mark the place of {name} ineligible"
    some(:comeback(_)) => "to bring back {name}"
    none => panic("only a step that makes or settles a request has a purpose")
  }
}

// The step that's undone by going back from `from` to `to`, for the school that it moved.
pub fn undone_noun(from: Progress, to: Progress, turn: Turn) -> Str {
  match from.status(turn) {
    :not_invited | :invited | :stood_down => "invitation"
    :agreed => if to.status(turn).has_dropped_out() { "comeback" } else { "agreement" }
    :refused => "refusal"
    :withdrawn => "withdrawal"
  }
}

// `turn` and `name` are those of the school that the entry is about.
pub fn sentence(
  step: Step,
  from: Progress,
  to: Progress,
  reason: Reason?,
  turn: Turn,
  name: Str,
) -> Text {
  because = if reason is some(given) { ": {given.title.lower_ascii()}" } else { "" }
  match step.kind() {
    :invite => "{name} was invited"
    :agree => "{name} agreed"
    :refuse => "{name} refused{because}"
    :withdraw => "{name} withdrew{because}"
    :note => "A note about {name}"
    :correct => "The details of {name} were corrected"
    :take_back => "The {undone_noun(from, to, turn)} for {name} was taken back"
    :exclude => "The place was marked ineligible"
    :restore => "The place was made eligible again"
    :cancel => "The request {purpose_of(from.request, name)} was cancelled"
    :grant => "The request {purpose_of(from.request, name)} was granted"
    :decline => "The request {purpose_of(from.request, name)} was declined"
    :ask_exclusion | :ask_back => "A request {purpose_of(to.request, name)}"
  }
}

// The words that several screens use.
import ../../share/progress { Progress, Request, Status, Step, Turn }
import ../../share/school_details { Change }
import ../../src/activity { ShownEntry }
import ../../src/places { PlacePage }
import ../../src/records { School }

pub fn id_and_town(school: School) -> Text {
  if school.town.is_empty() { school.id } else { "{school.id} · {school.town}" }
}

pub fn name_at(place: PlacePage, turn: Turn) -> Text {
  place.slots[Int(turn)].school?.name else turn.title
}

pub fn status_at(progress: Progress, turn: Turn) -> Str {
  if progress.reveals(turn) { status_title(progress.status(turn)) } else { "Sealed" }
}

table status_title(status: Status) -> Str {
  :not_invited => "Not invited yet"
  :invited     => "Invited"
  :agreed      => "Agreed"
  :refused     => "Refused"
  :withdrawn   => "Withdrew"
  :stood_down  => "Stood down"
}

pub table step_button(step: Step) -> Str {
  :invite        => "Log invitation"
  :agree         => "Log agreement"
  :refuse        => "Log refusal"
  :withdraw      => "Log withdrawal"
  :note          => "Add a note"
  :take_back     => "Take back last step"
  :exclude       => "Mark ineligible"
  :restore       => "Make eligible again"
  :ask_exclusion => "Ask to mark ineligible"
  :ask_original_back or :ask_first_back or :ask_second_back => "Ask to bring back"
  :cancel        => "Cancel the request"
  :grant         => "Grant the request"
  :decline       => "Decline the request"
  :correct       => "Correct details"
}

// What follows "a request". `name` is that of the school in question.
pub fn purpose_of(request: Request?, name: Str) -> Text {
  match request {
    some(:exclusion) => "to mark the place of {name} ineligible"
    some(:comeback(_)) => "to bring back {name}"
    none => panic("only a step that makes or settles a request has a purpose")
  }
}

// The step that's undone by going back from `from` to `to`, for the school that it moved.
pub fn undone_noun(from: Progress, to: Progress, turn: Turn) -> Str {
  match from.status(turn) {
    :not_invited | :invited | :stood_down => "invitation"
    :agreed => if to.status(turn).has_dropped_out() { "comeback" } else { "agreement" }
    :refused => "refusal"
    :withdrawn => "withdrawal"
  }
}

pub fn describe(entry: ShownEntry) -> Text {
  name = entry.school_name
  because = if entry.reason is some(reason) { ": {reason.title.lower_ascii()}" } else { "" }
  match entry.step {
    :invite => "{name} was invited"
    :agree => "{name} agreed"
    :refuse => "{name} refused{because}"
    :withdraw => "{name} withdrew{because}"
    :note => "A note about {name}"
    :correct => "The details of {name} were corrected"
    :take_back => "The {undone_noun(entry.from, entry.to, entry.turn)} for {name} was taken back"
    :exclude => "The place was marked ineligible"
    :restore => "The place was made eligible again"
    :cancel => "The request {purpose_of(entry.from.request, name)} was cancelled"
    :grant => "The request {purpose_of(entry.from.request, name)} was granted"
    :decline => "The request {purpose_of(entry.from.request, name)} was declined"
    :ask_exclusion | :ask_original_back | :ask_first_back | :ask_second_back => {
      "A request {purpose_of(entry.to.request, name)}"
    }
  }
}

pub fn describe_change(change: Change) -> Text {
  "{change.label}: from {quoted(change.from)} to {quoted(change.to)}"
}

fn quoted(value: Str) -> Text {
  if value.is_empty() { "blank" } else { "“{value}”" }
}

// The words that several screens use.
import ../../share/progress { Progress, Request, Status, Step, Turn }
import ../../src/activity { ShownEntry }
import ../../src/records { School }

pub fn id_and_town(school: School) -> Text {
  if school.town.is_empty() { school.id } else { "{school.id} · {school.town}" }
}

pub fn status_at(progress: Progress, turn: Turn) -> Str {
  if progress.reveals(turn) { status_title(progress.status(turn)) } else { "Sealed" }
}

table status_title(status: Status) -> Str {
  :not_invited => "Not invited yet"
  :invited     => "Invited"
  :agreed      => "Agreed"
  :refused     => "Refused"
  :withdrawn   => "Withdrew"
  :stood_down  => "Stood down"
}

pub table step_button(step: Step) -> Str {
  :invite        => "Log invitation"
  :agree         => "Log agreement"
  :refuse        => "Log refusal"
  :withdraw      => "Log withdrawal"
  :note          => "Add a note"
  :take_back     => "Take back last step"
  :exclude       => "Mark ineligible"
  :restore       => "Make eligible again"
  :ask_exclusion => "Ask to mark ineligible"
  :cancel        => "Cancel the request"
  :grant         => "Grant the request"
  :decline       => "Decline the request"
}

// What follows "a request".
pub fn purpose_of(request: Request?) -> Text {
  match request {
    some(:exclusion) => "to mark the place ineligible"
    none => panic("only a step that makes or settles a request has a purpose")
  }
}

// What taking back a step from here would undo.
pub fn latest_step_noun(progress: Progress) -> Str {
  match progress.status(progress.latest_turn() else :original) {
    :not_invited | :invited | :stood_down => "invitation"
    :agreed => "agreement"
    :refused => "refusal"
    :withdrawn => "withdrawal"
  }
}

pub fn describe(entry: ShownEntry) -> Text {
  name = entry.school_name
  because = if entry.reason is some(reason) { ": {reason.title.lower_ascii()}" } else { "" }
  match entry.step {
    :invite => "{name} was invited"
    :agree => "{name} agreed"
    :refuse => "{name} refused{because}"
    :withdraw => "{name} withdrew{because}"
    :note => "A note about {name}"
    :take_back => "The {latest_step_noun(entry.from)} for {name} was taken back"
    :exclude => "The place was marked ineligible"
    :restore => "The place was made eligible again"
    :ask_exclusion => "A request about {name}, {purpose_of(entry.step.request())}"
    :cancel => "The request about {name} was cancelled"
    :grant => "The request about {name} was granted, and the place marked ineligible"
    :decline => "The request about {name} was declined"
  }
}

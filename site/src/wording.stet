// The words that several screens use.
import ../../share/progress { Progress, Status, StepKind, Turn }
import ../../share/school_details { Change, School }
import ../../share/sentences { sentence }
import ../../src/activity { ShownEntry }
import ../../src/places { PlacePage }

pub fn id_and_town(school: School) -> Text {
  if school.town.is_empty() { school.id } else { "{school.id} · {school.town}" }
}

pub fn name_at(place: PlacePage, turn: Turn) -> Text {
  place.slots[Int(turn)].school?.name else turn.title
}

pub fn status_at(progress: Progress, turn: Turn) -> Str {
  if progress.reveals(turn) { status_title(progress.status(turn)) } else { "Sealed" }
}

table status_title(status: Status) -> Str {
  :not_invited => "Not invited yet"
  :invited     => "Invited"
  :agreed      => "Agreed"
  :refused     => "Refused"
  :withdrawn   => "Withdrew"
  :stood_down  => "Stood down"
}

pub table step_button(kind: StepKind) -> Str {
  :invite        => "Log invitation"
  :agree         => "Log agreement"
  :refuse        => "Log refusal"
  :withdraw      => "Log withdrawal"
  :note          => "Add a note"
  :take_back     => "Take back last step"
  :exclude       => "Mark ineligible"
  :restore       => "Make eligible again"
  :ask_exclusion => "Ask to mark ineligible"
  :ask_back      => "Ask to bring back"
  :cancel        => "Cancel the request"
  :grant         => "Grant the request"
  :decline       => "Decline the request"
  :correct       => "Correct details"
}

pub fn describe(entry: ShownEntry) -> Text {
  sentence(entry.step, entry.from, entry.to, entry.reason, entry.turn, entry.school_name)
}

pub fn describe_change(change: Change) -> Text {
  "{change.label}: from {quoted(change.from)} to {quoted(change.to)}"
}

fn quoted(value: Str) -> Text {
  if value.is_empty() { "blank" } else { "“{value}”" }
}

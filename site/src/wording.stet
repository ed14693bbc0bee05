// The words that several screens use.
import ../../share/progress { Progress, Status, Turn }
import ../../src/records { School }

pub fn id_and_town(school: School) -> Text {
  if school.town.is_empty() { school.id } else { "{school.id} · {school.town}" }
}

pub fn status_at(progress: Progress, turn: Turn) -> Str {
  if progress.reveals(turn) { status_title(progress.status(turn)) } else { "Sealed" }
}

table status_title(status: Status) -> Str {
  :not_invited => "Not invited yet"
  :invited     => "Invited"
  :agreed      => "Agreed"
  :refused     => "Refused"
  :withdrawn   => "Withdrew"
}

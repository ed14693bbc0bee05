// Logging steps and corrections, by calls to the server.
import calls { ExportCall, Seen }
import server/scenarios { TestClient }
import ../../share/progress { Step, Turn }
import ../../share/reasons { Reason }
import ../../share/school_details { SchoolDetails }
import ../corrections
import ../records { Note }
import ../steps
import ./readings { place_of, school_at }

// The call that takes a step from the place as `client` sees it now. A correction gives the
// original school a new contact.
pub fn logging(client: TestClient, number: Int, step: Step, code: Str = "NOR") -> ExportCall<()> {
  if step is :correct {
    contact = "Line {place_of(client, number, code).bookmark.entry_count}"
    return correcting(client, number, :original, contact: contact, code: code)
  }

  reason = if step is :refuse | :withdraw { some(Reason.timing) } else { none }
  Server.steps.log(Seen.of(place_of(client, number, code).bookmark), step, reason, "By phone.")
}

pub fn log_steps(client: TestClient, number: Int, steps: [Step], code: Str = "NOR") {
  for step in steps { client.send(logging(client, number, step, code)) }
}

pub fn refuse(client: TestClient, number: Int, reason: Reason) {
  client.send(Server.steps.log(Seen.of(place_of(client, number).bookmark), :refuse, reason))
}

// Adds the notes "Call 1" to "Call {count}" at one of Norway's places.
pub fn add_notes(client: TestClient, number: Int, count: Int) {
  var seen = copy place_of(client, number).bookmark
  for call in 1..=count {
    client.send(Server.steps.log(Seen.of(seen), :note, none, "Call {call}"))
    seen.entry_count += 1
  }
}

// The call that corrects a school as `client` sees it now. What's left out stays as it is.
pub fn correcting(
  client: TestClient,
  number: Int,
  turn: Turn,
  name: Str? = none,
  town: Str? = none,
  contact: Str? = none,
  note: Note = "From its website.",
  code: Str = "NOR",
) -> ExportCall<()> {
  school = school_at(client, number, turn, code)
  typed = SchoolDetails {
    name: name else school.name,
    town: town else school.town,
    contact: contact else school.contact,
  }

  Server.corrections.correct(Seen.of(place_of(client, number, code).bookmark), turn, typed, note)
}

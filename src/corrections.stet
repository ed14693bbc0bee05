// Correcting a school's name, town or contact once its sample is released.
import calls { Seen }
import unicode
import server/backend { Tx, User }
import ../share/progress { Turn }
import ../share/school_details { Correction, SchoolDetails }
import ./access
import ./records { Note, max_detail_size }
import ./spelling { as_seen }
import ./state { State }
import ./steps { Bookmark }

// `typed` has all three details, including those that stay as they are.
export mutation correct(
  user: User,
  edit db: State,
  edit tx: Tx,
  seen: Seen<Bookmark>,
  turn: Turn,
  typed: SchoolDetails,
  note: Note = "",
) {
  steps.check_up_to_date(db, user, seen)
  Bookmark { code, number, entry_count } = seen.value

  // Any other refusal would tell a recruiter whether they had guessed a sealed school's details.
  school = access.school(db, user, code, number, turn)
    else fail calls.not_found("That school isn't in your book.")
  correction = Correction { turn, from: school.details(), to: trimmed(typed) }
  if not access.may_correct(user, correction) {
    fail calls.forbidden("Only the agency changes a school's name or town.")
  }

  check_details(correction.to)
  if correction.to == correction.from { fail calls.invalid("None of the details has changed.") }
  steps.take_step(edit db, tx, user, (code, number), :correct, none, note, Frozen.of(correction))
  db.latest_corrections.put((code, number, Int(turn)), entry_count)
}

fn trimmed(typed: SchoolDetails) -> SchoolDetails {
  SchoolDetails {
    name: unicode.trim(typed.name),
    town: unicode.trim(typed.town),
    contact: unicode.trim(typed.contact),
  }
}

fn check_details(details: SchoolDetails) {
  if as_seen(details.name).is_empty() { fail calls.invalid("Enter a name.", field: "name") }
  check_size("name", details.name)
  check_size("town", details.town)
  check_size("contact", details.contact)
}

fn check_size(field: Str, text: Str) {
  if text.char_count() > max_detail_size {
    fail calls.invalid("Keep the {field} to {max_detail_size} characters.", field: field)
  }
}

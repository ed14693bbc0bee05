// Correcting a school's name, town or contact once its sample is released.
import calls { Seen }
import unicode
import server/backend { Tx, User }
import server/private_rows
import ../share/progress { Turn }
import ../share/school_details { Correction, School, SchoolDetails }
import ./access
import ./records { Note, Place, max_detail_size }
import ./spelling { as_seen }
import ./state { State }
import ./steps { Bookmark }

// `typed` has all three details, including those that stay as they are.
export mutation correct(
  user: User,
  edit db: State,
  edit tx: Tx,
  seen: Seen<Bookmark>,
  turn: Turn,
  typed: SchoolDetails,
  note: Note = "",
) {
  spec key = (seen.value.code, seen.value.number)
  spec was = access.visible_school(old db, user, key.0, key.1, turn)
  spec name = unicode.trim(typed.name)
  spec town = unicode.trim(typed.town)
  spec contact = unicode.trim(typed.contact)

  // It's accepted just when a note would be, for a school that they see, and with valid details
  // that they may change.
  claim succeeds
    == (steps.can_log(old db, user, seen.value, :note, tx.now)
      and not note.is_blank()
      and (user.role >= 1 or (old db).notes_by(user.id) < 5_000)
      and was is some(school)
      and (user.role >= 1 or (name == school.name and town == school.town))
      and (name != school.name or town != school.town or contact != school.contact)
      and not as_seen(name).is_empty()
      and name.char_count() <= 200
      and town.char_count() <= 200
      and contact.char_count() <= 200)

  // The school has those details and the same id, and its place has one more entry, with the note.
  claim if succeeds {
    was is some(school)
      and access.saved_school(db, key.0, key.1, turn)
        == School { id: school.id, name, town, contact }
      and steps.is_saved(old db, db, key, :correct, none, note)
  }

  // That entry has the details from before and after.
  claim if succeeds {
    db.entries.row((key.0, key.1, seen.value.entry_count)) is some(stored)
      and stored.read(private_rows.read_as(key.0))?.correction is some(logged)
      and logged.turn == turn
      and was?.details() == logged.from
      and logged.to == SchoolDetails { name, town, contact }
      and not (old db).entries.contents().has((key.0, key.1, seen.value.entry_count))
      and db.entries.differs_only_at((old db).entries, (key.0, key.1, seen.value.entry_count))
  }

  // Rule 11. The rates and the agency's list come from the places.
  claim if succeeds {
    db.places.differs_only_at((old db).places, key)
      and (old db).places.row(key) is some(before)
      and db.places.row(key) is some(after)
      and after
        == Place { ..before, entry_count: after.entry_count, last_entry_at: after.last_entry_at }
      and (before.progress.reveals(turn) or after.last_entry_at == before.last_entry_at)
  }

  claim if succeeds {
    every other: (Text, Int) {
      every other_turn: Turn {
        (other == key and other_turn == turn)
          or access.saved_school(db, other.0, other.1, other_turn)
            == access.saved_school(old db, other.0, other.1, other_turn)
      }
    }
  }

  steps.check_up_to_date(db, user, seen)
  Bookmark { code, number, entry_count } = seen.value

  // Any other refusal would tell a recruiter whether they had guessed a sealed school's details.
  school = access.school(db, user, code, number, turn)
    else fail calls.not_found("That school isn't in your book.")
  correction = Correction { turn, from: school.details(), to: trimmed(typed) }
  if not access.may_correct(user, correction) {
    fail calls.forbidden("Only the agency changes a school's name or town.")
  }

  check_details(correction.to)
  if correction.to == correction.from { fail calls.invalid("None of the details has changed.") }
  log_correction(edit db, tx, user, (code, number), correction, note)
  db.latest_corrections.put((code, number, Int(turn)), entry_count)
}

fn log_correction(
  edit db: State,
  tx: Tx,
  user: User,
  key: (Text, Int),
  correction: Correction,
  note: Note,
) {
  claim if succeeds { steps.is_logged(old db, db, key, tx) }

  var pending = steps.prepare(db, tx, user, key, :correct, none, note)
  pending.entry.correction = Frozen.of(correction)

  // A recruiter's book shows this time, and counts the places to chase by it.
  if not pending.entry.from.reveals(correction.turn) {
    pending.place.last_entry_at = access.place(db, user, key.0, key.1).last_entry_at
  }

  steps.save(edit db, key, pending)
}

fn trimmed(typed: SchoolDetails) -> SchoolDetails {
  SchoolDetails {
    name: unicode.trim(typed.name),
    town: unicode.trim(typed.town),
    contact: unicode.trim(typed.contact),
  }
}

fn check_details(details: SchoolDetails) {
  claim succeeds
    == (not as_seen(details.name).is_empty()
      and details.name.char_count() <= max_detail_size
      and details.town.char_count() <= max_detail_size
      and details.contact.char_count() <= max_detail_size)

  if as_seen(details.name).is_empty() { fail calls.invalid("Enter a name.", field: "name") }
  check_size("name", details.name)
  check_size("town", details.town)
  check_size("contact", details.contact)
}

fn check_size(field: Str, text: Str) {
  if text.char_count() > max_detail_size {
    fail calls.invalid("Keep the {field} to {max_detail_size} characters.", field: field)
  }
}

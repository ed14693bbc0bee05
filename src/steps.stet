// Logging a step: an invitation, an answer, a note, a request, a decision or a take-back.
import calls { Seen }
import server/backend { Tx, User }
import server/private_rows
import server/private_rows { Private }
import ../share/progress { Progress, Step, StepKind }
import ../share/reasons { Reason }
import ./access
import ./records { Asked, Entry, Note, Place, max_notes }
import ./rules
import ./state { EntryKey, State }

// A place as someone saw it when they chose a step. Their screen may be out of date, and a refusal
// that was meant for one school must never be logged for the next.
pub data Bookmark { code: Text, number: Int, entry_count: Int }

const moved_on =
  "Someone has just logged something for this place, so yours wasn't saved. Look at it again first."

const some_moved_on =
  "Someone has just logged something for one of those places, so none was saved. Choose them again."

const no_more_notes = "An account can write {max_notes.with_commas()} notes, and you have. Leave this one out, or ask a colleague to log it."

export mutation log(
  user: User,
  edit db: State,
  edit tx: Tx,
  seen: Seen<Bookmark>,
  step: Step,
  reason: Reason? = none,
  note: Note = "",
) {
  spec key = (seen.value.code, seen.value.number)

  // Every valid step is accepted, and none from a screen that's behind. A correction has a mutation
  // of its own.
  claim succeeds
    == (step != :correct
      and can_log(old db, user, seen.value, step, tx.now)
      and is_explained(step, reason, note)
      and (note == "" or user.role >= 1 or (old db).notes_by(user.id) < 5_000))

  // The step that was asked for is the one that's saved, and no other place moves.
  claim if succeeds {
    is_saved(old db, db, key, step, reason, note)
      and db.places.differs_only_at((old db).places, key)
  }

  // It adds that one entry, which corrects no school.
  spec entry_key = (key.0, key.1, seen.value.entry_count)
  claim if succeeds {
    db.entries.differs_only_at((old db).entries, entry_key)
      and db.entries.row(entry_key) is some(stored)
      and stored.read(private_rows.read_as(key.0)) is some(entry)
      and entry.correction is none
  }

  // A note is about the school in question while a request waits, and otherwise about the one whose
  // turn it is.
  claim if succeeds and step is :note {
    (old db).places.row(key)?.progress is some(from)
      and db.entries.row(entry_key) is some(stored)
      and stored.read(private_rows.read_as(key.0))?.turn() == match from.request {
        some(:comeback(asked)) => asked
        some(:exclusion) => :original
        none => from.turn()
      }
  }

  check_up_to_date(db, user, seen)
  if step is :correct {
    fail calls.invalid("A correction needs the school's details.")
  }

  take_step(edit db, tx, user, (seen.value.code, seen.value.number), step, reason, note)
}

// For a batch of letters. Either every invitation is logged, or none is.
export mutation invite_all(user: User, edit db: State, edit tx: Tx, seen: Seen<List<Bookmark>>) {
  claim if succeeds {
    every bookmark in seen.value {
      can_log(old db, user, bookmark, :invite, tx.now)
        and is_saved(old db, db, (bookmark.code, bookmark.number), :invite, none, "")
    }
  }

  seen.check_unchanged(seen.value.map(it => current(db, user, it)), message: some_moved_on)
  places_before = copy db.places
  for done, bookmark in seen.value {
    invariant every it in seen.value[..done] { can_log(old db, user, it, :invite, tx.now) }
    invariant every it in seen.value[..done] {
      is_saved(old db, db, (it.code, it.number), :invite, none, "")
    }

    invariant db.notes_by(tx.user_id) == (old db).notes_by(tx.user_id)

    // Each place that has moved so far has its entry.
    invariant every key: (Text, Int) {
      if places_before.row(key) is some(was) and db.places.row(key) is some(place) {
        place == was
          or rules.tells_of(db.entries.row((key.0, key.1, was.entry_count)), key.0, was, place, tx)
      }
    }

    // No new entry is a correction.
    invariant every key: EntryKey {
      db.entries.row(key) == (old db).entries.row(key)
        or (db.entries.row(key) is some(stored)
          and stored.read(private_rows.read_as(key.0)) is some(entry)
          and entry.step is :invite
          and entry.correction is none)
    }

    // And it has moved by a step that this user may take. The server gives `tx` the same user.
    invariant (tx.user_id, tx.role) != (user.id, user.role) or every key: (Text, Int) {
      match (places_before.row(key), db.places.row(key)) {
        (some(was), some(place)) =>
          place == was or rules.is_allowed_move(old db, tx, key.0, was, place)
        (was, place) => was is none and place is none
      }
    }

    key = (bookmark.code, bookmark.number)
    if db.places.get(key) != places_before.get(key) {
      fail calls.invalid("Place {bookmark.number} is in that batch twice.")
    }

    take_step(edit db, tx, user, key, :invite, none, "")
  }
}

pub spec fn can_log(db: State, user: User, seen: Bookmark, step: Step, now: Moment) -> Bool {
  place = db.places.row((seen.code, seen.number)) else return false
  place.entry_count == seen.entry_count
    and place.course().after(step) is not none
    and access.may_take(db, user, seen.code, place.course(), step, now)
}

spec fn is_explained(step: Step, reason: Reason?, note: Str) -> Bool {
  needs_note =
    step is not :invite | :agree | :refuse | :withdraw | :cancel | :grant or reason is some(:other)
  (reason is not none) == (step is :refuse | :withdraw) and not (needs_note and note.is_blank())
}

// Whether the place has moved by this step, and its next entry says so.
pub spec fn is_saved(
  before: State,
  after: State,
  key: (Text, Int),
  step: Step,
  reason: Reason?,
  note: Str,
) -> Bool {
  (some(was), some(place)) = (before.places.row(key), after.places.row(key)) else return false
  stored = after.entries.row((key.0, key.1, was.entry_count)) else return false
  entry = stored.read(private_rows.read_as(key.0)) else return false
  was.course().after(step) == some(place.course())
    and entry.step == step
    and entry.reason == reason
    and entry.note == note
    and (place.last_entry_at == some(entry.at)
      or (entry.correction is some(made) and not was.progress.reveals(made.turn)))
}

// Whether the place's next entry says how it moved, who moved it and when.
pub spec fn is_logged(before: State, after: State, key: (Text, Int), tx: Tx) -> Bool {
  before.places.row(key) is some(was)
    and after.places.row(key) is some(moved)
    and rules.tells_of(after.entries.row((key.0, key.1, was.entry_count)), key.0, was, moved, tx)
}

pub fn check_up_to_date(db: State, user: User, seen: Seen<Bookmark>) {
  seen.check_unchanged(current(db, user, seen.value), message: moved_on)
}

fn current(db: State, user: User, seen: Bookmark) -> Bookmark {
  Bookmark { ..seen, entry_count: access.place(db, user, seen.code, seen.number).entry_count }
}

// Between `prepare` and `save` is what only one kind of step does. A correction does the same in
// corrections.stet.
fn take_step(
  edit db: State,
  tx: Tx,
  user: User,
  key: (Text, Int),
  step: Step,
  reason: Reason?,
  note: Note,
) {
  claim if succeeds { is_logged(old db, db, key, tx) }
  claim if note == "" { db.notes_by(tx.user_id) == (old db).notes_by(tx.user_id) }

  var pending = prepare(db, tx, user, key, step, reason, note)

  // A note on a waiting request is about the school in question, which a grant can't seal.
  if step is :note {
    pending.entry.in_question = pending.entry.from.request?.turn()
  }

  // A request joins the end of the agency's list.
  if step.request() is not none {
    pending.place.asked = Asked { serial: db.request_count, entry_index: pending.index }
    db.request_count += 1
  }

  save(edit db, key, pending)
}

// A step that has been checked and isn't saved yet: its entry, that entry's position in the
// history, and its place as it will be.
pub data Pending { entry: Entry, index: Size, place: Place }

// What every step does, whatever its kind. It fails unless this user may take the step, it's in
// order, and it has the reason and the note that it needs.
pub fn prepare(
  db: State,
  tx: Tx,
  user: User,
  key: (Text, Int),
  step: Step,
  reason: Reason?,
  note: Note,
) -> Pending {
  (code, number) = key
  place = access.place(db, user, code, number)
  if access.refusal_in(db, user, code, place.course(), step, tx.now) is some(refusal) {
    fail calls.forbidden(refusal)
  }

  from = place.progress
  next = place.course().after(step) else fail calls.invalid(why_not(step, from))
  check_explained(step, reason, note)
  if not note.is_empty() and not access.may_write_note(db, user) {
    fail calls.invalid(no_more_notes, field: "note")
  }

  if not db.names.has(tx.user_id) { panic("every account is added with a name") }
  to = next.progress
  Pending {
    entry: Entry {
      step,
      from,
      to,
      reason,
      note: Frozen.of(note),
      author_id: tx.user_id,
      at: tx.now,
    },
    index: place.entry_count,
    place: Place {
      ..place,
      progress: to,
      earlier: next.earlier,
      entry_count: place.entry_count + 1,
      last_entry_at: tx.now,
    },
  }
}

pub fn save(edit db: State, key: (Text, Int), take pending: Pending) {
  Pending { entry, index, place } = take pending
  db.entries.insert((key.0, key.1, index), Private(key.0, entry))
  db.places.put(key, place)
}

fn why_not(step: Step, from: Progress) -> Str {
  if from.is_ineligible { return "This place is marked ineligible." }
  if from.request is not none {
    return "This place is with the agency, so it takes only notes and corrections."
  }

  out_of_order(step.kind())
}

table out_of_order(kind: StepKind) -> Str {
  :invite                       => "No school at this place is waiting to be invited."
  :agree or :refuse             => "Only a school that has an open invitation can answer."
  :withdraw                     => "Only a school that has agreed can withdraw."
  :take_back                    => "There's no step to take back."
  :ask_exclusion                => "The original school has dropped out, so this place has to stay in the rates."
  :ask_back                     => not_dropped_out
  :cancel or :grant or :decline => "No request is waiting at this place."
  else                          => "This place isn't marked ineligible."
}

const not_dropped_out =
  "A school can come back only if it has dropped out, and so has every school ahead of it."

fn check_explained(step: Step, reason: Reason?, note: Str) {
  is_drop_out = step is :refuse | :withdraw
  if is_drop_out and reason is none { fail calls.invalid("Choose a reason.", field: "reason") }
  if not is_drop_out and reason is not none {
    fail calls.invalid("Only a refusal or a withdrawal has a reason.")
  }

  if note.is_blank() {
    if step is :note { fail calls.invalid("Write the note.", field: "note") }
    if step is :correct {
      fail calls.invalid("Say where the new details came from.", field: "note")
    }

    if step.needs_note() or reason is some(:other) {
      fail calls.invalid("Say why, for the record.", field: "note")
    }
  }
}

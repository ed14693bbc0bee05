// Logging a step: an invitation, an answer, a note or a correction.
import calls { Seen }
import server/backend { Tx, User }
import server/private_rows { Private }
import ../share/progress { Step }
import ../share/reasons { Reason }
import ./access
import ./records { Entry, Note, Place }
import ./rules
import ./state { State }

// A place as someone saw it when they chose a step. Their screen may be out of date, and a refusal
// that was meant for one school must never be logged for the next.
pub data Bookmark { code: Text, number: Int, entry_count: Int }

const moved_on =
  "Someone has just logged something for this place, so yours wasn't saved. Look at it again first."

const some_moved_on =
  "Someone has just logged something for one of those places, so none was saved. Choose them again."

export mutation log(
  user: User,
  edit db: State,
  edit tx: Tx,
  seen: Seen<Bookmark>,
  step: Step,
  reason: Reason? = none,
  note: Note = "",
) {
  seen.check_unchanged(current(db, user, seen.value), message: moved_on)
  take_step(edit db, tx, user, (seen.value.code, seen.value.number), step, reason, note)
}

// For a batch of letters. Either every invitation is logged, or none is.
export mutation invite_all(user: User, edit db: State, edit tx: Tx, seen: Seen<List<Bookmark>>) {
  seen.check_unchanged(seen.value.map(it => current(db, user, it)), message: some_moved_on)
  places_before = copy db.places
  for bookmark in seen.value {
    // Each place that has moved so far has its entry.
    invariant every key: (Text, Int) {
      if places_before.row(key) is some(was) and db.places.row(key) is some(place) {
        place == was
          or rules.tells_of(db.entries.row((key.0, key.1, was.entry_count)), key.0, was, place, tx)
      }
    }

    key = (bookmark.code, bookmark.number)
    if db.places.get(key) != places_before.get(key) {
      fail calls.invalid("Place {bookmark.number} is in that batch twice.")
    }

    take_step(edit db, tx, user, key, :invite, none, "")
  }
}

fn current(db: State, user: User, seen: Bookmark) -> Bookmark {
  Bookmark { ..seen, entry_count: access.place(db, user, seen.code, seen.number).entry_count }
}

fn take_step(
  edit db: State,
  tx: Tx,
  user: User,
  key: (Text, Int),
  step: Step,
  reason: Reason?,
  note: Note,
) {
  (code, number) = key
  place = access.place(db, user, code, number)
  if access.refusal_in(db, user, code, place.progress, step, tx.now) is some(refusal) {
    fail calls.forbidden(refusal)
  }

  from = place.progress
  to = from.after(step) else fail calls.invalid(out_of_order(step, from.is_ineligible))
  check_explained(step, reason, note)
  if not db.names.has(tx.user_id) { panic("every account is added with a name") }
  entry = Entry { step, from, to, reason, note, author_id: tx.user_id, at: tx.now }
  db.entries.insert((code, number, place.entry_count), Private(code, entry))
  db.places.put(key, Place {
    ..place,
    progress: to,
    entry_count: place.entry_count + 1,
    last_entry_at: tx.now,
  })
}

table out_of_order(step: Step, is_ineligible: Bool) -> Str {
  _                 | true  => "This place is marked ineligible."
  :invite           | false => "No school at this place is waiting to be invited."
  :agree or :refuse | false => "Only a school that has an open invitation can answer."
  :withdraw         | false => "Only a school that has agreed can withdraw."
  :take_back        | false => "There's no step to take back."
  _                 | false => "This place isn't marked ineligible."
}

fn check_explained(step: Step, reason: Reason?, note: Str) {
  is_drop_out = step is :refuse | :withdraw
  if is_drop_out and reason is none { fail calls.invalid("Choose a reason.", field: "reason") }
  if not is_drop_out and reason is not none {
    fail calls.invalid("Only a refusal or a withdrawal has a reason.")
  }

  if note.is_blank() {
    if step is :note { fail calls.invalid("Write the note.", field: "note") }
    if step is :take_back | :exclude | :restore or reason is some(:other) {
      fail calls.invalid("Say why, for the record.", field: "note")
    }
  }
}

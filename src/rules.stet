// What `State.rules` asks of every change. Each function compares the State before and after it.
import server/private_rows { Private }
import server/saved_state { Tx }
import ../share/course { Course }
import ../share/progress { Progress, Step, Turn }
import ./access
import ./records { Asked, Entry, Place, max_notes }
import ./state { EntryKey, State }

// A history shows only its authors' names. Two that an earlier release saved may be the same, so
// this isn't a unique index.
pub fn gives_only_free_names(before: State, after: State) -> Bool {
  after.names.all_changes(before.names, (user_id, _, new_name) => {
    new_name is not some(name) or not after.is_name_taken(name, user_id)
  })
}

pub fn leaves_set_up_alone(before: State, after: State) -> Bool {
  after.survey == before.survey
    and after.countries.all_changes(before.countries, (_, _, _) => false)
    and after.postings.all_changes(before.postings, (_, _, _) => false)
    and after.lineups.all_changes(before.lineups, (_, _, _) => false)
    and after.places.all_changes(before.places, (key, _, _) => before.is_released(key.0))
}

pub fn keeps_released_samples(before: State, after: State) -> Bool {
  stays_released = after.countries.all_changes(before.countries, (code, _, _) => {
    not before.is_released(code) or after.is_released(code)
  })

  same_schools =
    after.lineups.all_changes(before.lineups, (key, _, _) => not before.is_released(key.0))
  same_places = after.places.all_changes(before.places, (key, old_place, new_place) => {
    not before.is_released(key.0)
      or (old_place?.stratum == new_place?.stratum and old_place?.weight == new_place?.weight)
  })

  stays_released and same_schools and same_places
}

// A place starts with nobody invited, and then moves only by a step that this user may take.
pub fn takes_allowed_steps(before: State, after: State, tx: Tx) -> Bool {
  after.places.all_changes(before.places, (key, old_place, new_place) => {
    place = new_place else return true
    if not before.is_released(key.0) { return place.course() == Course {} }
    old_place is some(was) and is_allowed_move(before, tx, key.0, was, place)
  })
}

pub fn is_allowed_move(before: State, tx: Tx, code: Str, was: Place, place: Place) -> Bool {
  (from, to) = (was.course(), place.course())
  actor = before.actor(tx.user_id, tx.role, code)
  is_closed = before.is_closed(code, tx.now)
  before.is_released(code) and Step.all.any(step => {
    from.after(step) == some(to) and access.step_refusal(actor, from, step, is_closed) is none
  })
}

// Both rates are out of the eligible places. So a place that left them after its original school
// had dropped out would take that drop-out with it.
pub fn keeps_drop_outs_counted(before: State, after: State) -> Bool {
  after.places.all_changes(before.places, (key, old_place, new_place) => {
    from = old_place?.progress else return true
    is_counted_drop_out = before.is_released(key.0)
      and from.original is :refused | :withdrawn
      and not from.is_ineligible
    not is_counted_drop_out or new_place?.progress.is_ineligible == some(false)
  })
}

// Only the agency's decision on a request can move a school or a rate, and it ends that request.
pub fn leaves_requests_to_the_agency(before: State, after: State, is_agency: Bool) -> Bool {
  after.places.all_changes(before.places, (key, old_place, new_place) => {
    (some(from), some(to)) = (old_place?.progress, new_place?.progress) else return true
    if not before.is_released(key.0) or (from.request is none and to.request is none) {
      return true
    }

    is_unmoved = Progress { ..from, request: none } == Progress { ..to, request: none }
    is_unmoved or (is_agency and to.request is none)
  })
}

// Each change to a released place adds the next entry of its history, which tells the truth.
pub fn logs_each_step(before: State, after: State, tx: Tx) -> Bool {
  after.places.all_changes(before.places, (key, old_place, new_place) => {
    if not before.is_released(key.0) { return true }
    (some(was), some(place)) = (old_place, new_place) else return false
    tells_of(after.entries.get((key.0, key.1, was.entry_count)), key.0, was, place, tx)
  })
}

// Whether the entry says how a place moved from `was` to `place`, who moved it and when.
pub fn tells_of(stored: Private<Entry>?, code: Str, was: Place, place: Place, tx: Tx) -> Bool {
  row = stored else return false
  entry = row.read(private_rows.read_as(code)) else return false
  place.entry_count == was.entry_count + 1
    and (entry.from, entry.to) == (was.progress, place.progress)
    and was.course().after(entry.step) == some(place.course())
    and (entry.author_id, entry.at) == (tx.user_id, tx.now)
}

// A new request gets the next serial and points to its own entry. No other step changes those.
pub fn queues_each_request(before: State, after: State) -> Bool {
  after.request_count >= before.request_count
    and after.places.all_changes(before.places, (key, old_place, new_place) => {
      (some(was), some(place)) = (old_place, new_place) else return true
      if not before.is_released(key.0) { return true }
      if was.progress.request is not none or place.progress.request is none {
        return place.asked == was.asked
      }

      place.asked == Asked { serial: before.request_count, entry_index: was.entry_count }
        and after.request_count > before.request_count
    })
}

// An entry is only ever added, and only as the next one of a place that has just moved.
pub fn only_adds_to_history(before: State, after: State) -> Bool {
  after.entries.all_changes(before.entries, (key, old_entry, _) => {
    (code, number, index) = key
    old_entry is none
      and before.is_released(code)
      and before.places.get((code, number))?.entry_count == some(index)
      and after.places.get((code, number))?.entry_count != some(index)
  })
}

// Recruiters lose a school's entries when it's sealed. While a request waits, its place doesn't
// move, so the grant that would follow a note at once is the one that follows it later.
pub fn keeps_notes_through_grants(before: State, after: State) -> Bool {
  after.entries.all_changes(before.entries, (key, _, _) => {
    entry = entry_at(after, key) else return true
    granted = entry.to.after(:grant) else return true
    entry.step != :note or granted.reveals(entry.turn())
  })
}

// An entry has its author's id, and is shown under the name that's saved for that id. So changing
// or removing that name would rewrite the history as surely as changing the entry.
pub fn keeps_authors_names(before: State, after: State, tx: Tx) -> Bool {
  is_named = after.entries.all_changes(before.entries, (_, _, _) => after.names.has(tx.user_id))
  is_named and after.names.all_changes(before.names, (user_id, old_name, _) => {
    old_name is none or not after.has_logged(user_id)
  })
}

// Someone who is over the limit, as after leaving the agency, can still log a step with no note.
pub fn keeps_to_note_limit(before: State, after: State, tx: Tx) -> Bool {
  after.note_count(tx.user_id) <= max(max_notes, before.note_count(tx.user_id))
}

// A released lineup is fixed, and so is each entry. So a school's details can change only with its
// row in `latest_corrections`, and that moves only to a new entry about it.
pub fn logs_each_correction(before: State, after: State) -> Bool {
  are_logged = after.latest_corrections.all_changes(before.latest_corrections, (key, _, latest) => {
    (code, number, turn) = key
    index = latest else return false
    not before.entries.has((code, number, index))
      and entry_at(after, (code, number, index))?.correction is some(correction)
      and Int(correction.turn) == turn
  })

  // The history works out a school's earlier names from its corrections, so they have to be true.
  are_logged and after.entries.all_changes(before.entries, (key, _, _) => {
    entry = entry_at(after, key) else return true
    correction = entry.correction else return entry.step != :correct
    entry.step is :correct
      and before.school(key.0, key.1, correction.turn)?.details() == correction.from
      and after.school(key.0, key.1, correction.turn)?.details() == correction.to
  })
}

fn entry_at(db: State, key: EntryKey) -> Entry? {
  stored = try db.entries.get(key)
  try stored.read(private_rows.read_as(key.0))
}

// The rates come from the places' progress and weights, and another rule fixes the weights.
pub fn corrects_one_school(before: State, after: State) -> Bool {
  after.latest_corrections.all_changes(before.latest_corrections, (key, _, _) => {
    (code, number, corrected) = key
    before.places.get((code, number))?.course() == after.places.get((code, number))?.course()
      and Turn.all.all(turn => {
        Int(turn) == corrected
          or before.school(code, number, turn) == after.school(code, number, turn)
      })
  })
}

// A recruiter changes only the contact, and only of a school that they can see.
pub fn corrects_only_what_they_may(before: State, after: State, tx: Tx) -> Bool {
  after.latest_corrections.all_changes(before.latest_corrections, (key, _, _) => {
    (code, number, corrected) = key
    turn = Turn.all.get(corrected) else return false
    was = before.school(code, number, turn) else return false
    school = after.school(code, number, turn) else return false
    school.id == was.id and match before.actor(tx.user_id, tx.role, code) {
      :agency => true
      :recruiter => (school.name, school.town) == (was.name, was.town)
        and before.places.get((code, number))?.progress.reveals(turn) == some(true)
      :outsider => false
    }
  })
}

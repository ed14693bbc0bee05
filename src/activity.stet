// What has been logged, at one place or in a whole country.
import fields
import extra/data_table { Query, ServerPage }
import server/backend { User }
import ../share/progress { Progress, Step, Turn }
import ../share/reasons { Reason }
import ../share/school_details { Correction }
import ./access
import ./account
import ./activity_search
import ./records { Entry, Note }
import ./state { State }

// `is_quick` marks a drop-out that was logged within an hour of the school's invitation. It may be
// innocent, but that's also how someone would pass over a hard school without asking it.
pub data ShownEntry {
  number: Int,
  index: Int,
  step: Step,
  turn: Turn,
  from: Progress,
  to: Progress,
  school_name: Text,            // as it was until this was logged
  present_name: Frozen<Text>?,  // if that's different
  correction: Frozen<Correction>?,
  reason: Reason?,
  note: Frozen<Note>,
  author: Text,
  at: Moment,
  is_quick: Bool,
}

pub ShownEntry is fields.Fields

// `authors` are those of all the entries that this user may see, for the filter to offer.
pub data Activity { page: ServerPage<ShownEntry>, authors: List<Text> }

export query of_country(user: User, db: State, code: Text, query: Query = Query {}) -> Activity {
  claim succeeds == access.may_see_country(db, user, code)

  // The search is of every entry that they may see, and the page is cut from what it finds.
  spec shown = shown_histories(db, user, code)
  claim if succeeds {
    result.page == query.page_of(activity_search.matching(shown, query))
  }

  _ = access.country(db, user, code)
  entries = by_place(db, user, code)
  authors = activity_search.authors(entries)
  Activity { page: query.page_of(activity_search.matching(entries, query)), authors }
}

fn by_place(db: State, user: User, code: Str) -> List<ShownEntry> {
  claim result == shown_histories(db, user, code)

  access.places(db, user, code).flat_map(((number, _)) => of_place(db, user, code, number))
}

// Oldest first.
pub fn of_place(db: State, user: User, code: Str, number: Int) -> List<ShownEntry> {
  claim result == shown_history(db, user, code, number)

  history = access.history(db, user, code, number)
  corrections = next_corrections(history)

  // A renamed school's entries share its present name, or a long history would take twice the room.
  present_names = Turn.all.map(turn => {
    if not history.any(entry => entry.turn() == turn) { return none }
    some(Frozen.of((try access.school(db, user, code, number, turn)).name))
  })

  List.filled_by(history.size, index => {
    entry = history[index]
    present_name = present_names[Int(entry.turn())] else panic("its entry is shown")
    name = corrections[index]?.from.name else present_name.value
    ShownEntry {
      number,
      index,
      step: entry.step,
      turn: entry.turn(),
      from: entry.from,
      to: entry.to,
      present_name: if name != present_name.value { present_name } else { none },
      school_name: name,
      correction: entry.correction,
      reason: entry.reason,
      note: entry.note,
      author: account.name_of(db, entry.author_id),
      at: entry.at,
      is_quick: is_quick(entry, history[..index]),
    }
  })
}

// For each entry, the first correction of its school from there on. That has the school's details
// as they were when the entry was logged.
fn next_corrections(history: [Entry]) -> List<Frozen<Correction>?> {
  claim result.size == history.size
  claim every index in 0..history.size {
    result[index] == first_correction(history[index..], history[index].turn())
  }

  var found = List.filled(history.size, no_correction), next = [no_correction; 3]
  for index, entry in reverse history {
    invariant found.size == history.size
    invariant every turn: Turn { next[Int(turn)] == first_correction(history[index..], turn) }

    invariant every later in index..history.size {
      found[later] == first_correction(history[later..], history[later].turn())
    }

    if entry.correction is not none { next[Int(entry.turn())] = entry.correction }
    found[index] = next[Int(entry.turn())]
  }

  found
}

const no_correction: Frozen<Correction>? = none

spec fn first_correction(entries: [Entry], turn: Turn) -> Frozen<Correction>? {
  entries.first_where(entry => entry.correction?.turn == some(turn))?.correction
}

// The name that an entry's school had until that entry was logged.
spec fn name_at(history: [Entry], index: Int, present_name: Text) -> Text {
  first_correction(history[index..], history[index].turn())?.from.name else present_name
}

// Rule 8's harm: a new entry changes the name in an old one. `State.rules` has each correction
// start from its school's present details.
pub proof fn a_new_entry_renames_no_old_one(
  history: [Entry],
  added: Entry,
  index: Int,
  name: Text,
) {
  require 0 <= index < history.size

  spec correction = if added.turn() == history[index].turn() { added.correction } else { none }

  require correction is not some(made) or made.from.name == name

  claim name_at(history + [added], index, correction?.to.name else name)
    == name_at(history, index, name)
}

// Rule 8. An entry is shown as it was saved, under its own author's name and the one that its own
// school had then.
pub spec fn shown_history(db: State, user: User, code: Str, number: Int) -> [ShownEntry] {
  saved = access.visible_history(db, user, code, number)
  if saved.size > Size.max_items() { return [] }  // No real history is that long.
  range_list(0, saved.size).map(index => {
    present_name = access.visible_school(db, user, code, number, saved[index].turn())?.name else ""
    name = name_at(saved, index, present_name)
    ShownEntry {
      number,
      index,
      step: saved[index].step,
      turn: saved[index].turn(),
      from: saved[index].from,
      to: saved[index].to,
      school_name: name,
      present_name: if name != present_name { Frozen.of(present_name) } else { none },
      correction: saved[index].correction,
      reason: saved[index].reason,
      note: saved[index].note,
      author: db.names.row(saved[index].author_id) else "",
      at: saved[index].at,
      is_quick: is_quick(saved[index], saved[..index]),
    }
  })
}

pub spec fn shown_histories(db: State, user: User, code: Str) -> [ShownEntry] {
  access.visible_places(db, user, code)
    .flat_map(((number, _)) => shown_history(db, user, code, number))
}

fn is_quick(entry: Entry, earlier: [Entry]) -> Bool {
  if entry.step is not :refuse | :withdraw { return false }
  invitation = earlier.last_where(it => it.step is :invite and it.turn() == entry.turn())
  invitation is some(sent) and entry.at - sent.at < 1h
}

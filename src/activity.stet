// What has been logged, at one place or in a whole country.
import fields
import server/backend { User }
import ../share/progress { Progress, Step, Turn }
import ../share/reasons { Reason }
import ./access
import ./account
import ./records { Entry }
import ./state { State }

// `is_quick` marks a drop-out that was logged within an hour of the school's invitation. It may be
// innocent, but that's also how someone would pass over a hard school without asking it.
pub data ShownEntry {
  number: Int,
  index: Int,
  step: Step,
  turn: Turn,
  from: Progress,
  school_name: Text,
  reason: Reason?,
  note: Text,
  author: Text,
  at: Moment,
  is_quick: Bool,
}

pub ShownEntry is fields.Fields

// Newest first.
export query of_country(user: User, db: State, code: Text) -> List<ShownEntry> {
  claim succeeds == access.may_see_country(db, user, code)
  claim if succeeds {
    is_permutation(
      result,
      access.visible_places(db, user, code)
        .flat_map(((number, _)) => of_place(db, user, code, number)),
    )
  }

  _ = access.country(db, user, code)
  access.places(db, user, code)
    .flat_map(((number, _)) => of_place(db, user, code, number))
    .sorted_by(entry => entry.at)
    .reversed()
}

// Oldest first.
pub fn of_place(db: State, user: User, code: Str, number: Int) -> List<ShownEntry> {
  spec saved = access.history(db, user, code, number)
  claim result.size == saved.size
  claim every i in 0..saved.size { result[i].tells_of(saved[i], db, user, code, number) }

  history = access.history(db, user, code, number)
  List.filled_by(history.size, index => {
    entry = history[index]
    school = access.school(db, user, code, number, entry.turn()) else panic("its entry is shown")
    ShownEntry {
      number,
      index,
      step: entry.step,
      turn: entry.turn(),
      from: entry.from,
      school_name: school.name,
      reason: entry.reason,
      note: entry.note,
      author: account.name_of(db, entry.author_id),
      at: entry.at,
      is_quick: is_quick(entry, history[..index]),
    }
  })
}

// Rule 9. An entry is shown as it was saved, under its own author's name and its own school's.
spec fn ShownEntry.tells_of(
  self,
  entry: Entry,
  db: State,
  user: User,
  code: Str,
  number: Int,
) -> Bool {
  (@number, @step, @turn, @from) == (number, entry.step, entry.turn(), entry.from)
    and (@reason, @note, @at) == (entry.reason, entry.note, entry.at)
    and @author == (db.names.row(entry.author_id) else "")
    and access.school(db, user, code, number, entry.turn())?.name == @school_name
}

fn is_quick(entry: Entry, earlier: [Entry]) -> Bool {
  invitation = earlier.last_where(it => it.step is :invite and it.turn() == entry.turn())
  entry.step is :refuse | :withdraw and invitation is some(sent) and entry.at - sent.at < 1h
}

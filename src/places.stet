// One place, as its page shows it.
import server/backend { Now, User }
import ../share/progress { Progress, Step, Turn }
import ../share/reasons { Reason }
import ./access
import ./account
import ./records { Entry, School }
import ./state { State }
import ./steps { Bookmark }

pub data PlacePage {
  bookmark: Bookmark,
  stratum: Text,
  progress: Progress,
  slots: List<Slot>,
  history: List<ShownEntry>,  // newest first
  offered: List<Step>,
}

// `school` is none while it's sealed from this user.
pub data Slot { key turn: Turn, school: School? }

pub data ShownEntry {
  index: Int,
  step: Step,
  turn: Turn,
  from: Progress,
  school_name: Text,
  reason: Reason?,
  note: Text,
  author: Text,
  at: Moment,
}

export query one(user: User, db: State, now: Now, code: Text, number: Int) -> PlacePage {
  place = access.place(db, user, code, number)
  PlacePage {
    bookmark: Bookmark { code, number, entry_count: place.entry_count },
    stratum: place.stratum,
    progress: place.progress,
    slots: Turn.all.map(turn => Slot { turn, school: access.school(db, user, code, number, turn) }),
    history: history(db, user, code, number).reversed(),
    offered: Step.all.filter(step => access.offers(db, user, code, place.progress, step, now)),
  }
}

fn history(db: State, user: User, code: Str, number: Int) -> List<ShownEntry> {
  var shown = List<ShownEntry>()
  for index, entry in access.history(db, user, code, number) {
    school = access.school(db, user, code, number, entry.turn()) else continue
    Entry { step, from, reason, note, at, .. } = entry
    author = account.name_of(db, entry.author_id)
    shown.push(ShownEntry {
      index,
      step,
      turn: entry.turn(),
      from,
      school_name: school.name,
      reason,
      note,
      author,
      at,
    })
  }

  shown
}

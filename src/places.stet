// One place, as its page shows it.
import server/backend { Now, User }
import ../share/progress { Progress, Step, Turn }
import ./access
import ./activity { ShownEntry }
import ./records { School }
import ./state { State }
import ./steps { Bookmark }

pub data PlacePage {
  bookmark: Bookmark,
  stratum: Text,
  progress: Progress,
  slots: List<Slot>,
  history: List<ShownEntry>,  // newest first
  offered: List<Step>,
}

// `school` is none while it's sealed from this user.
pub data Slot { key turn: Turn, school: School? }

export query one(user: User, db: State, now: Now, code: Text, number: Int) -> PlacePage {
  claim if succeeds {
    result.history == activity.shown_history(db, user, code, number).reversed()
  }

  claim if succeeds {
    result.offered
      == Step.all.filter(step => access.offers(db, user, code, result.progress, step, now))
  }

  place = access.place(db, user, code, number)
  PlacePage {
    bookmark: Bookmark { code, number, entry_count: place.entry_count },
    stratum: place.stratum,
    progress: place.progress,
    slots: Turn.all.map(turn => Slot { turn, school: access.school(db, user, code, number, turn) }),
    history: activity.of_place(db, user, code, number).reversed(),
    offered: Step.all.filter(step => access.offers(db, user, code, place.progress, step, now)),
  }
}

// One place, as its page shows it.
import server/backend { Now, User }
import ../share/progress { Progress, Step, Turn }
import ../share/school_details { School }
import ./access
import ./activity { ShownEntry }
import ./state { State }
import ./steps { Bookmark }

pub data PlacePage {
  bookmark: Bookmark,
  stratum: Text,
  progress: Progress,
  before_last_move: Progress?,  // what taking back would return to
  slots: List<Slot>,
  history: List<ShownEntry>,  // one page of it, newest first
  page: Size,
  page_count: Size,
  offered: List<Step>,
}

// `school` is none while it's sealed from this user.
pub data Slot { key turn: Turn, school: School? }

const page_size = 50

// `page` counts from 1, and one that isn't there gives the nearest. Only the entries that this user
// may see take up room on a page.
export query one(
  user: User,
  db: State,
  now: Now,
  code: Text,
  number: Int,
  page: Int = 1,
) -> PlacePage {
  spec whole = activity.shown_history(db, user, code, number).reversed()
  claim if succeeds {
    result.page_count == max(1, (whole.size + page_size - 1) / page_size)
      and result.page == max(1, min(page, result.page_count))
      and result.history
        == whole[(result.page - 1) * page_size..min(result.page * page_size, whole.size)]
  }

  // No entry is out of reach.
  claim if succeeds {
    every i in 0..whole.size {
      if page == i / page_size + 1 {
        result.page == page and result.history.get(i % page_size) == whole[i]
      }
    }
  }

  claim if succeeds {
    db.places.row((code, number)) is some(saved)
      and result.progress == saved.progress
      and result.offered
        == Step.all.filter(step => access.offers(db, user, code, saved.course(), step, now))
  }

  place = access.place(db, user, code, number)
  var history = activity.of_place(db, user, code, number)
  history.reverse()
  page_count = max(1, history.size.ceil_div(page_size))
  shown_page = page.clamp(1, page_count)
  PlacePage {
    bookmark: Bookmark { code, number, entry_count: place.entry_count },
    stratum: place.stratum,
    progress: place.progress,
    before_last_move: place.course().before_last_move(),
    slots: Turn.all.map(turn => Slot { turn, school: access.school(db, user, code, number, turn) }),
    history: history[(shown_page - 1) * page_size..min(shown_page * page_size, history.size)],
    page: shown_page,
    page_count,
    offered: Step.all.filter(step => access.offers(db, user, code, place.course(), step, now)),
  }
}

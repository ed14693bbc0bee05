// A country's recruiting book, which has a row for each place and the school whose turn it is.
import fields
import server/backend { Now, User }
import ../share/progress { Progress, Turn }
import ../share/school_details { School }
import ../share/stages { Stage, stage_of }
import ./access
import ./records { Place }
import ./state { State }
import ./steps { Bookmark }

pub data BookRow {
  key number: Int,
  school: School,
  replaces: Text,    // the names of the schools that dropped out ahead of it
  stood_down: Text,  // and of those that are stood down, which someone has to tell
  turn: Turn,
  stratum: Text,
  progress: Progress,
  stage: Stage,
  last_entry_at: Moment?,
  bookmark: Bookmark,
  may_invite: Bool,
}

pub BookRow is fields.Fields

export query rows(user: User, db: State, now: Now, code: Text) -> List<BookRow> {
  claim succeeds == access.may_see_country(db, user, code)
  spec saved = access.visible_places(db, user, code)
  claim if succeeds {
    result.size == saved.size and every i in 0..saved.size {
      result[i].is_right(db, user, now, code, saved[i].0, saved[i].1)
    }
  }

  _ = access.country(db, user, code)
  access.places(db, user, code).map(((number, place)) => {
    turn = place.progress.turn()
    ahead = Turn.all[..Int(turn)].filter_map(it => access.school(db, user, code, number, it))
    BookRow {
      number,
      school: access.school(db, user, code, number, turn) else panic("its turn has come"),
      replaces: ahead.map(school => school.name).join(" and "),
      stood_down: stood_down_names(db, user, code, number, place.progress),
      turn,
      stratum: place.stratum,
      progress: place.progress,
      stage: stage_of(place.progress, place.last_entry_at, now),
      last_entry_at: place.last_entry_at,
      bookmark: Bookmark { code, number, entry_count: place.entry_count },
      may_invite: access.offers(db, user, code, place.course(), :invite, now),
    }
  })
}

fn stood_down_names(db: State, user: User, code: Str, number: Int, progress: Progress) -> Text {
  claim result == names_stood_down(db, user, code, number, progress)

  Turn.all
    .filter(turn => progress.status(turn) is :stood_down)
    .map(turn => (access.school(db, user, code, number, turn) else panic("it was invited")).name)
    .join(" and ")
}

spec fn names_stood_down(
  db: State,
  user: User,
  code: Str,
  number: Int,
  progress: Progress,
) -> Text {
  first = access.visible_school(db, user, code, number, :first)?.name else ""
  second = access.visible_school(db, user, code, number, :second)?.name else ""
  match (progress.first, progress.second) {
    (:stood_down, :stood_down) => "{first} and {second}"
    (:stood_down, _) => first
    (_, :stood_down) => second
    else => ""
  }
}

// A row names the school whose turn it is, and its bookmark is for that very place.
pub spec fn BookRow.is_right(
  self,
  db: State,
  user: User,
  now: Moment,
  code: Str,
  number: Int,
  place: Place,
) -> Bool {
  turn = place.progress.turn()
  ahead = Turn.all[..Int(turn)].filter_map(it => access.visible_school(db, user, code, number, it))
  (@number, @turn, @stratum, @progress) == (number, turn, place.stratum, place.progress)
    and access.visible_school(db, user, code, number, turn) == @school
    and @replaces == ahead.map(school => school.name).join(" and ")
    and @stood_down == names_stood_down(db, user, code, number, place.progress)
    and @stage == stage_of(place.progress, place.last_entry_at, now)
    and @last_entry_at == place.last_entry_at
    and @bookmark == Bookmark { code, number, entry_count: place.entry_count }
    and @may_invite == access.offers(db, user, code, place.course(), :invite, now)
}

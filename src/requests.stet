// The agency's list of the requests that are waiting, in every country.
import fields
import extra/data_table { Query, ServerPage }
import server/backend { Staff, User }
import ../share/progress { Request }
import ./access
import ./account
import ./records { Asked, Note, Place }
import ./state { State }

pub data WaitingRequest {
  code: Text,
  country: Text,
  number: Int,
  school_name: Text,
  request: Request,
  note: Frozen<Note>,
  author: Text,
  at: Moment,
}

pub WaitingRequest is fields.Fields

// Only the requests on the page that's asked for are read, so the list opens however many wait.
export query waiting(
  staff: Staff,
  db: State,
  query: Query = Query {},
) -> ServerPage<WaitingRequest> {
  user = User.of_staff(staff)
  page = query.page_of(queue(db, user))
  rows = page.rows.map(queued => in_full(db, user, queued))
  ServerPage { rows, total: page.total, query: page.query }
}

data Queued { code: Text, number: Int, request: Request, asked: Asked }

// Oldest first.
fn queue(db: State, user: User) -> List<Queued> {
  spec saved = access.visible_codes(db, user).flat_map(code => {
    access.visible_places(db, user, code)
      .filter_map(((number, place)) => queued_at(code, number, place))
  })

  claim is_permutation(result, saved)
  claim every i in 1..result.size { result[i - 1].asked.serial <= result[i].asked.serial }

  var found = access.country_codes(db, user).flat_map(code => {
    access.places(db, user, code).filter_map(((number, place)) => queued_at(code, number, place))
  })

  found.sort_by(queued => queued.asked.serial)
  found
}

fn queued_at(code: Str, number: Int, place: Place) -> Queued? {
  claim (result is none) == (place.progress.request is none)
  claim if result is some(queued) {
    (queued.code, queued.number) == (code, number)
      and place.progress.request == queued.request
      and place.asked == queued.asked
  }

  request = try place.progress.request
  Queued { code, number, request, asked: place.asked else panic("each request is queued") }
}

fn in_full(db: State, user: User, queued: Queued) -> WaitingRequest {
  Queued { code, number, request, asked } = queued
  entry = access.entry(db, user, code, number, asked.entry_index) else panic("it has an entry")
  school = access.school(db, user, code, number, entry.turn()) else panic("its entry is shown")
  WaitingRequest {
    code,
    country: access.country(db, user, code).name,
    number,
    school_name: school.name,
    request,
    note: entry.note,
    author: account.name_of(db, entry.author_id),
    at: entry.at,
  }
}

// Spreadsheets to download, as CSV text.
import calls
import csv
import server/backend { Now, User }
import ../share/progress { Turn }
import ../share/stages { stage_of }
import ../share/tally
import ../share/tally { Rate }
import ./access
import ./participation { Standing, counted, places_seen, standing, verdict_on }
import ./records { Place }
import ./state { State }

// Excel needs this at the start, to read the text as UTF-8.
const byte_order_mark = "\u{feff}"

fn sheet_text(formats: List<csv.ColumnFormat>, headings: [Text], rows: [List<Text>]) -> Text {
  var sheet = csv.Writer.for_people(',', formats)
  sheet.write_row(headings)
  for row in rows { sheet.write_row(row) }
  "{byte_order_mark}{sheet.take_text()}"
}

const rate_columns: List<Text> = [
  "code", "country", "eligible_places", "original_schools", "first_substitutes",
  "second_substitutes",
  "original_rate", "rate_with_substitutes", "standard",
  "weighted_original_rate", "weighted_rate_with_substitutes", "weighted_standard",
]

export query rates(user: User, db: State, now: Now) -> Text {
  sheet_text([:words, :words], rate_columns, rate_rows(db, user, now))
}

// A row for each country whose sample is released.
fn rate_rows(db: State, user: User, now: Moment) -> List<List<Text>> {
  claim succeeds and result == listed_rates(db, user, now)

  access.country_codes(db, user)
    .filter(code => db.is_released(code))
    .map(code => rate_row(db, user, now, code))
}

fn rate_row(db: State, user: User, now: Moment, code: Str) -> List<Text> {
  claim succeeds == access.may_see_country(db, user, code)
  claim if succeeds { result == rates_of(db, user, now, code) }

  plain = standing(db, user, now, code, :unweighted)
  counts = [
    plain.places.eligible(),
    plain.places.originals,
    plain.places.first,
    plain.places.second,
  ]
  [copy plain.code, copy plain.name]
    + counts.map(count => "{count}")
    + rate_cells(plain)
    + rate_cells(standing(db, user, now, code, :weighted))
}

fn rate_cells(shown: Standing) -> List<Text> {
  [
    percent(shown.tally.original_rate()),
    percent(shown.tally.rate_with_substitutes()),
    shown.verdict?.title else "",
  ]
}

fn percent(rate: Rate) -> Text {
  claim result == percent_of(rate.part, rate.whole)

  rate.text().strip_suffix("%") else ""
}

pub spec fn listed_rates(db: State, user: User, now: Moment) -> [List<Text>] {
  access.visible_codes(db, user)
    .filter(code => db.countries.row(code)?.sample == some(:released))
    .map(code => rates_of(db, user, now, code))
}

// What belongs under each of `rate_columns`, worked out from the saved places.
pub spec fn rates_of(db: State, user: User, now: Moment, code: Str) -> List<Text> {
  plain = counted(places_seen(db, user, code), :unweighted)
  weighted = counted(places_seen(db, user, code), :weighted)
  [
    code,
    db.countries.row(code)?.name else "",
    "{plain.sum(tally.if_eligible)}",
    "{plain.sum(tally.if_original_agreed)}",
    "{plain.sum(tally.if_first_agreed)}",
    "{plain.sum(tally.if_second_agreed)}",
    percent_of(plain.sum(tally.if_original_agreed), plain.sum(tally.if_eligible)),
    percent_of(plain.sum(tally.if_any_school_agreed), plain.sum(tally.if_eligible)),
    verdict_on(db, now, code, plain)?.title else "",
    percent_of(weighted.sum(tally.if_original_agreed), weighted.sum(tally.if_eligible)),
    percent_of(weighted.sum(tally.if_any_school_agreed), weighted.sum(tally.if_eligible)),
    verdict_on(db, now, code, weighted)?.title else "",
  ]
}

// To one decimal, rounded down, and blank if there's nothing to count.
spec fn percent_of(part: Int, whole: Int) -> Text {
  if whole == 0 { return "" }
  tenths = 1000 * part / whole
  "{tenths / 10}.{tenths % 10}"
}

const school_columns: List<Text> = [
  "place", "order", "school_id", "name", "town", "contact", "stratum", "status", "stage",
]

// A row for each school that isn't sealed, including one that's stood down. Sealed substitutes are
// left out even for the agency, so that the file is safe to pass on to a recruiter.
export query schools(user: User, db: State, now: Now, code: Text) -> Text {
  _ = access.country(db, user, code)
  if not db.is_released(code) { fail calls.invalid("This sample hasn't been released.") }
  formats: List<csv.ColumnFormat> = [:general, :general, :words, :words, :words, :words, :words]
  sheet_text(formats, school_columns, school_rows(db, user, now, code))
}

fn school_rows(db: State, user: User, now: Moment, code: Str) -> List<List<Text>> {
  claim result == listed_schools(db, user, now, code)

  access.places(db, user, code)
    .flat_map(((number, place)) => rows_of_place(db, user, now, code, number, place))
}

fn rows_of_place(
  db: State,
  user: User,
  now: Moment,
  code: Str,
  number: Int,
  place: Place,
) -> List<List<Text>> {
  claim result == listed_at(db, user, now, code, number, place)

  progress = place.progress
  stage = stage_of(progress, place.last_entry_at, now)
  Turn.all.filter(turn => progress.reveals(turn)).map(turn => {
    school = access.school(db, user, code, number, turn) else panic("it isn't sealed")
    cells: List<Text> = [
      "{number}",
      turn.name,
      school.id,
      school.name,
      school.town,
      school.contact,
      place.stratum,
      progress.status(turn).name,
      if turn == progress.turn() { stage.name } else { "" },
    ]
    cells
  })
}

pub spec fn listed_schools(db: State, user: User, now: Moment, code: Str) -> [List<Text>] {
  access.visible_places(db, user, code)
    .flat_map(((number, place)) => listed_at(db, user, now, code, number, place))
}

// What belongs under each of `school_columns`. A sealed substitute has no row, whoever is asking.
pub spec fn listed_at(
  db: State,
  user: User,
  now: Moment,
  code: Str,
  number: Int,
  place: Place,
) -> [List<Text>] {
  Turn.all.filter(turn => place.progress.reveals(turn)).map(turn => {
    school = access.visible_school(db, user, code, number, turn)
    [
      "{number}",
      turn.name,
      school?.id else "",
      school?.name else "",
      school?.town else "",
      school?.contact else "",
      place.stratum,
      place.progress.status(turn).name,
      if turn == place.progress.turn() {
        stage_of(place.progress, place.last_entry_at, now).name
      } else {
        ""
      },
    ]
  })
}

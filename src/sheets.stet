// Spreadsheets to download, as CSV text.
import calls
import csv
import server/backend { Now, User }
import ../share/progress { Turn }
import ../share/stages { stage_of }
import ../share/tally
import ../share/tally { Rate }
import ./access
import ./participation { Standing, counted, places_seen, standing }
import ./state { State }

// Excel needs this at the start, to read the text as UTF-8.
const byte_order_mark = "\u{feff}"

const rate_columns: List<Text> = [
  "code", "country", "eligible_places", "original_schools", "first_substitutes",
  "second_substitutes",
  "original_rate", "rate_with_substitutes", "standard",
  "weighted_original_rate", "weighted_rate_with_substitutes", "weighted_standard",
]

export query rates(user: User, db: State, now: Now) -> Text {
  var sheet = csv.Writer.for_people(',', [:words, :words])
  sheet.write_row(rate_columns)
  for row in rate_rows(db, user, now) { sheet.write_row(row) }
  "{byte_order_mark}{sheet.take_text()}"
}

// A row for each country whose sample is released.
fn rate_rows(db: State, user: User, now: Moment) -> List<List<Text>> {
  spec codes =
    access.visible_codes(db, user).filter(code => db.countries.row(code)?.sample == some(:released))
  claim succeeds and result.size == codes.size
  claim succeeds and every i in 0..codes.size { is_rate_row(result[i], db, user, now, codes[i]) }

  access.country_codes(db, user)
    .filter(code => db.is_released(code))
    .map(code => rate_row(db, user, now, code))
}

fn rate_row(db: State, user: User, now: Moment, code: Str) -> List<Text> {
  claim succeeds == access.may_see_country(db, user, code)
  claim if succeeds { is_rate_row(result, db, user, now, code) }

  plain = standing(db, user, now, code, :unweighted)
  counts = [
    plain.places.eligible(),
    plain.places.originals,
    plain.places.first,
    plain.places.second,
  ]
  [copy plain.code, copy plain.name]
    + counts.map(count => "{count}")
    + rate_cells(plain)
    + rate_cells(standing(db, user, now, code, :weighted))
}

fn rate_cells(shown: Standing) -> List<Text> {
  [
    percent(shown.tally.original_rate()),
    percent(shown.tally.rate_with_substitutes()),
    shown.verdict?.title else "",
  ]
}

fn percent(rate: Rate) -> Text {
  claim result == percent_of(rate.part, rate.whole)

  rate.text().strip_suffix("%") else ""
}

// What belongs under each of `rate_columns`, worked out from the saved places.
spec fn is_rate_row(cells: [Text], db: State, user: User, now: Moment, code: Str) -> Bool {
  country = db.countries.row(code) else return false
  plain = counted(places_seen(db, user, code), :unweighted)
  weighted = counted(places_seen(db, user, code), :weighted)
  cells.size == 12
    and cells[0] == code
    and cells[1] == country.name
    and cells[2] == "{plain.sum(tally.if_eligible)}"
    and cells[3] == "{plain.sum(tally.if_original_agreed)}"
    and cells[4] == "{plain.sum(tally.if_first_agreed)}"
    and cells[5] == "{plain.sum(tally.if_second_agreed)}"
    and cells[6] == percent_of(plain.sum(tally.if_original_agreed), plain.sum(tally.if_eligible))
    and cells[7] == percent_of(plain.sum(tally.if_any_school_agreed), plain.sum(tally.if_eligible))
    and standing(db, user, now, code, :unweighted) returns by_places
    and cells[8] == (by_places.verdict?.title else "")
    and cells[9]
      == percent_of(weighted.sum(tally.if_original_agreed), weighted.sum(tally.if_eligible))
    and cells[10]
      == percent_of(weighted.sum(tally.if_any_school_agreed), weighted.sum(tally.if_eligible))
    and standing(db, user, now, code, :weighted) returns by_weight
    and cells[11] == (by_weight.verdict?.title else "")
}

// To one decimal, rounded down, and blank if there's nothing to count.
spec fn percent_of(part: Int, whole: Int) -> Text {
  if whole == 0 { return "" }
  tenths = 1000 * part / whole
  "{tenths / 10}.{tenths % 10}"
}

const school_columns: List<Text> = [
  "place", "order", "school_id", "name", "town", "contact", "stratum", "status", "stage",
]

// A row for each school whose turn has come. Sealed substitutes are left out even for the agency,
// so that the file is safe to pass on to a recruiter.
export query schools(user: User, db: State, now: Now, code: Text) -> Text {
  _ = access.country(db, user, code)
  if not db.is_released(code) { fail calls.invalid("This sample hasn't been released.") }
  var sheet =
    csv.Writer.for_people(',', [:general, :general, :words, :words, :words, :words, :words])
  sheet.write_row(school_columns)
  for (number, place) in access.places(db, user, code) {
    progress = place.progress
    for turn in Turn.all.filter(it => progress.reveals(it)) {
      school = access.school(db, user, code, number, turn) else panic("its turn has come")
      stage = stage_of(progress, place.last_entry_at, now)
      sheet.write_row([
        "{number}",
        turn.name,
        school.id,
        school.name,
        school.town,
        school.contact,
        place.stratum,
        progress.status(turn).name,
        if turn == progress.turn() { stage.name } else { "" },
      ])
    }
  }

  "{byte_order_mark}{sheet.take_text()}"
}

// Spreadsheets to download, as CSV text.
import calls
import csv
import server/backend { Now, User }
import ../share/progress { Turn }
import ../share/stages { stage_of }
import ../share/tally { Rate }
import ./access
import ./participation { standing }
import ./state { State }

// Excel needs this at the start, to read the text as UTF-8.
const byte_order_mark = "\u{feff}"

const rate_columns: List<Text> = [
  "code", "country", "eligible_places", "original_schools", "first_substitutes",
  "second_substitutes",
  "original_rate", "rate_with_substitutes", "standard",
  "weighted_original_rate", "weighted_rate_with_substitutes", "weighted_standard",
]

// A row for each country whose sample is released.
export query rates(user: User, db: State, now: Now) -> Text {
  var sheet = csv.Writer.for_people(',', [:words, :words])
  sheet.write_row(rate_columns)
  for code in access.country_codes(db, user).filter(it => db.is_released(it)) {
    plain = standing(db, user, now, code, :unweighted)
    counts = [
      plain.places.eligible(),
      plain.places.originals,
      plain.places.first,
      plain.places.second,
    ]
    var cells: List<Text> = [copy code, copy plain.name]
    cells.extend(counts.map(count => "{count}"))
    for it in [plain, standing(db, user, now, code, :weighted)] {
      cells.push(percent(it.tally.original_rate()))
      cells.push(percent(it.tally.rate_with_substitutes()))
      cells.push(it.verdict?.title else "")
    }

    sheet.write_row(cells)
  }

  "{byte_order_mark}{sheet.take_text()}"
}

fn percent(rate: Rate) -> Text { rate.text().strip_suffix("%") else "" }

const school_columns: List<Text> = [
  "place", "order", "school_id", "name", "town", "contact", "stratum", "status", "stage",
]

// A row for each school whose turn has come. Sealed substitutes are left out even for the agency,
// so that the file is safe to pass on to a recruiter.
export query schools(user: User, db: State, now: Now, code: Text) -> Text {
  _ = access.country(db, user, code)
  if not db.is_released(code) { fail calls.invalid("This sample hasn't been released.") }
  var sheet =
    csv.Writer.for_people(',', [:general, :general, :words, :words, :words, :words, :words])
  sheet.write_row(school_columns)
  for (number, place) in access.places(db, user, code) {
    progress = place.progress
    for turn in Turn.all.filter(it => progress.reveals(it)) {
      school = access.school(db, user, code, number, turn) else panic("its turn has come")
      stage = stage_of(progress, place.last_entry_at, now)
      sheet.write_row([
        "{number}",
        turn.name,
        school.id,
        school.name,
        school.town,
        school.contact,
        place.stratum,
        progress.status(turn).name,
        if turn == progress.turn() { stage.name } else { "" },
      ])
    }
  }

  "{byte_order_mark}{sheet.take_text()}"
}

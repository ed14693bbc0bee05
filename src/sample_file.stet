// Reads a country's sample from a spreadsheet, which has one row for each school.
import csv
import unicode
import ../share/progress { Turn }
import ../share/school_details { School }
import ./records { FourDecimals, Lineup, PlaceNumber, Weight, max_detail_size }
import ./spelling
import ./spelling { as_seen }

pub data SampledPlace { number: PlaceNumber, stratum: Text, weight: Weight, lineup: Lineup }

// Each problem is a sentence for whoever made the file.
pub data BadSample { problems: List<Text> }

data Row {
  line: Int,
  number: PlaceNumber,
  turn: Turn,
  school: School,
  stratum: Text,
  weight: Weight?,
}

const required_columns: List<Text> = ["place", "order", "school_id", "name"]

// Returns the places in order of number. A file with any problem gives none of them, since a
// missing place would change the rates.
pub fn read(bytes: [u8]) -> List<SampledPlace> fails BadSample {
  // No place is in it twice, and nor is any school, whether as an original or as a substitute.
  claim if succeeds { result.all_distinct(place => place.number) }
  claim if succeeds { has_each_school_once(result) }

  // Everything else tells strata apart by their text, so two that look the same have to be.
  claim if succeeds { spells_each_stratum_once(result) }

  text = bytes.utf8() else fail bad("The file isn't text in UTF-8. Save it as “CSV UTF-8”.")
  rows = read_rows(text) catch csv.ParseError(e) { fail bad("The file isn't valid CSV: {e}.") }
  if rows.is_empty() { fail bad("The file has no schools.") }

  var problems = repeated_schools(rows) + missing_weights(rows)
  var places = List<SampledPlace>()
  rows_by_place = rows.group_by(row => row.number)
  for _, group in rows_by_place {
    invariant places.all_distinct(place => place.number)
    invariant every place in places { is_from(place, rows) and not _rest.has(place.number) }

    places.push(place_from(group) catch BadSample(e) {
      problems.extend(e.problems)
      continue
    })
  }

  if not problems.is_empty() { fail BadSample { problems } }
  sorted = places.sorted_by(place => place.number)
  prove has_each_school_once(sorted)
  with_first_spellings(sorted)
}

// Gives each place its stratum as the first place in that stratum spells it.
fn with_first_spellings(places: [SampledPlace]) -> List<SampledPlace> {
  claim spells_each_stratum_once(result)
  claim if has_each_school_once(places) { has_each_school_once(result) }
  claim result.size == places.size and every i in 0..places.size {
    result[i] == SampledPlace { ..places[i], stratum: result[i].stratum }
      and spelling.key_of(result[i].stratum) == spelling.key_of(places[i].stratum)
  }

  strata = places.group_by(place => spelling.key_of(place.stratum))
  places.map(place => {
    peers = strata.get(spelling.key_of(place.stratum)) else panic("each place is in a group")
    SampledPlace { ..place, stratum: peers[0].stratum }
  })
}

spec fn has_each_school_once(places: [SampledPlace]) -> Bool {
  every place in places {
    every other in places {
      every turn: Turn {
        every other_turn: Turn {
          if id_key(place.lineup.school(turn)) == id_key(other.lineup.school(other_turn)) {
            place.number == other.number and turn == other_turn
          }
        }
      }
    }
  }
}

spec fn spells_each_stratum_once(places: [SampledPlace]) -> Bool {
  every place in places {
    every other in places {
      if spelling.key_of(place.stratum) == spelling.key_of(other.stratum) {
        place.stratum == other.stratum
      }
    }
  }
}

fn id_key(school: School) -> Text { spelling.key_of(school.id) }

// Whether each of the place's schools is from a row that has its number and that school's turn.
spec fn is_from(place: SampledPlace, rows: [Row]) -> Bool {
  every turn: Turn {
    rows.any(
      row => row.number == place.number
        and row.turn == turn
        and row.school == place.lineup.school(turn)
    )
  }
}

fn bad(problem: Text) -> BadSample { BadSample { problems: [problem] } }

fn read_rows(text: Str) -> List<Row> {
  separator = csv.guess_separator(text)
  var reader = csv.named_reader(text, separator)
  headings = copy reader.names
  reader.rename_columns(column_for)
  if required_columns.first_where(name => not reader.names.has(name)) is some(missing) {
    fail bad("The file needs a column called “{missing}”.")
  }

  // Ignoring such a column would give every place a weight of 1.
  if not reader.names.has("weight")
      and headings.first_where(it => column_for(it).contains("weight")) is some(heading) {
    fail bad(
      "The column “{as_seen(heading)}” isn't read. If it has the places' weights, call it “weight”, and otherwise remove it."
    )
  }

  var rows = List<Row>(), problems = List<Text>()
  while reader.next() {
    if reader.row.all(cell => cell.is_blank()) { continue }
    rows.push(read_row(reader, has_decimal_comma: separator == ';') catch BadSample(e) {
      problems.extend(e.problems.map(problem => "Line {reader.line}: {problem}"))
      continue
    })
  }

  if not problems.is_empty() { fail BadSample { problems } }
  rows
}

fn column_for(heading: Str) -> Text { as_seen(heading).lower_ascii().replace(" ", "_") }

fn read_row(reader: csv.Reader, has_decimal_comma: Bool) -> Row {
  number = PlaceNumber.of(cell(reader, "place").to_int() else 0)
    else fail bad("the place has to be a number from 1 to 999999.")
  turn = turn_for(cell(reader, "order").lower_ascii())
    else fail bad("the order has to be original, first or second, or else 0, 1 or 2.")
  school = School {
    id: cell(reader, "school_id"),
    name: cell(reader, "name"),
    town: cell(reader, "town"),
    contact: cell(reader, "contact"),
  }

  if as_seen(school.id).is_empty() or as_seen(school.name).is_empty() {
    fail bad("a school needs an id and a name.")
  }

  // A substitute stands in for its place, so only the original's weight is read.
  weight_text = whole_cell(reader, "weight")
  weight = if turn is :original { read_weight(weight_text, has_decimal_comma) } else { none }
  written = cell(reader, "stratum")
  stratum = if as_seen(written).is_empty() { "" } else { written }
  Row { line: reader.line, number, turn, school, stratum, weight }
}

// A column that the file leaves out counts as blank.
fn whole_cell(reader: csv.Reader, column: Str) -> Text { unicode.trim(reader.get(column) else "") }

fn cell(reader: csv.Reader, column: Str) -> Text {
  text = whole_cell(reader, column)
  if text.char_count() > max_detail_size {
    fail bad("the {column} is over {max_detail_size} characters long.")
  }

  text
}

table turn_for(order: Str) -> Turn? {
  "original" or "0" => :original
  "first" or "1"    => :first
  "second" or "2"   => :second
  else              => none
}

fn read_weight(text: Str, has_decimal_comma: Bool) -> Weight? {
  if text.is_empty() { return none }
  if has_decimal_comma and could_have_thousands_point(text) {
    (whole, decimal) = (text.replace(".", ""), text.replace(".", ","))
    fail bad("the weight {text} could mean {whole} or {decimal}. Write it as one of those.")
  }

  with_point = if has_decimal_comma { text.replace(",", ".") } else { Text(text) }
  some(
    Weight.of(read_rounded(with_point) else 0)
      else fail bad("the weight has to be a number that rounds to between 0.0001 and 100000000.")
  )
}

// Reads a number such as 12.345678 or 5e-05, with a half going up. Only the fifth decimal decides
// that, so the rest are cut off. A float would put a long 7.12344999… on the wrong side.
fn read_rounded(text: Str) -> FourDecimals? {
  unsigned = (text.strip_prefix("+") else text).lower_ascii()
  (number, exponent) = unsigned.cut('e')
  (whole, fraction) = number.cut('.')
  (digits, shift) = ("{whole}{fraction else ""}", try (exponent else "0").to_int())
  if not digits.bytes.all(it => it.is_digit()) or not -999 <= shift <= 999 { return none }

  kept = max(0, whole.size + shift + 5)
  five_decimals = FiveDecimals.units(try digits.pad_end(kept, '0')[..kept].to_int())
  FourDecimals.from_decimal(five_decimals, :half_up)
}

type FiveDecimals = Decimal(5)

// A file with semicolons may be from Germany, where 1.234 is over a thousand, or from Switzerland,
// where it's a little over one.
fn could_have_thousands_point(text: Str) -> Bool {
  (thousands, rest) = text.cut('.')
  1 <= thousands.size <= 3 and not thousands.starts_with("0") and rest?.size == 3
}

// A school that's in two places could count twice, and showing one would give the other away.
fn repeated_schools(rows: [Row]) -> List<Text> {
  claim result.is_empty() == rows.all_distinct(row => id_key(row.school))

  var first_lines = Map<Text, Int>(), problems = List<Text>()
  for done, row in rows {
    invariant every seen: Text {
      first_lines.has(seen) == rows[..done].any(it => id_key(it.school) == seen)
    }

    invariant problems.is_empty() == rows[..done].all_distinct(it => id_key(it.school))

    key = id_key(row.school)
    if first_lines.get(key) is some(first_line) {
      problems.push("Line {row.line}: school {row.school.id} is already on line {first_line}.")
    } else {
      first_lines[key] = row.line
    }
  }

  problems
}

// A file with no weights gives each place 1. Among real weights, that would hide a mistake.
fn missing_weights(rows: [Row]) -> List<Text> {
  if rows.all(row => row.weight is none) { return [] }
  rows
    .filter(row => row.turn is :original and row.weight is none)
    .map(row => "Line {row.line}: the weight is missing, though other original schools have one.")
}

fn place_from(rows: [Row]) -> SampledPlace {
  claim if succeeds and (every row in rows { row.number == rows[0].number }) {
    result.number == rows[0].number and is_from(result, rows)
  }

  (original, first, second) = (only(rows, :original), only(rows, :first), only(rows, :second))
  key = spelling.key_of(original.stratum)
  if rows.first_where(it => it.stratum != "" and spelling.key_of(it.stratum) != key)
      is some(stray) {
    fail bad("Line {stray.line}: a substitute has to be in its original school's stratum.")
  }

  SampledPlace {
    number: original.number,
    stratum: original.stratum,
    weight: original.weight else 1,
    lineup: Lineup { original: original.school, first: first.school, second: second.school },
  }
}

// `rows` are those of one place.
fn only(rows: [Row], turn: Turn) -> Row {
  claim if succeeds { rows.has(result) and result.turn == turn }

  match rows.filter(row => row.turn == turn) {
    [row] => row
    [] => fail bad("Place {rows[0].number} has no {turn.title.lower_ascii()}.")
    else => fail bad("Place {rows[0].number} has more than one {turn.title.lower_ascii()}.")
  }
}

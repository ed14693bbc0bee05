// Reads a country's sample from a spreadsheet, which has one row for each school.
import csv
import unicode
import ../share/progress { Turn }
import ./records { FourDecimals, Lineup, PlaceNumber, School, Weight }

pub data SampledPlace { number: PlaceNumber, stratum: Text, weight: Weight, lineup: Lineup }

// Each problem is a sentence for whoever made the file.
pub data BadSample { problems: List<Text> }

data Row {
  line: Int,
  number: PlaceNumber,
  turn: Turn,
  school: School,
  stratum: Text,
  weight: Weight?,
}

const required_columns: List<Text> = ["place", "order", "school_id", "name"]
const max_cell_size = 200

// Returns the places in order of number. A file with any problem gives none of them, since a
// missing place would change the rates.
pub fn read(bytes: [u8]) -> List<SampledPlace> fails BadSample {
  text = bytes.utf8() else fail bad("The file isn't text in UTF-8. Save it as “CSV UTF-8”.")
  rows = read_rows(text) catch csv.ParseError(e) { fail bad("The file isn't valid CSV: {e}.") }
  if rows.is_empty() { fail bad("The file has no schools.") }

  var problems = repeated_schools(rows) + missing_weights(rows)
  var rows_by_place = Map<Int, List<Row>>(), places = List<SampledPlace>()
  for row in rows { rows_by_place.get_or_insert(row.number, []).push(row) }
  for _, group in rows_by_place {
    places.push(place_from(group) catch BadSample(e) {
      problems.extend(e.problems)
      continue
    })
  }

  if not problems.is_empty() { fail BadSample { problems } }
  places.sorted_by(place => place.number)
}

fn bad(problem: Text) -> BadSample { BadSample { problems: [problem] } }

fn read_rows(text: Str) -> List<Row> {
  separator = csv.guess_separator(text)
  var reader = csv.named_reader(text, separator)
  reader.rename_columns(name => name.trim().lower_ascii().replace(" ", "_"))
  if required_columns.first_where(name => not reader.names.has(name)) is some(missing) {
    fail bad("The file needs a column called “{missing}”.")
  }

  var rows = List<Row>(), problems = List<Text>()
  while reader.next() {
    if reader.row.all(cell => cell.is_blank()) { continue }
    rows.push(read_row(reader, has_decimal_comma: separator == ';') catch BadSample(e) {
      problems.extend(e.problems.map(problem => "Line {reader.line}: {problem}"))
      continue
    })
  }

  if not problems.is_empty() { fail BadSample { problems } }
  rows
}

fn read_row(reader: csv.Reader, has_decimal_comma: Bool) -> Row {
  number = PlaceNumber.of(cell(reader, "place").to_int() else 0)
    else fail bad("the place has to be a number from 1 to 999999.")
  turn = turn_for(cell(reader, "order").lower_ascii())
    else fail bad("the order has to be original, first or second, or else 0, 1 or 2.")
  school = School {
    id: cell(reader, "school_id"),
    name: cell(reader, "name"),
    town: cell(reader, "town"),
    contact: cell(reader, "contact"),
  }

  if school.id.is_empty() or school.name.is_empty() { fail bad("a school needs an id and a name.") }

  // A substitute stands in for its place, so only the original's weight is read.
  weight_text = cell(reader, "weight")
  weight = if turn is :original { read_weight(weight_text, has_decimal_comma) } else { none }
  Row { line: reader.line, number, turn, school, stratum: cell(reader, "stratum"), weight }
}

// A column that the file leaves out counts as blank.
fn cell(reader: csv.Reader, column: Str) -> Text {
  text = unicode.trim(reader.get(column) else "")
  if text.char_count() > max_cell_size {
    fail bad("the {column} is over {max_cell_size} characters long.")
  }

  text
}

table turn_for(order: Str) -> Turn? {
  "original" or "0" => :original
  "first" or "1"    => :first
  "second" or "2"   => :second
  else              => none
}

fn read_weight(text: Str, has_decimal_comma: Bool) -> Weight? {
  if text.is_empty() { return none }
  with_point = if has_decimal_comma { text.replace(",", ".") } else { Text(text) }
  some(
    Weight.of(FourDecimals.read(with_point) else 0)
      else fail bad("the weight has to be over 0 and at most 100000000, with up to four decimals.")
  )
}

// A school that's in two places could count twice, and showing one would give the other away.
fn repeated_schools(rows: [Row]) -> List<Text> {
  var first_lines = Map<Text, Int>(), problems = List<Text>()
  for row in rows {
    first_line = first_lines.get_or_insert(unicode.name_key(row.school.id), row.line)
    if first_line != row.line {
      problems.push("Line {row.line}: school {row.school.id} is already on line {first_line}.")
    }
  }

  problems
}

// A file with no weights gives each place 1. Among real weights, that would hide a mistake.
fn missing_weights(rows: [Row]) -> List<Text> {
  if rows.all(row => row.weight is none) { return [] }
  rows
    .filter(row => row.turn is :original and row.weight is none)
    .map(row => "Line {row.line}: the weight is missing, though other original schools have one.")
}

fn place_from(rows: [Row]) -> SampledPlace {
  (original, first, second) = (only(rows, :original), only(rows, :first), only(rows, :second))
  if rows.first_where(it => it.stratum != "" and it.stratum != original.stratum) is some(stray) {
    fail bad("Line {stray.line}: a substitute has to be in its original school's stratum.")
  }

  SampledPlace {
    number: original.number,
    stratum: original.stratum,
    weight: original.weight else 1,
    lineup: Lineup { original: original.school, first: first.school, second: second.school },
  }
}

// `rows` are those of one place.
fn only(rows: [Row], turn: Turn) -> Row {
  match rows.filter(row => row.turn == turn) {
    [row] => row
    [] => fail bad("Place {rows[0].number} has no {turn.title.lower_ascii()}.")
    else => fail bad("Place {rows[0].number} has more than one {turn.title.lower_ascii()}.")
  }
}

import random
import ./testing/values { look_alikes }

const header = "place,order,school_id,name,stratum,weight\n"
const substitutes = "1,first,B,Birch,,\n1,second,C,Cedar,,\n"
const one_place = "{header}1,original,A,Ash,Urban,2.5\n{substitutes}"

fn problems_in(text: Str) -> List<Text> {
  _ = read(text) catch e { return e.problems }
  []
}

test "rows may come in any order, and the places are sorted by number" {
  tenth = "10,2,F,Fir,,\n10,0,D,Dogwood,Rural,7\n10,1,E,Elm,Rural,9\n"
  places = read("{header}{tenth}{substitutes}1,Original,A,Ash,Urban,2.5\n,,,,,\n")
  expect places.map(it => "{it.number} {it.stratum} {it.weight}")
    == ["1 Urban 2.5000", "10 Rural 7.0000"]
  Lineup { original, first, second } = places[1].lineup
  expect [original.name, first.name, second.name] == ["Dogwood", "Elm", "Fir"]
}

test "a European spreadsheet is read, with its mark, semicolons and decimal commas" {
  text = """
    \u{feff}Place;Order;School ID;Name;Town;Contact;Weight
    1;0;A; Åsen skole ;Tromsø;post@example.com;12,5
    1;1;B;Birch;;;
    1;2;C;Cedar;;;
    """
  place = copy read(text)[0]
  expect place.weight == 12.5
  expect place.lineup.original
    == School { id: "A", name: "Åsen skole", town: "Tromsø", contact: "post@example.com" }
}

test "a European spreadsheet's 1.234 isn't read as a little over 1" {
  text = "place;order;school_id;name;weight\n1;0;A;Ash;1.234\n1;1;B;Birch;\n1;2;C;Cedar;\n"
  expect problems_in(text)
    == ["Line 2: the weight 1.234 could mean 1234 or 1,234. Write it as one of those."]
}

// The weight that's loaded from this cell, or none if the sample is refused.
fn weight_from(written: Str, separator: Str = ",") -> Text? {
  text = "{header}1,0,A,Ash,,WEIGHT\n{substitutes}"
    .replace(",", separator)
    .replace("WEIGHT", "\"{written}\"")
  places = read(text) catch _ { return none }
  "{places[0].weight}"
}

test "a weight from sampling software is rounded to four decimals" {
  expect weight_from("12.345678") == "12.3457"
  expect weight_from("7.12344999") == "7.1234"
  expect weight_from("0.00005") == "0.0001"
  expect weight_from("0.00004") is none
  expect weight_from("12,345678", ";") == "12.3457"
  expect weight_from("1.234", ";") is none
}

// How a spreadsheet saves a number in one part of the world.
table Style | separator: Str | decimal_mark: Str | thousands_mark: Str {
  english   | ","            | "."               | ","
  tabbed    | "\t"           | "."               | ","
  german    | ";"            | ","               | "."
  french    | ";"            | ","               | "\u{202f}"
  swiss     | ";"            | "."               | "'"
}

test "a weight is read as the number that was meant, or else refused, wherever it was written" (
  seed: u32,
) {
  var dice = random.new(Int(seed))
  (style, is_grouped, decimals) = (each(Style.all), each(false, true), each(0..=9))
  whole = 1 + dice.below(Int(10).pow(1 + dice.below(7)))
  fraction = dice.below(Int(10).pow(decimals))
  digits = if is_grouped {
    whole.with_commas().replace(",", style.thousands_mark)
  } else {
    "{whole}"
  }

  ending = if decimals == 0 { "" } else { "{style.decimal_mark}{fraction.zero_pad(decimals)}" }
  loaded = weight_from("{digits}{ending}", style.separator) else {
    // A Swiss 1.234 can't be told from a German one.
    expect whole >= 1_000 and is_grouped or (style is :swiss and whole < 1_000 and decimals == 3)
    return
  }

  scale = Int(10).pow(decimals)
  expect loaded == in_four_decimals(whole * 10_000 + (fraction * 10_000 + scale / 2) / scale)
}

fn in_four_decimals(units: Int) -> Text { "{units / 10_000}.{(units % 10_000).zero_pad(4)}" }

test "a weight is the nearest one with four decimals, however long it is, if that's in range" (
  seed: u32,
) {
  var dice = random.new(Int(seed))
  most = 1_000_000_000_000
  units = each(0, 1, 9_999, most - 1, most, dice.below(most))
  (rest, is_half_or_more) = each(
    ("", false),
    ("0".repeat(30), false),
    ("4{"9".repeat(dice.below(300))}", false),
    ("5", true),
    ("5{"0".repeat(dice.below(300))}1", true),
    ("9".repeat(30), true),
  )

  nearest = if is_half_or_more { units + 1 } else { units }
  expected = if 1 <= nearest <= most { some(in_four_decimals(nearest)) } else { none }
  expect weight_from("{in_four_decimals(units)}{rest}") == expected

  // The same number with an exponent, as in 5e-05.
  digits = "{units.zero_pad(13)}{rest}"
  point = dice.below(digits.size + 1)
  expect weight_from("{digits[..point]}.{digits[point..]}E{9 - point}") == expected
}

test "what Stet reads as a number with four decimals keeps its value, and no other text is one" (
  seed: u32,
) {
  var dice = random.new(Int(seed)), written = ""
  pieces = ["0", "1", "5", "27", ".", ".", "e", "E", "+", "-", "x", ",", "_", "٣"]
  for _ in 0..=dice.below(6) { written.add(pieces[dice.below(pieces.size)]) }
  if FourDecimals.read(written) is some(exact) {
    expect weight_from(written) == Weight.of(exact).map(it => "{it}")
  }

  if written.to_float() is none { expect weight_from(written) is none }
  expect weight_from("1.2345678{written}x") is none
}

test "with no weights, each place has a weight of 1" {
  expect read("{header}1,0,A,Ash,,\n{substitutes}")[0].weight == 1
}

test "the weights are those under “weight”, whatever other columns there are" {
  text = "place,order,school_id,name,student_weight,weight\n1,0,A,Ash,7,2.5\n{substitutes}"
  expect read(text)[0].weight == 2.5
}

test "a file that isn't a sample is explained" {
  expect problems_in(header) == ["The file has no schools."]
  expect problems_in("place,order,name\n") == ["The file needs a column called “school_id”."]
  expect problems_in("{header}1,0\n")[0].starts_with("The file isn't valid CSV")
  expect read([0xc5, 's']) fails e and e.problems[0].contains("CSV UTF-8")
}

test "each bad row is named by its line" {
  rows = "x,0,A,Ash,,\n1,3,B,Birch,,\n1,2,C, ,,\n2,0,D,Elm,,0\n2,1,E,{"e".repeat(201)},,\n"
  expect problems_in("{header}{rows}") == [
    "Line 2: the place has to be a number from 1 to 999999.",
    "Line 3: the order has to be original, first or second, or else 0, 1 or 2.",
    "Line 4: a school needs an id and a name.",
    "Line 5: the weight has to be a number that rounds to between 0.0001 and 100000000.",
    "Line 6: the name is over 200 characters long.",
  ]
}

test "a place has exactly one school for each turn" {
  expect problems_in("{one_place}2,0,D,Elm,,1\n2,2,E,Fir,,\n")
    == ["Place 2 has no first substitute."]
  expect problems_in("{one_place}1,2,D,Elm,,\n") == ["Place 1 has more than one second substitute."]
}

test "no school is in the sample twice, however its id is spelled" {
  expect problems_in("{one_place}2,0,b,Birch,,1\n2,1,D,Elm,,\n2,2,E,Fir,,\n")
    == ["Line 5: school b is already on line 3."]
}

test "a character that can't be seen doesn't hide a repeated school, or the weights" {
  expect problems_in("{one_place}2,0,B\u{200b},Birch,,1\n2,1,D,Elm,,\n2,2,E,Fir,,\n").size == 1
  expect read(one_place.replace("weight", "weight\u{a0}"))[0].weight == 2.5
}

fn with_ids(original: Str, second: Str) -> Text {
  "{header}1,0,{original},Ash,,\n1,1,B,Birch,,\n1,2,{second},Cedar,,\n"
}

test "ids and headings that look the same are the same, and what looks blank is" {
  for id in look_alikes("NO 12") {
    expect problems_in(with_ids("NO 12", id)).map(it => it.contains("is already on line 2"))
      == [true]
    for other in ["NO 13", "NO1 2", "NO 012"] { expect read(with_ids(other, id)).size == 1 }
  }

  for heading in ["place", "school id", "stratum", "weight"] {
    for spelling in look_alikes(heading) {
      expect read(one_place.replace(heading.replace(" ", "_"), spelling)) == read(one_place)
    }
  }

  for blank in look_alikes("") {
    for text in [with_ids(blank, "C"), with_ids("A", "C").replace("Ash", blank)] {
      expect problems_in(text) == ["Line 2: a school needs an id and a name."]
    }
  }
}

test "under any heading that mentions them, weights are read, or else refused by that heading" (
  seed: u32,
) {
  var dice = random.new(Int(seed)), word = ""
  for letter in ["w", "e", "i", "g", "h", "t"] {
    word.add(if dice.below(2) == 0 { letter } else { letter.upper_ascii() })
  }

  spellings = look_alikes(word)
  (prefix, suffix) = (each("", "School_", "base ", "学校"), each("", "s", " (final)", "2"))
  heading = "{prefix}{spellings[dice.below(spellings.size)]}{suffix}"
  text = one_place.replace("weight", heading)
  if prefix == "" and suffix == "" {
    expect read(text)[0].weight == 2.5
  } else {
    expect problems_in(text).map(it => it.contains("“{as_seen(heading)}”")) == [true]

    // Beside the real weights, it's like any other unknown column.
    expect read(one_place.replace("stratum", heading))[0].weight == 2.5
  }
}

test "any other unknown column is ignored" {
  expect read(one_place.replace("weight", each("wgt", "height", "weigh", "")))[0].weight == 1
}

test "a substitute is from its original's stratum, and weights are given for all or none" {
  expect problems_in("{one_place}2,0,D,Elm,Rural,\n2,1,E,Fir,Urban,\n2,2,F,Gum,,\n") == [
    "Line 5: the weight is missing, though other original schools have one.",
    "Line 6: a substitute has to be in its original school's stratum.",
  ]
}

fn with_strata(original: Str, first: Str) -> Text {
  "{header}1,0,A,Ash,{original},\n1,1,B,Birch,{first},\n1,2,C,Cedar,,\n"
}

test "a substitute's stratum may be spelled in another way, but can't be another" {
  expect read(with_strata("Urban North", "URBAN NORTH"))[0].stratum == "Urban North"
  expect problems_in(with_strata("Urban North", "Urban South"))
    == ["Line 3: a substitute has to be in its original school's stratum."]
}

test "two places whose strata differ only in their spaces are in one stratum" {
  other = "2,0,D,Elm,Urban{each("  ", "\u{a0}")}North,\n2,1,E,Fir,,\n2,2,F,Gum,,\n"
  expect read(with_strata("Urban North", "") + other).map(it => it.stratum)
    == ["Urban North", "Urban North"]
}

// The name in any case, and with any spaces or a character that can't be seen.
fn respelled(name: Str, edit dice: random.Rng) -> Text {
  spellings = look_alikes([Text(name), name.upper_ascii(), name.lower_ascii()][dice.below(3)])
  spellings[dice.below(spellings.size)]
}

test "each place is in the stratum that was meant, as its lowest-numbered place spells it" (
  seed: u32,
) {
  var dice = random.new(Int(seed)), rows = List<Text>(), expected = List<Text>()
  var spelled = Map<Text, Text>()
  for number in 8..=13 {
    meant = ["Urban North", "UrbanNorth", "Urban South", ""][dice.below(4)]
    written = respelled(meant, edit dice)
    rows.push("{number},0,A{number},Ash,\"{written}\",")
    for order in 1..=2 {
      its_stratum = respelled(if dice.below(2) == 0 { meant } else { "" }, edit dice)
      rows.push("{number},{order},S{number}-{order},Birch,\"{its_stratum}\",")
    }

    first_spelling = spelled.get_or_insert(meant, unicode.trim(written))
    expected.push(if meant == "" { "" } else { first_spelling })
  }

  dice.shuffle(edit rows)
  expect read("{header}{rows.join("\n")}").map(it => it.stratum) == expected
}

test "a damaged file is read or refused, and never panics" (at: u8, junk: List<u8>) {
  cut = min(Int(at), one_place.size)
  _ = read(concat([one_place.bytes[..cut], junk, one_place.bytes[cut..]])) catch e {
    expect not e.problems.is_empty()
    return
  }
}

// Three ids go in each place, so a repeat may be within one place or between two.
test "a sample is read back whole, in any order of rows, unless an id comes twice" (
  seed: u32,
  has_repeat: Bool,
) {
  var dice = random.new(Int(seed))
  place_count = 1 + dice.below(4)
  var ids = List.filled_by(3 * place_count, i => "S{i}")
  if has_repeat {
    at = dice.below(ids.size)
    ids[(at + 1 + dice.below(ids.size - 1)) % ids.size] = ids[at].lower_ascii()
  }

  var rows =
    List.filled_by(ids.size, i => "{i / 3 + 1},{i % 3},{ids[i]},School {i},Zone {i / 3},{i + 1}")
  dice.shuffle(edit rows)
  text = "{header}{rows.join(if dice.below(2) == 0 { "\n" } else { "\r\n" })}"
  if has_repeat {
    expect problems_in(text).map(problem => problem.contains("is already on line")) == [true]
    return
  }

  expect read(text).map(it => {
    names = Turn.all.map(turn => it.lineup.school(turn).name).join("/")
    "{it.number} {it.stratum} {it.weight} {names}"
  })
    == List.filled_by(place_count, p => {
      "{p + 1} Zone {p} {3 * p + 1}.0000 School {3 * p}/School {3 * p + 1}/School {3 * p + 2}"
    })
}

// Plain values for tests to start from.
import csv
import ../../share/progress { Progress }
import ../../share/school_details { SchoolDetails }
import ../records { Entry }

// One place of a sample. Its number is its position, and its substitutes are always the usual ones.
pub data SampledPlace { original: SchoolDetails, stratum: Text, weight: Int }

// Place 2's schools are called "Ash 2", "Birch 2" and "Cedar 2". Each place weighs as much as its
// number, and the odd ones are urban.
pub fn usual_places(count: Int) -> List<SampledPlace> {
  var places = List<SampledPlace>()
  for number in 1..=count {
    stratum = if number % 2 == 1 { "Urban" } else { "Rural" }
    places.push(SampledPlace { original: usual_school("Ash", number), stratum, weight: number })
  }

  places
}

fn usual_school(tree: Str, number: Int) -> SchoolDetails {
  SchoolDetails { name: "{tree} {number}", town: "{tree}ton", contact: "" }
}

// The file to upload.
pub fn sample_of(places: [SampledPlace]) -> Text {
  var file = csv.Writer.for_programs(',', line_ending: :lf)
  file.write_row(["place", "order", "school_id", "name", "town", "contact", "stratum", "weight"])
  for index, place in places {
    number = index + 1
    for order, tree in ["Ash", "Birch", "Cedar"] {
      SchoolDetails { name, town, contact } = if order == 0 {
        place.original
      } else {
        usual_school(tree, number)
      }

      file.write_row([
        "{number}",
        "{order}",
        "{tree}-{number}",
        name,
        town,
        contact,
        place.stratum,
        "{place.weight}",
      ])
    }
  }

  file.take_text()
}

pub fn sample_text(place_count: Int) -> Text { sample_of(usual_places(place_count)) }

// Every way to add one unseen character to `text`, or to write its spaces differently.
pub fn look_alikes(text: Str) -> List<Text> {
  var found = List<Text>()
  for unseen in ["\u{200b}", "\u{200d}", "\u{200e}", "\u{202c}", "\u{2060}", "\u{ad}", "\u{feff}"] {
    for at in 0..=text.size { found.push("{text[..at]}{unseen}{text[at..]}") }
  }

  for space in [" ", "  ", "\t", "\u{a0}", "\u{202f}", "\u{3000}", " \u{200b} "] {
    found.extend(["{space}{text}", "{text}{space}", text.replace(" ", space)])
  }

  found
}

// A note with no text and no author, at a new place.
pub const blank_entry = Entry {
  step: :note,
  from: Progress {},
  to: Progress {},
  reason: none,
  note: Frozen.of(""),
  author_id: "",
  at: Moment.epoch(),
}

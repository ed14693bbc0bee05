// Plain values for tests to start from.
import ../../share/progress { Progress }
import ../records { Entry }

// Place 2's schools are called "Ash 2", "Birch 2" and "Cedar 2". Each place weighs as much as its
// number, and the odd ones are urban.
pub fn sample_text(place_count: Int) -> Text {
  var text = "place,order,school_id,name,town,contact,stratum,weight\n"
  for number in 1..=place_count {
    stratum = if number % 2 == 1 { "Urban" } else { "Rural" }
    for order, tree in ["Ash", "Birch", "Cedar"] {
      text.add("{number},{order},{tree}-{number},{tree} {number},{tree}ton,,{stratum},{number}\n")
    }
  }

  text
}

// Every way to add one unseen character to `text`, or to write its spaces differently.
pub fn look_alikes(text: Str) -> List<Text> {
  var found = List<Text>()
  for unseen in ["\u{200b}", "\u{200d}", "\u{200e}", "\u{202c}", "\u{2060}", "\u{ad}", "\u{feff}"] {
    for at in 0..=text.size { found.push("{text[..at]}{unseen}{text[at..]}") }
  }

  for space in [" ", "  ", "\t", "\u{a0}", "\u{202f}", "\u{3000}", " \u{200b} "] {
    found.extend(["{space}{text}", "{text}{space}", text.replace(" ", space)])
  }

  found
}

// A note with no text and no author, at a new place.
pub const blank_entry = Entry {
  step: :note,
  from: Progress {},
  to: Progress {},
  reason: none,
  note: Frozen.of(""),
  author_id: "",
  at: Moment.epoch(),
}

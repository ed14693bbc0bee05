// Compares the text that people type or paste by how it looks.
import unicode

// Two ids or names that look the same, apart from their case, have the same key.
pub fn key_of(text: Str) -> Text { unicode.name_key(as_seen(text)) }

// The text with no invisible characters, and with one plain space between its words. Pasting often
// brings others.
pub fn as_seen(text: Str) -> Text {
  var visible = ""
  for character in text.chars {
    if not unicode.is_default_ignorable(character) { visible.push_char(character) }
  }

  unicode.words(visible).join(" ")
}

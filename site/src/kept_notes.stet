// The note that's been typed at each place and not logged. The area `:session` is one account's in
// one tab. It lasts through a reload, and a sign-out erases it.
import json { Json }
import storage
import ../../src/places { PlacePage }

// Once a note has been sent, `sent_after` is the time of the newest entry that its form knew of.
data KeptNote { text: Text, sent_after: Moment? = none }
KeptNote is Json

data KeptNotes { by_place: Map<Text, KeptNote> = Map() }
KeptNotes is Json

live kept = storage.slot("kept notes", KeptNotes {}, area: :session)

fn key_of(place: PlacePage) -> Text { "{place.bookmark.code} {place.bookmark.number}" }

// What the next form at this place starts with.
pub fn note_at(place: PlacePage, author: Str) -> Text {
  note = @kept.value.by_place.get(key_of(place)) else return ""

  // The page may have been reloaded before the reply came. If the note was accepted, it's in the
  // very next entry, since a form that's out of date is refused.
  since = note.sent_after else return note.text
  next = place.history.last_where(entry => entry.at > since) else return note.text
  if next.author == author and next.note.value == note.text { "" } else { note.text }
}

pub fn keep(place: PlacePage, text: Str, is_sent: Bool = false) {
  // Only the history's first page has its newest entry.
  newest = place.history.first()?.at else Moment.epoch()
  note = KeptNote { text, sent_after: if is_sent and place.page == 1 { newest } else { none } }
  @kept.change(it => { it.by_place[key_of(place)] = note })
}

// A reply can be slow, so this leaves any other text that has been typed since.
pub fn forget(place: PlacePage, text: Str) {
  @kept.change(it => it.by_place.retain((key, note) => key != key_of(place) or note.text != text))
}

// The Activity's search, filters and order. They get only the entries that the reader may see.
import text_search
import extra/data_table { Query }
import extra/text_order
import ../share/progress { StepKind }
import ../share/sentences { sentence }
import ./activity { ShownEntry }

// The Activity's columns, by their names in a query.
type Column = step | number | author | is_quick | at

// A filter with nothing ticked lets everything through.
pub data Search { words: List<Text>, steps: List<Text>, authors: List<Text>, flags: List<Text> }

pub fn Search.new(query: Query) -> Search {
  Search {
    words: query.search_words(),
    steps: query.filter_values("step"),
    authors: query.filter_values("author"),
    flags: query.filter_values("is_quick"),
  }
}

pub fn Search.finds(self, entry: ShownEntry) -> Bool {
  (passes(@steps, entry.step.kind().name)
      or (grants_exclusion(entry) and @steps.has(StepKind.exclude.name)))
    and passes(@authors, entry.author)
    and passes(@flags, "{entry.is_quick}")
    and has_words(entry, @words)
}

// Whoever looks for the places that were marked ineligible has to find these too.
fn grants_exclusion(entry: ShownEntry) -> Bool {
  entry.step is :grant and entry.from.request == some(:exclusion)
}

fn passes(ticked: [Text], value: Str) -> Bool { ticked.is_empty() or ticked.has(value) }

fn has_words(entry: ShownEntry, words: [Text]) -> Bool {
  if words.is_empty() { return true }
  other_kind = if grants_exclusion(entry) { StepKind.exclude.plural } else { "" }
  shown = sentence(entry.step, entry.from, entry.to, entry.reason, entry.turn, entry.school_name)
  var text = "{shown} {entry.step.kind().plural} {other_kind} {entry.school_name} {entry.note.value} {entry.number} {entry.author}"
  if entry.present_name is some(name) { text.add(" {name.value}") }
  if entry.correction is some(correction) {
    for change in correction.changes() { text.add(" {change.from} {change.to}") }
  }

  folded = text_search.fold(text)
  words.all(word => folded.contains(word))
}

// The entries that the query finds, in its order. Those that tie are newest first.
pub fn matching(take entries: List<ShownEntry>, query: Query) -> List<ShownEntry> {
  claim is_permutation(result, entries.filter(entry => Search(query).finds(entry)))

  search = Search(query)
  var found = entries
  found.retain(entry => search.finds(entry))
  found.sort_by(entry => entry.at)
  found.reverse()
  names = authors(found)
  ranks = Map.of(List.filled_by(names.size, i => i), i => (names[i], i))

  // A sort keeps the order of its ties, so the one that counts most comes last.
  for order in query.orders("").reversed() {
    column = Column.from_name(order.field) else continue
    sign = if order.is_descending { -1 } else { 1 }
    found.sort_by(entry => sign * sort_key(entry, column, ranks))
  }

  found
}

fn sort_key(entry: ShownEntry, column: Column, author_ranks: Map<Text, Int>) -> Int {
  match column {
    :step => Int(entry.step)
    :number => entry.number
    :author => author_ranks.get(entry.author) else panic("every author is ranked")
    :is_quick => if entry.is_quick { 1 } else { 0 }
    :at => entry.at.micros()
  }
}

// Each author's name once, in alphabetical order.
pub fn authors(entries: [ShownEntry]) -> List<Text> {
  var seen = Set<Text>(), names = List<Text>()
  for entry in entries {
    if seen.add(entry.author) { names.push(entry.author) }
  }

  text_order.sort_by(edit names, name => name)
  names
}

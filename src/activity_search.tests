import random
import ../share/progress { Progress, Step }

// In alphabetical order. A comma or a colon has a meaning in a query's filter.
const people: List<Text> = ["ann", "Åse: 50%", "Lee, Bo"]

// Each entry is logged a minute after the last, and they come in any order.
fn random_entries(edit dice: random.Rng) -> List<ShownEntry> {
  var entries = List<ShownEntry>()
  for index in 0..dice.below(40) {
    entries.push(ShownEntry {
      number: 9 + dice.below(2),
      index,
      step: [Step.invite, :refuse, :note][dice.below(3)],
      turn: :original,
      from: Progress {},
      to: Progress {},
      school_name: "Ash",
      present_name: none,
      correction: none,
      reason: none,
      note: Frozen.of(["", "Rang twice.", "RANG 学校"][dice.below(3)]),
      author: people[dice.below(3)],
      at: Moment.epoch() + 1m * index,
      is_quick: dice.below(2) == 0,
    })
  }

  dice.shuffle(edit entries)
  entries
}

fn model_key(entry: ShownEntry, sort: Str) -> Int {
  if sort.strip_prefix("-") is some(field) { return -model_key(entry, field) }
  match sort {
    "step" => Step.all.find(entry.step) else panic("it's a step")
    "number" => entry.number
    "author" => people.find(entry.author) else panic("they're listed")
    "is_quick" => if entry.is_quick { 1 } else { 0 }
    "at" => entry.index
    else => 0
  }
}

test "the pages of any query have each entry that a plain model finds, once and in order" (
  seed: u32,
) {
  var dice = random.new(Int(seed))
  var expected = random_entries(edit dice), query = Query { page_size: 1 + dice.below(9) }
  entries = copy expected
  if dice.below(2) == 0 {
    query = query.with_search("学 rang")
    expected.retain(it => it.note.value == "RANG 学校")
  }

  if dice.below(2) == 0 {
    query = query.with_filter("step", "invite", true).with_filter("step", "note", true)
    expected.retain(it => it.step != :refuse)
  }

  if people.get(dice.below(6)) is some(name) {
    query = query.with_filter("author", name, true)
    expected.retain(it => it.author == name)
  }

  if dice.below(2) == 0 {
    query = query.with_filter("is_quick", "true", true)
    expected.retain(it => it.is_quick)
  }

  var columns: List<Text> = ["step", "number", "author", "is_quick", "at", "unknown"]
  dice.shuffle(edit columns)
  for edit column in columns {
    if dice.below(2) == 0 { column = "-{column}" }
  }

  sorts = columns[..dice.below(4)]
  query = query.with_sort(sorts.join(","))
  expected.sort_by(entry => (sorts.map(sort => model_key(entry, sort)), -entry.index))

  var paged = List<Int>()
  for page in 1..=expected.size.ceil_div(query.page_size) {
    paged.extend(query.with_page(page).page_of(matching(entries, query)).rows.map(it => it.index))
  }

  expect paged == expected.map(it => it.index)
  expect matching(entries, query).size == expected.size
  expect authors(entries) == people.filter(name => entries.any(it => it.author == name))
}

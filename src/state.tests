// These tests break each rule in `State.rules` on purpose. The mutations never do, so nothing else
// would notice if a rule were weakened or removed.

// Norway's sample is released and Chile's is a draft. Each has one place, and Ann recruits in
// Norway.
fn sample_state() -> State {
  var db = State {}
  db.countries.put("NOR", Country { name: "Norway", sample: :released })
  db.countries.put("CHL", Country { name: "Chile", sample: :draft("1") })
  db.postings.put("ann", "NOR")
  for code in ["NOR", "CHL"] {
    db.places.put((code, 1), urban_place)
    db.lineups.put((code, 1), lineup_of(code, "Ash"))
  }

  db
}

const urban_place = Place { stratum: "Urban", weight: 1 }

fn lineup_of(code: Str, name: Str) -> Private<Lineup> {
  school = records.School { id: name, name, town: "", contact: "" }
  Private(code, Lineup { original: school, first: school, second: school })
}

// Mia is a methodologist, and everyone else is a recruiter.
fn broken_rule(user_id: Str, make_edit: fn(edit State)) -> Text? {
  role = if user_id == "mia" { Role.methodologist } else { Role.recruiter }
  before = sample_state()
  var after = copy before, tx = saved_state.fake_tx(user_id, Moment.epoch(), role.rank())
  make_edit(edit after)
  saved_state.run_rules(before, after, edit tx)
  tx.broken_rule.map(error => "{error.text()}")
}

test "only the agency can set someone else's name" {
  expect broken_rule(each("ann", "mia"), db => db.names.put("ann", "Ann")) is none
  expect broken_rule("bo", db => db.names.put("ann", "Ann"))
    == "only the agency can set someone else's name"
}

test "only the agency sets up the survey" {
  peru = Country { name: "Peru" }
  expect broken_rule("mia", db => db.countries.put("PER", peru)) is none
  expect broken_rule("ann", db => db.countries.put("PER", peru))
    == "only the agency sets up the survey"
  expect broken_rule("ann", db => db.postings.put("ann", "PER"))
    == "only the agency sets up the survey"
}

test "a sample can be changed only by the agency, and only until it's released" {
  way = each(0..6)
  expect broken_rule("mia", db => change_sample(edit db, "CHL", way)) is none
  expect broken_rule("ann", db => change_sample(edit db, "CHL", way))
    == "only the agency sets up the survey"
  expect broken_rule("mia", db => change_sample(edit db, "NOR", way))
    == "a released sample is never changed"
}

fn change_sample(edit db: State, code: Str, way: Int) {
  match way {
    0 => db.lineups.put((code, 1), lineup_of(code, "Birch"))
    1 => db.places.put((code, 2), urban_place)
    2 => db.places.remove((code, 1))
    3 => db.places.put((code, 1), Place { ..urban_place, weight: 2 })
    4 => db.places.put((code, 1), Place { ..urban_place, stratum: "Rural" })
    else => db.countries.put(code, Country { name: "Anywhere", sample: :draft("2") })
  }
}

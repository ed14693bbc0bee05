// The agency uploads a country's sample, checks it, and then releases it to the recruiters.
import calls { Seen }
import fields
import server/backend { Staff, Tx, User }
import server/private_rows { Private }
import ../share/school_details { School }
import ./access
import ./countries
import ./records { Country, Place, Sample, Weight }
import ./roles
import ./sample_file { BadSample, SampledPlace }
import ./state { State }

pub data SampleRow {
  key number: Int,
  stratum: Text,
  weight: Weight,
  original: School,
  first: School,
  second: School,
}

pub SampleRow is fields.Fields

// The sample that someone was looking at when they chose to release or remove it.
pub data Version { code: Text, sample: Sample }

const max_problems_shown = 8

export query list(user: User, db: State, code: Text) -> List<SampleRow> {
  roles.check_at_least(user.role, :methodologist)
  access.places(db, user, code).filter_map(((number, place)) => some(SampleRow {
    number,
    stratum: place.stratum,
    weight: place.weight,
    original: try access.school(db, user, code, number, :original),
    first: try access.school(db, user, code, number, :first),
    second: try access.school(db, user, code, number, :second),
  }))
}

// Replaces the country's draft, if it has one.
export mutation upload(
  _: Staff,
  edit db: State,
  edit tx: Tx,
  code: Text,
  file: calls.Upload<2_000_000>,
) {
  // The draft becomes just the file's places, each with its own stratum, weight and schools.
  claim if succeeds {
    sample_file.read(file.bytes) returns in_file and is_sample(db, code, in_file)
  }

  country = unreleased(db, code)
  sampled = sample_file.read(file.bytes) catch bad { fail calls.invalid(summary(bad)) }
  remove_places(edit db, code)
  spec places_before = db.places
  for done, place in sampled {
    invariant is_sample(db, code, sampled[..done])
    invariant every other: (Text, Int) {
      other.0 == code or db.places.row(other) == places_before.row(other)
    }

    db.places.put((code, place.number), Place { stratum: place.stratum, weight: place.weight })
    db.lineups.put((code, place.number), Private(code, place.lineup))
  }

  db.countries.put(code, Country { ..country, sample: :draft(tx.new_id()) })
}

spec fn is_sample(db: State, code: Str, sampled: [SampledPlace]) -> Bool {
  sampled.all(place => is_saved(db, code, place)) and every number: Int {
    db.places.row((code, number)) is none or sampled.any(place => place.number == number)
  }
}

spec fn is_saved(db: State, code: Str, place: SampledPlace) -> Bool {
  db.places.row((code, place.number)) == Place { stratum: place.stratum, weight: place.weight }
    and db.lineups.row((code, place.number)) == Private(code, place.lineup)
}

export mutation release(_: Staff, edit db: State, seen: Seen<Version>) {
  code = seen.value.code
  country = unreleased(db, code)
  seen.check_unchanged(Version { code, sample: country.sample }, message: replaced)
  if country.sample is :missing { fail calls.invalid("Upload a sample first.") }
  db.countries.put(code, Country { ..country, sample: :released })
}

// For a country that was added by mistake. Its recruiters are left with no country.
export mutation remove_country(_: Staff, edit db: State, seen: Seen<Version>) {
  code = seen.value.code
  seen.check_unchanged(Version { code, sample: unreleased(db, code).sample }, message: replaced)
  remove_places(edit db, code)
  for user_id in db.postings.all().keys() {
    if db.postings.get(user_id) == code { db.postings.remove(user_id) }
  }

  db.countries.remove(code)
}

const replaced = "Someone has uploaded another sample. Check that one first."

fn unreleased(db: State, code: Str) -> Country {
  country = countries.saved(db, code)
  if country.sample is :released {
    fail calls.invalid("{country.name}'s sample has been released, so it can't be changed.")
  }

  country
}

fn remove_places(edit db: State, code: Str) {
  claim every number: Int { db.places.row((code, number)) is none }

  spec places_before = db.places
  for key in db.places.all().under(code).keys() {
    invariant every other: (Text, Int) {
      other.0 == code or db.places.row(other) == places_before.row(other)
    }

    db.places.remove(key)
    db.lineups.remove(key)
  }
}

fn summary(bad: BadSample) -> Text {
  shown = bad.problems[..min(bad.problems.size, max_problems_shown)]
  left_out = bad.problems.size - shown.size
  ending = if left_out > 0 { "\n…and {left_out} more." } else { "" }
  "Nothing was loaded.\n{shown.join("\n")}{ending}"
}

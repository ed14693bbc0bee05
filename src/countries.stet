// The countries that take part in the survey.
import calls { Edit }
import time
import server/backend { Now, Staff, User }
import ./access
import ./records { Country, CountryName, Sample }
import ./state { State }

pub data Details { name: CountryName, last_day: time.Date? = none }
pub data ListedCountry { key code: Text, name: Text }

// What's at the top of each of a country's screens.
pub data Heading { code: Text, details: Details, sample: Sample, is_closed: Bool, is_agency: Bool }

fn Details.new(country: Country) -> Details {
  Details { name: country.name, last_day: country.last_day }
}

export query heading(user: User, db: State, now: Now, code: Text) -> Heading {
  country = access.country(db, user, code)
  is_agency = db.actor(user.id, user.role, code) is :agency
  Heading {
    code,
    details: Details(country),
    sample: country.sample,
    is_closed: country.is_closed(now),
    is_agency,
  }
}

export query list(user: User, db: State) -> List<ListedCountry> {
  access.country_codes(db, user)
    .filter_map(code => db.countries.get(code).map(it => ListedCountry { code, name: it.name }))
    .sorted_by(country => country.name)
}

// Returns the code as it's saved, which is in capitals.
export mutation add(_: Staff, edit db: State, code: Text, details: Details) -> Text {
  saved_code = code.trim().upper_ascii()
  if not is_code(saved_code) {
    fail calls.invalid("Enter 2 to 8 letters or digits, such as NOR.", field: "code")
  }

  if db.countries.get(saved_code) is some(other) {
    fail calls.invalid("{other.name} already has that code.", field: "code")
  }

  db.countries.insert(saved_code, Country { name: details.name, last_day: details.last_day })
  saved_code
}

export mutation update(_: Staff, edit db: State, code: Text, details: Edit<Details>) -> Details {
  country = saved(db, code)
  Details { name, last_day } = details.over(Details(country))
  db.countries.put(code, Country { ..country, name, last_day })
  Details { name, last_day }
}

// For the agency's mutations, which may change any country.
pub fn saved(db: State, code: Str) -> Country {
  db.countries.get(code) else fail calls.not_found("That country has been removed.")
}

fn is_code(text: Str) -> Bool {
  2 <= text.size <= 8 and text.bytes.all(byte => byte is 'A'..='Z' | '0'..='9')
}

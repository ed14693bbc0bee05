// Each country's participation, among original schools and with substitutes.
import server/backend { Now, User }
import ../share/standard { Verdict }
import ../share/tally { Basis, Counted, Tally, tally }
import ./access
import ./records { Place }
import ./state { State }

// `places` counts each place as 1, and `tally` is on the basis that was asked for. There's no
// verdict until the sample is released.
pub data Standing { key code: Text, name: Text, places: Tally, tally: Tally, verdict: Verdict? }

export query overview(user: User, db: State, now: Now, basis: Basis) -> List<Standing> {
  access.country_codes(db, user).map(code => standing(db, user, now, code, basis))
}

pub fn standing(db: State, user: User, now: Moment, code: Str, basis: Basis) -> Standing {
  country = access.country(db, user, code)
  places = access.places(db, user, code).map(((_, place)) => place)
  total = tally_of(places, basis)
  verdict = db.survey.standard.verdict(total, country.is_closed(now))
  Standing {
    code,
    name: country.name,
    places: tally_of(places, :unweighted),
    tally: total,
    verdict: if country.sample is :released { verdict } else { none },
  }
}

// A substitute stands in for its place, so it counts for the place's weight.
pub fn tally_of(places: [Place], basis: Basis) -> Tally {
  tally(places.map(place => Counted {
    progress: place.progress,
    amount: if basis is :weighted { place.weight.units } else { 1 },
  }))
}

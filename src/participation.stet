// Each country's participation, among original schools and with substitutes.
import server/backend { Now, User }
import ../share/progress { Status }
import ../share/standard { Verdict }
import ../share/tally
import ../share/tally { Basis, Counted, Tally, tally }
import ./access
import ./records { Place, Weight }
import ./state { State }

// `places` counts each place as 1, and `tally` is on the basis that was asked for. There's no
// verdict until the sample is released.
pub data Standing {
  key code: Text,
  name: Text,
  places: Tally,
  tally: Tally,
  verdict: Verdict?,
  waiting_requests: Int,
}

export query overview(user: User, db: State, now: Now, basis: Basis) -> List<Standing> {
  spec codes = access.visible_codes(db, user)
  claim succeeds and result.size == codes.size
  claim succeeds and every i in 0..codes.size { result[i].is_right(db, user, now, codes[i], basis) }

  access.country_codes(db, user).map(code => standing(db, user, now, code, basis))
}

pub fn standing(db: State, user: User, now: Moment, code: Str, basis: Basis) -> Standing {
  claim succeeds == access.may_see_country(db, user, code)
  claim if succeeds { result.is_right(db, user, now, code, basis) }

  country = access.country(db, user, code)
  places = access.places(db, user, code).map(((_, place)) => place)
  total = tally_of(places, basis)
  verdict = db.survey.standard.verdict(total, country.is_closed(now))
  Standing {
    code,
    name: country.name,
    places: tally_of(places, :unweighted),
    tally: total,
    verdict: if country.sample is :released { verdict } else { none },
    waiting_requests: places.count(place => place.progress.request is not none),
  }
}

// A substitute stands in for its place, so it counts for the place's weight.
pub fn tally_of(places: [Place], basis: Basis) -> Tally {
  claim result.counts(counted(places, basis))

  tally(places.map(place => Counted {
    progress: place.progress,
    amount: if basis is :weighted { place.weight.units } else { 1 },
  }))
}

// ## What the figures have to be

// A weight is counted in ten-thousandths.
pub spec fn counted(places: [Place], basis: Basis) -> [Counted] {
  places.map(place => Counted {
    progress: place.progress,
    amount: match basis {
      :unweighted => 1
      :weighted => place.weight.units
    },
  })
}

// Each of the country's saved places once, if `user` may see its sample.
pub spec fn places_seen(db: State, user: User, code: Str) -> [Place] {
  access.visible_places(db, user, code).map(numbered => numbered.1)
}

pub spec fn Standing.is_right(
  self,
  db: State,
  user: User,
  now: Moment,
  code: Str,
  basis: Basis,
) -> Bool {
  country = db.countries.row(code) else return false
  places = places_seen(db, user, code)
  @code == code
    and @name == country.name
    and @places.counts(counted(places, :unweighted))
    and @tally.counts(counted(places, basis))
    and @verdict == verdict_on(db, now, code, counted(places, basis))
    and @waiting_requests == places.count(place => place.progress.request is not none)
}

pub spec fn verdict_on(db: State, now: Moment, code: Str, places: [Counted]) -> Verdict? {
  country = try db.countries.row(code)
  if country.sample is not :released { return none }
  db.survey.standard.verdict_on(places, country.is_closed(now))
}

// Rule 3. The rates are out of the eligible places, and each place fills at most one of those.
pub proof fn each_place_counts_at_most_once(
  shown: Standing,
  db: State,
  user: User,
  now: Moment,
  code: Str,
  basis: Basis,
) {
  require shown.is_right(db, user, now, code, basis)

  spec eligible = places_seen(db, user, code).filter(place => not place.progress.is_ineligible)
  spec whole = if basis is :weighted {
    eligible.sum(place => place.weight.units)
  } else {
    eligible.size
  }

  claim shown.places.eligible() == eligible.size
  claim shown.tally.eligible() == whole and shown.tally.taking_part() <= whole

  eligible_amounts(places_seen(db, user, code))
}

proof fn eligible_amounts(places: [Place]) {
  spec eligible = places.filter(place => not place.progress.is_ineligible)
  claim counted(places, :unweighted).sum(tally.if_eligible) == eligible.size
  claim counted(places, :weighted).sum(tally.if_eligible)
    == eligible.sum(place => place.weight.units)
}

// All that's known of a place but for what its substitutes have said.
spec fn without_substitutes(place: Place) -> (Status, Bool, Weight) {
  (place.progress.original, place.progress.is_ineligible, place.weight)
}

// Rule 3. Whatever the substitutes have said, and whatever else differs between two states, the
// rate that's shown for original schools is the same.
pub proof fn substitutes_never_move_the_shown_rate(
  shown: Standing,
  db: State,
  other_shown: Standing,
  other_db: State,
  user: User,
  now: Moment,
  code: Str,
  basis: Basis,
) {
  require shown.is_right(db, user, now, code, basis)
    and other_shown.is_right(other_db, user, now, code, basis)
  require access.may_see_sample(db, user, code) and access.may_see_sample(other_db, user, code)
  require every number: Int {
    db.places.row((code, number)).map(without_substitutes)
      == other_db.places.row((code, number)).map(without_substitutes)
  }

  claim shown.tally.original_rate() == other_shown.tally.original_rate()

  spec ours = access.visible_places(db, user, code)
  spec theirs = access.visible_places(other_db, user, code)
  prove every (number, _) in ours { theirs.any(it => it.0 == number) } by {
    access.each_place_is_listed(other_db, user, code, number)
  }

  prove every (number, _) in theirs { ours.any(it => it.0 == number) } by {
    access.each_place_is_listed(db, user, code, number)
  }

  same_members_sorted(ours.map(it => it.0), theirs.map(it => it.0), (a, b) => a < b)
  prove ours.size == theirs.size
  prove every i in 0..ours.size {
    without_substitutes(ours[i].1) == without_substitutes(theirs[i].1)
  } by {
    prove ours[i].0 == theirs[i].0
    prove db.places.row((code, ours[i].0)) == ours[i].1
    prove other_db.places.row((code, ours[i].0)) == theirs[i].1
  }

  tally.substitutes_never_move_the_original_rate(
    counted(places_seen(db, user, code), basis),
    counted(places_seen(other_db, user, code), basis),
  )
}

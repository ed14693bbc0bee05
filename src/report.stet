// One country's participation in detail: by stratum, over time, and why schools dropped out.
import time
import server/backend { Now, User }
import ../share/progress { Progress, Turn }
import ../share/reasons { Reason }
import ../share/standard { Shortfall, Standard }
import ../share/tally
import ../share/tally { Basis, Tally }
import ./access
import ./participation { Standing, counted, places_seen, standing, tally_of }
import ./records { Entry, Place }
import ./state { State }

pub data Report {
  standing: Standing,
  standard: Standard,
  shortfall: Shortfall?,
  ineligible: Int,
  strata: List<Stratum>,
  trend: List<DayTally>,
  reasons: List<ReasonCount>,  // commonest first
}

pub data Stratum { key name: Text, eligible: Int, tally: Tally }

// The tally at the end of a day, in UTC, on which something was logged.
pub data DayTally { key day: time.Date, tally: Tally }

pub data ReasonCount { key reason: Reason, count: Int }

export query of_country(user: User, db: State, now: Now, code: Text, basis: Basis) -> Report {
  spec saved = places_seen(db, user, code)
  claim succeeds == access.may_see_country(db, user, code)
  claim if succeeds {
    result.standing.is_right(db, user, now, code, basis)
      and result.standard == db.survey.standard
      and result.shortfall
        == db.survey.standard.shortfall_on(counted(saved, basis), db.is_closed(code, now))
      and result.ineligible == saved.count(place => place.progress.is_ineligible)
      and are_strata_of(result.strata, saved, basis)
  }

  places = access.places(db, user, code).map(((_, place)) => place)
  histories = access.histories(db, user, code)
  overall = standing(db, user, now, code, basis)
  Report {
    standing: overall,
    standard: db.survey.standard,
    shortfall: db.survey.standard.shortfall(overall.tally, db.is_closed(code, now)),
    ineligible: places.count(place => place.progress.is_ineligible),
    strata: strata(places, basis),
    trend: trend(places, histories, basis),
    reasons: reason_counts(histories.flat_map(history => standing_reasons(history))),
  }
}

// Each place is in exactly one of the strata, whose figures count it as the country's do.
spec fn are_strata_of(listed: [Stratum], places: [Place], basis: Basis) -> Bool {
  listed.all_distinct(stratum => stratum.name)
    and places.all(place => listed.any(stratum => stratum.name == place.stratum))
    and listed.all(stratum => {
      its_places = places.filter(place => place.stratum == stratum.name)
      stratum.tally.counts(counted(its_places, basis))
        and stratum.eligible == counted(its_places, :unweighted).sum(tally.if_eligible)
    })
}

fn strata(places: [Place], basis: Basis) -> List<Stratum> {
  claim are_strata_of(result, places, basis)

  groups = places.group_by(place => place.stratum)
  groups.map((name, group) => Stratum {
    name,
    eligible: tally_of(group, :unweighted).eligible(),
    tally: tally_of(group, basis),
  })
}

data Move { at: Moment, position: Int, to: Progress }

// Plays the places' histories again from the start. `histories` is in the order of `places`.
fn trend(places: [Place], histories: [List<Entry>], basis: Basis) -> List<DayTally> {
  var moves = List<Move>()
  for position, history in histories {
    // A place's steps keep their order, even if the clock was set back between two of them.
    var latest = history.first()?.at else continue
    for entry in history {
      latest = max(latest, entry.at)
      moves.push(Move { at: latest, position, to: entry.to })
    }
  }

  moves.sort_by(move => move.at)
  var replayed = places.map(place => Place { ..place, progress: Progress {} })
  var days = List<DayTally>()
  for i, move in moves {
    replayed[move.position].progress = move.to
    day = time.date(move.at)
    is_last_of_day = moves.get(i + 1).map(next => time.date(next.at)) != day
    if is_last_of_day {
      days.push(DayTally { day, tally: tally_of(replayed, basis) })
    }
  }

  days
}

// Why an eligible place's schools dropped out. A drop-out that was taken back doesn't count.
fn standing_reasons(history: [Entry]) -> List<Reason> {
  progress = history.last()?.to else return []
  if progress.is_ineligible { return [] }
  Turn.all
    .filter(turn => progress.status(turn).has_dropped_out())
    .filter_map(turn => standing_reason(history, turn))
}

// A school that comes back can drop out again, so its latest drop-out may not be the one that
// stands.
fn standing_reason(history: [Entry], turn: Turn) -> Reason? {
  var given = List<Reason>()
  for entry in history {
    if entry.turn() != turn { continue }
    if entry.reason is some(reason) { given.push(reason) }
    if entry.step is :take_back and entry.from.status(turn).has_dropped_out() { _ = given.pop() }
  }

  given.pop()
}

fn reason_counts(given: [Reason]) -> List<ReasonCount> {
  Reason.all
    .map(reason => ReasonCount { reason, count: given.count(it => it == reason) })
    .filter(it => it.count > 0)
    .sorted_by(it => -it.count)
}

// The participation that the agency asks of each country, and whether a country meets it.
import ./tally
import ./tally { Counted, Rate, Tally }

pub type Percent = Int where 0 <= it <= 100, "Enter a whole number from 0 to 100."

// Substitutes may help a country to its `target` only if original schools alone reach the `floor`.
pub data Standard { target: Percent = 85, floor: Percent = 50 }
  where floor <= target, "The floor can't be above the target."

pub table Verdict      | title: Str {
  met_by_originals     | "Met by originals"
  met_with_substitutes | "Met with substitutes"
  within_reach         | "Still possible"
  not_met              | "Not met"
}

// While recruiting is open, a country has failed only if no run of agreements could save it.
pub fn Standard.verdict(self, tally: Tally, is_closed: Bool) -> Verdict {
  spec taking_part = tally.originals + tally.first + tally.second
  spec open = tally.open_originals + tally.open_substitutes
  spec eligible = taking_part + open + tally.unfilled
  spec is_met = @is_met_with(tally.originals, taking_part, eligible)
  spec could_be_met =
    @is_met_with(tally.originals + tally.open_originals, taking_part + open, eligible)

  claim (result is :met_by_originals) == tally.original_rate().reaches(@target)
  claim (result is :met_by_originals) == @is_met_with(tally.originals, tally.originals, eligible)
  claim (result is :met_by_originals | :met_with_substitutes) == is_met
  claim (result is :within_reach) == (not is_met and not is_closed and could_be_met)

  // No number of substitutes makes up for too few original schools.
  claim if result is :met_by_originals | :met_with_substitutes {
    100 * tally.originals >= @floor * tally.eligible()
      and 100 * tally.taking_part() >= @target * tally.eligible()
  }

  if tally.original_rate().reaches(@target) { return :met_by_originals }
  if @is_met_by(tally) { return :met_with_substitutes }
  if not is_closed and @is_met_by(at_best(tally)) { :within_reach } else { :not_met }
}

// What a country that's "Not met" can't reach.
pub table Shortfall | title: Str {
  floor             | "The floor alone is out of reach."
  target            | "The target alone is out of reach."
  both              | "Both the floor and the target are out of reach."
}

pub fn Standard.shortfall(self, tally: Tally, is_closed: Bool) -> Shortfall? {
  claim (result is not none) == (@verdict(tally, is_closed) is :not_met)

  spec eligible = tally.eligible()
  spec originals = tally.originals + if is_closed { 0 } else { tally.open_originals }
  spec taking_part = tally.taking_part() + if is_closed { 0 } else { tally.open() }
  claim (result is some(:floor | :both)) == (eligible == 0 or 100 * originals < @floor * eligible)
  claim (result is some(:target | :both))
    == (eligible == 0 or 100 * taking_part < @target * eligible)

  best = if is_closed { tally } else { at_best(tally) }
  match (best.original_rate().reaches(@floor), best.rate_with_substitutes().reaches(@target)) {
    (true, true) => none
    (false, true) => :floor
    (true, false) => :target
    (false, false) => :both
  }
}

// The shortfall again, from the places themselves.
pub spec fn Standard.shortfall_on(self, places: [Counted], is_closed: Bool) -> Shortfall? {
  eligible = places.sum(tally.if_eligible)
  (originals, taking_part) = if is_closed {
    (places.sum(tally.if_original_agreed), places.sum(tally.if_any_school_agreed))
  } else {
    (places.sum(tally.if_original_is_still_in), eligible - places.sum(tally.if_all_dropped_out))
  }

  misses_floor = eligible == 0 or 100 * originals < @floor * eligible
  misses_target = eligible == 0 or 100 * taking_part < @target * eligible
  if misses_floor and misses_target { return :both }
  if misses_floor { return :floor }
  if misses_target { :target } else { none }
}

// The standard as NOTES.md gives it, with no rounding. A country with no eligible place meets
// nothing.
spec fn Standard.is_met_with(self, originals: Int, taking_part: Int, eligible: Int) -> Bool {
  eligible > 0 and 100 * originals >= @floor * eligible and 100 * taking_part >= @target * eligible
}

// The verdict again, from the places themselves.
pub spec fn Standard.verdict_on(self, places: [Counted], is_closed: Bool) -> Verdict {
  eligible = places.sum(tally.if_eligible)
  originals = places.sum(tally.if_original_agreed)
  if @is_met_with(originals, originals, eligible) { return :met_by_originals }
  if @is_met_with(originals, places.sum(tally.if_any_school_agreed), eligible) {
    return :met_with_substitutes
  }

  could_be_met = @is_met_with(
    places.sum(tally.if_original_is_still_in),
    eligible - places.sum(tally.if_all_dropped_out),
    eligible,
  )
  if could_be_met and not is_closed { :within_reach } else { :not_met }
}

fn Standard.is_met_by(self, tally: Tally) -> Bool {
  tally.original_rate().reaches(@floor) and tally.rate_with_substitutes().reaches(@target)
}

// As it would be if every school whose turn it is agreed.
fn at_best(tally: Tally) -> Tally {
  Tally {
    originals: tally.originals + tally.open_originals,
    first: tally.first + tally.open_substitutes,
    second: tally.second,
    unfilled: tally.unfilled,
  }
}

// A country is never told to give up too soon. Once it's "Not met" with recruiting still open,
// nothing that its recruiters go on to log can bring it up to the standard.
pub proof fn not_met_is_beyond_saving(
  standard: Standard,
  places: [Counted],
  total: Tally,
  later: [Counted],
  later_total: Tally,
  is_closed_later: Bool,
) {
  require total.counts(places) and later_total.counts(later)
  require tally.could_lead_to(places, later)

  claim if standard.verdict(total, is_closed: false) returns :not_met {
    if standard.verdict(later_total, is_closed_later) returns verdict { verdict is :not_met }
  }

  tally.drop_outs_only_add_up(places, later)
  prove later_total.eligible() == total.eligible()
  prove standard.floor * later_total.eligible() == standard.floor * total.eligible()
}

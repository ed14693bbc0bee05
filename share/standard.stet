// The participation that the agency asks of each country, and whether a country meets it.
import ./tally { Rate, Tally }

pub type Percent = Int where 0 <= it <= 100, "Enter a whole number from 0 to 100."

// Substitutes may help a country to its `target` only if original schools alone reach the `floor`.
pub data Standard { target: Percent = 85, floor: Percent = 50 }
  where floor <= target, "The floor can't be above the target."

pub table Verdict      | title: Str {
  met_by_originals     | "Met by originals"
  met_with_substitutes | "Met with substitutes"
  within_reach         | "Still possible"
  not_met              | "Not met"
}

// While recruiting is open, a country has failed only if no run of agreements could save it.
pub fn Standard.verdict(self, tally: Tally, is_closed: Bool) -> Verdict {
  claim (result is :met_by_originals) == tally.original_rate().reaches(@target)

  // No number of substitutes makes up for too few original schools.
  claim if result is :met_by_originals | :met_with_substitutes {
    100 * tally.originals >= @floor * tally.eligible()
      and 100 * tally.taking_part() >= @target * tally.eligible()
  }

  if tally.original_rate().reaches(@target) { return :met_by_originals }
  if @is_met_by(tally) { return :met_with_substitutes }
  if not is_closed and @is_met_by(at_best(tally)) { :within_reach } else { :not_met }
}

fn Standard.is_met_by(self, tally: Tally) -> Bool {
  tally.original_rate().reaches(@floor) and tally.rate_with_substitutes().reaches(@target)
}

// As it would be if every school whose turn it is agreed.
fn at_best(tally: Tally) -> Tally {
  Tally {
    originals: tally.originals + tally.open_originals,
    first: tally.first + tally.open_substitutes,
    second: tally.second,
    unfilled: tally.unfilled,
  }
}

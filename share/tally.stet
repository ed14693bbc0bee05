// Counts a country's places, and works out its two rates of participation.
import ./progress { Progress }

// What each place counts for.
pub table Basis | title: Str {
  unweighted    | "Unweighted"
  weighted      | "Weighted"
}

// `amount` is 1 for the unweighted rates.
pub data Counted { progress: Progress, amount: Size }

// Each eligible place is in exactly one of these parts. A place is open while the school whose turn
// it is could still agree.
pub data Tally {
  originals: Size = 0,
  first: Size = 0,
  second: Size = 0,
  open_originals: Size = 0,
  open_substitutes: Size = 0,
  unfilled: Size = 0,
}

pub fn Tally.taking_part(self) -> Int { @originals + @first + @second }
pub fn Tally.open(self) -> Int { @open_originals + @open_substitutes }
pub fn Tally.eligible(self) -> Int { @taking_part() + @open() + @unfilled }

pub fn Tally.original_rate(self) -> Rate { Rate { part: @originals, whole: @eligible() } }

pub fn Tally.rate_with_substitutes(self) -> Rate {
  Rate { part: @taking_part(), whole: @eligible() }
}

pub fn tally(places: [Counted]) -> Tally {
  claim result.original_rate().whole == places.sum(if_eligible)
  claim result.original_rate().part == places.sum(if_original_agreed)
  claim result.rate_with_substitutes().whole == places.sum(if_eligible)
  claim result.rate_with_substitutes().part == places.sum(if_any_school_agreed)
  claim result.counts(places)

  var total = Tally {}
  for Counted { progress, amount } in places {
    if progress.is_ineligible { continue }
    match (progress.turn(), progress.status(progress.turn())) {
      (:original, :agreed) => total.originals += amount
      (:first, :agreed) => total.first += amount
      (:second, :agreed) => total.second += amount
      (_, :refused | :withdrawn) => total.unfilled += amount
      (:original, _) => total.open_originals += amount
      else => total.open_substitutes += amount
    }
  }

  total
}

// Whether each part has just the places that belong in it, once each.
pub spec fn Tally.counts(self, places: [Counted]) -> Bool {
  @originals == places.sum(if_original_agreed)
    and @first == places.sum(if_first_agreed)
    and @second == places.sum(if_second_agreed)
    and @unfilled == places.sum(if_all_dropped_out)
    and @originals + @open_originals == places.sum(if_original_is_still_in)
    and @originals + @first + @second == places.sum(if_any_school_agreed)
    and @originals + @first + @second + @open_originals + @open_substitutes + @unfilled
      == places.sum(if_eligible)
}

// These three define the rates. None gives a place more than its own amount.
pub spec fn if_eligible(place: Counted) -> Int {
  if place.progress.is_ineligible { 0 } else { place.amount }
}

pub spec fn if_original_agreed(place: Counted) -> Int {
  if place.progress.original is :agreed { if_eligible(place) } else { 0 }
}

pub spec fn if_any_school_agreed(place: Counted) -> Int {
  Progress { original, first, second, .. } = place.progress
  if original is :agreed or first is :agreed or second is :agreed { if_eligible(place) } else { 0 }
}

pub spec fn if_first_agreed(place: Counted) -> Int {
  if place.progress.first is :agreed { if_eligible(place) } else { 0 }
}

pub spec fn if_second_agreed(place: Counted) -> Int {
  if place.progress.second is :agreed { if_eligible(place) } else { 0 }
}

pub spec fn if_original_is_still_in(place: Counted) -> Int {
  if place.progress.original is :refused | :withdrawn { 0 } else { if_eligible(place) }
}

pub spec fn if_all_dropped_out(place: Counted) -> Int {
  Progress { original, first, second, .. } = place.progress
  have_all = original is :refused | :withdrawn
    and first is :refused | :withdrawn
    and second is :refused | :withdrawn
  if have_all { if_eligible(place) } else { 0 }
}

// Whatever the substitutes have said, at however many places, the two sums that make up the
// original rate are the same.
pub proof fn substitutes_never_move_the_original_rate(places: [Counted], others: [Counted]) {
  require places.size == others.size
  require every i in 0..places.size {
    places[i].amount == others[i].amount
      and places[i].progress.original == others[i].progress.original
      and places[i].progress.is_ineligible == others[i].progress.is_ineligible
  }

  claim places.sum(if_original_agreed) == others.sum(if_original_agreed)
  claim places.sum(if_eligible) == others.sum(if_eligible)
}

// Whether recruiters alone could take `places` to `later`.
pub spec fn could_lead_to(places: [Counted], later: [Counted]) -> Bool {
  places.size == later.size and every i in 0..places.size {
    places[i].amount == later[i].amount and places[i].progress.could_lead_to(later[i].progress)
  }
}

pub proof fn drop_outs_only_add_up(places: [Counted], later: [Counted]) {
  require could_lead_to(places, later)

  claim later.sum(if_eligible) == places.sum(if_eligible)
  claim later.sum(if_original_is_still_in) <= places.sum(if_original_is_still_in)
  claim later.sum(if_all_dropped_out) >= places.sum(if_all_dropped_out)
}

pub data Rate { part: Int, whole: Int } where 0 <= part <= whole

// In tenths of a percent, or none if there's nothing to count. It's rounded down, so that 84.96%
// never reads as a target of 85%.
pub fn Rate.tenths(self) -> Int? {
  claim (result is none) == (@whole == 0)
  claim if result is some(tenths) { tenths * @whole <= 1000 * @part < (tenths + 1) * @whole }

  if @whole == 0 { none } else { Int(i128(@part) * 1000 / i128(@whole)) }
}

pub fn Rate.reaches(self, percent: Int) -> Bool {
  claim result == (@tenths() is some(shown) and shown >= 10 * percent)

  @whole > 0 and i128(@part) * 100 >= i128(@whole) * i128(percent)
}

pub fn Rate.text(self) -> Text {
  tenths = @tenths() else return "–"
  "{tenths / 10}.{tenths % 10}%"
}

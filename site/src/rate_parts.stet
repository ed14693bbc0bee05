// What the screens about participation share.
import ../../share/standard { Standard, Verdict }
import ../../share/tally { Basis, Rate, Tally }

// The parts of a bar, from the left.
pub table Part | title: Str {
  originals    | "Original schools"
  substitutes  | "Substitutes"
  open         | "Still open"
  unfilled     | "No school left"
}

pub fn Part.of(self, tally: Tally) -> Int {
  match self {
    :originals => tally.originals
    :substitutes => tally.first + tally.second
    :open => tally.open()
    :unfilled => tally.unfilled
  }
}

// Every eligible place in one bar, with a line at the floor and one at the target.
pub view RateBar(tally: Tally, standard: Standard, is_large: Bool = false) {
  live label = "{tally.original_rate().text()} original schools, {tally.rate_with_substitutes().text()} with substitutes"

  <div class="bar" class.large={is_large} role="img" aria-label={@label}>
    for part in Part.all key part {
      share = Rate { part: part.of(tally), whole: tally.eligible() }
      <span class="part {part.name}" style.width="{F64(share.tenths() else 0) / 10.0}%"></span>
    }
    <span class="floor" style.inset-inline-start="{standard.floor}%"></span>
    <span class="mark" style.inset-inline-start="{standard.target}%"></span>
  </div>
}

// With a `places`, it says how many are in each part.
pub view Legend(standard: Standard, places: Tally? = none) {
  <ul class="legend">
    for part in Part.all key part {
      <li>
        <span class="swatch {part.name}"></span>
        {part.title}
        if places is some(counts) { " " <b>"{part.of(counts)}"</b> }
      </li>
    }
    <li><span class="swatch dotted"></span>"Floor of {standard.floor}% for original schools"</li>
    <li><span class="swatch line"></span>"Target of {standard.target}%"</li>
  </ul>
}

pub view VerdictBadge(verdict: Verdict?) {
  <span class="badge {tone_of(verdict)}">{verdict_title(verdict)}</span>
}

pub fn verdict_title(verdict: Verdict?) -> Str { verdict?.title else "Not released" }

table tone_of(verdict: Verdict?) -> Literal {
  some(:met_by_originals) or some(:met_with_substitutes) => "success"
  some(:within_reach) => "primary"
  some(:not_met)      => "danger"
  none                => "neutral"
}

pub view BasisSwitch(basis: Basis, on.change: Basis) {
  <div class="segmented" role="group" aria-label="How places are counted">
    for choice in Basis.all key choice {
      <button aria-pressed={choice == basis} on.click={on.change(choice)}>{choice.title}</button>
    }
  </div>
}

pub fn in_words(standard: Standard) -> Text {
  "The target is {standard.target}%. Substitutes count toward it once original schools reach {standard.floor}%."
}

// A country's two rates, day by day.
import locale
import time
import ../../share/standard { Standard }
import ../../share/tally { Rate }
import ../../src/report { DayTally }

// The plot is one unit wide for each day and one high for each tenth of a percent. It's stretched
// to fit, so its labels are outside it.
pub view TrendChart(days: List<DayTally>, standard: Standard) {
  if days.is_empty() {
    <p class="empty">"The chart begins with the first invitation."</p>
  }

  (some(first), some(last)) = (days.first(), days.last()) else return
  width = time.days_between(first.day, last.day) + 1
  summary = "Both rates from {locale.date(first.day)} to {locale.date(last.day)}"

  <figure class="trend">
    <div class="scale" aria-hidden="true">
      <span>"100%"</span><span>"50%"</span><span>"0%"</span>
    </div>
    <svg viewBox="0 0 {width} 1000" preserveAspectRatio="none" role="img" aria-label={summary}>
      <path class="grid" d="M0 0H{width}M0 500H{width}"/>
      <path class="with-substitutes" d={area(days, it => it.tally.rate_with_substitutes())}/>
      <path class="originals" d={area(days, it => it.tally.original_rate())}/>
      <path class="floor" d="M0 {1000 - 10 * standard.floor}H{width}"/>
      <path class="target" d="M0 {1000 - 10 * standard.target}H{width}"/>
    </svg>
    <figcaption>
      <span>{locale.date(first.day, :month_and_day)}</span>
      <span>{locale.date(last.day, :month_and_day)}</span>
    </figcaption>
  </figure>
}

// A staircase, since a rate stays as it is until the next entry.
fn area(days: [DayTally], rate_of: fn(DayTally) -> Rate) -> Text {
  var path = "M0 1000"
  for day in days {
    x = time.days_between(days[0].day, day.day)
    path.add("H{x}V{1000 - (rate_of(day).tenths() else 0)}")
  }

  "{path}h1V1000Z"
}

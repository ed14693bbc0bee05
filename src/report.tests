import calls { Seen }
import csv
import random
import test_tabs { BrowserTab, css }
import server/scenarios { TestClient, move_clock, wait }
import ../share/course { Course }
import ../share/progress { Step }
import ./main { play }
import ./sheets
import ./steps
import ./testing/accounts { invited, signed_in }
import ./testing/actions { log_steps, logging, refuse }
import ./testing/model { Model }
import ./testing/readings { place_of, reasons_counted }
import ./testing/screens { rates_shown }
import ./testing/set_ups { busy_norway, open_country, open_norway, open_norway_with, set_last_day }
import ./testing/values { blank_entry, sample_text, usual_places }

with scenarios, test_tabs

const address = "/countries/NOR/participation"

fn strata_shown(tab: BrowserTab) -> List<Text> {
  tab.texts(css("tbody td")).filter(text => not text.is_blank())
}

// The urban places are 1, 3, 5 and 7. The rural ones are 2, 4 and 6, since 8 is ineligible.
test "a recruiter sees their country's figures, in all and by stratum" {
  play(() => {
    tab = busy_norway().1.open_tab("/")
    tab.click("Participation")
    expect tab.texts(css(".stats dd")) == [
      "28.5%", "2 of 7 places", "57.1%", "4 of 7 places",
      "2", "1 first, 1 second", "1", "Left out of both rates",
    ]
    expect tab.texts(css(".legend b")) == ["2", "2", "2", "1"]
    expect strata_shown(tab) == ["Rural", "3", "33.3%", "66.6%", "Urban", "4", "25.0%", "50.0%"]

    tab.click("Weighted")
    expect tab.texts(css(".stats dd"))[..4] == ["10.7%", "2 of 7 places", "35.7%", "4 of 7 places"]
    expect rates_shown(tab) == ["16.6%", "50.0%", "6.2%", "25.0%"]
  })
}

test "the places that have no stratum are listed together, after the others" {
  play(() => {
    var places = usual_places(4)
    for index in [1, 3] { places[index].stratum = "" }
    (_, ann) = open_norway_with(places)
    log_steps(ann, 1, [:invite, :agree])
    log_steps(ann, 2, [:invite, :refuse, :invite, :agree])
    tab = ann.open_tab(address)
    expect strata_shown(tab) == ["Urban", "2", "50.0%", "50.0%", "No stratum", "2", "0.0%", "50.0%"]
    tab.click("Weighted")
    expect rates_shown(tab) == ["25.0%", "25.0%", "0.0%", "33.3%"]
  })
}

test "a stratum that's spelled in several ways is one stratum everywhere" {
  play(() => {
    admin = signed_in("admin")
    sample = """
      place,order,school_id,name,stratum
      3,0,A3,Ash,urban\u{a0}north
      3,1,B3,Birch,
      3,2,C3,Cedar,
      1,0,A1,Ash,Urban North
      1,1,B1,Birch,URBAN NORTH
      1,2,C1,Cedar,
      2,0,A2,Ash,Urban  North
      2,1,B2,Birch,
      2,2,C2,Cedar,
      4,0,A4,Ash,Rural
      4,1,B4,Birch,
      4,2,C4,Cedar,
      """
    open_country(admin, "NOR", "Norway", sample)
    (ann, _) = invited("ann", :recruiter, "NOR")
    log_steps(ann, 1, [:invite, :agree])
    expect csv.rows(ann.send(Server.sheets.schools("NOR")), ',')[1..].map(row => row[6])
      == ["Urban North", "Urban North", "Urban North", "Rural"]

    tab = ann.open_tab(address)
    expect strata_shown(tab) == ["Rural", "1", "0.0%", "0.0%", "Urban North", "3", "33.3%", "33.3%"]
    tab.click("Schools")
    tab.click(css("button:not(thead *)", text: "Stratum"))
    expect tab.texts(css("[popover] label")) == ["Rural 1", "Urban North 3"]
  })
}

fn verdict_shown(tab: BrowserTab) -> List<Text> { tab.texts(css(".row > .badge, .shortfall")) }

test "a country whose substitutes fill every place is told that only the floor is out of reach" {
  play(() => {
    (admin, ann) = open_norway(10)
    for number in 1..=4 { log_steps(ann, number, [:invite, :agree]) }
    for number in 5..=10 { log_steps(ann, number, [:invite, :refuse, :invite, :agree]) }
    tab = ann.open_tab(address)
    expect tab.texts(css(".stats dd"))[..3] == ["40.0%", "4 of 10 places", "100.0%"]
    expect verdict_shown(tab) == ["Not met", "The floor alone is out of reach."]
    expect tab.attribute(css(".large .floor"), "style")?.contains("50%") == true
    expect tab.count(css("tbody .floor")) == 2

    log_steps(ann, 5, [:ask_original_back])
    log_steps(admin, 5, [:grant])
    tab.reload()
    expect tab.texts(css(".stats dd"))[..3] == ["50.0%", "5 of 10 places", "100.0%"]
    expect verdict_shown(tab) == ["Met with substitutes"]
  })
}

test "a country with two of its ten places unfilled is told that only the target is out of reach" {
  play(() => {
    (_, ann) = open_norway(10)
    for number in 1..=2 {
      log_steps(ann, number, [:invite, :refuse, :invite, :refuse, :invite, :refuse])
    }

    for number in 3..=10 { log_steps(ann, number, [:invite, :agree]) }
    tab = ann.open_tab(address)
    expect verdict_shown(tab) == ["Not met", "The target alone is out of reach."]

    // Those two weigh 3 out of 55.
    tab.click("Weighted")
    expect verdict_shown(tab) == ["Met by originals"]
  })
}

test "after the last day, whatever wasn't reached is out of reach" {
  play(() => {
    (admin, ann) = open_norway()
    tab = ann.open_tab(address)
    expect verdict_shown(tab) == ["Still possible"]
    set_last_day(admin, "2027-02-01")
    tab.reload()
    expect verdict_shown(tab) == ["Not met", "Both the floor and the target are out of reach."]
  })
}

test "first and second substitutes are counted apart" {
  play(() => {
    (_, ann) = busy_norway()
    log_steps(ann, 6, [:invite, :agree])
    expect ann.open_tab(address).texts(css(".stats dd"))[4..6] == ["3", "2 first, 1 second"]
  })
}

test "the chart has both rates as they stood at the end of each day" {
  play(() => {
    (_, ann) = open_norway(4)
    log_steps(ann, 2, [:invite, :agree])
    log_steps(ann, 3, [:invite, :agree])
    wait(48h)
    log_steps(ann, 1, [:invite, :refuse, :invite, :agree])
    wait(24h)
    log_steps(ann, 2, [:withdraw])

    tab = ann.open_tab(address)
    expect tab.attribute(css(".trend svg"), "viewBox") == "0 0 4 1000"
    expect tab.attribute(css("path.originals"), "d") == "M0 1000H0V500H2V500H3V750h1V1000Z"
    expect tab.attribute(css("path.with-substitutes"), "d") == "M0 1000H0V500H2V250H3V500h1V1000Z"
    expect tab.attribute(css("path.target"), "d") == "M0 150H4"
    expect tab.attribute(css("path.floor"), "d") == "M0 500H4"
    expect tab.texts(css("figcaption span")) == ["Mar 1", "Mar 4"]
  })
}

test "the chart counts a comeback from the day of its grant" {
  play(() => {
    (admin, ann) = open_norway(1)
    log_steps(ann, 1, [:invite, :refuse, :invite, :agree])
    wait(24h)
    log_steps(ann, 1, [:ask_original_back])
    wait(24h)
    log_steps(admin, 1, [:grant])
    days = ann.send(Server.report.of_country("NOR", :unweighted)).trend
    expect days.map(it => (it.tally.originals, it.tally.first)) == [(0, 1), (0, 1), (1, 0)]
  })
}

test "the chart has an agreement that was logged after the server's clock was set back" {
  play(() => {
    (_, ann) = open_norway(1)
    wait(2h)
    log_steps(ann, 1, [:invite])
    move_clock(-1h)
    log_steps(ann, 1, [:agree])
    expect ann.send(Server.report.of_country("NOR", :unweighted)).trend
        .map(it => it.tally.originals)
      == [1]
  })
}

test "whatever times its entries have, the chart goes forward and ends at today's figures" (
  logged: List<(Bool, Step, u8)>,
) {
  var places = List.filled(2, Place { stratum: "", weight: 1 })
  var histories = List.filled(2, List<Entry>())
  for (is_second, step, hour) in logged {
    position = if is_second { 1 } else { 0 }
    from = copy places[position].progress
    next = places[position].course().after(step) else continue
    to = next.progress
    at = Moment.epoch() + 1h * Int(hour)
    histories[position].push(Entry { ..blank_entry, step, from, to, at })

    places[position] = Place { ..places[position], progress: to, earlier: next.earlier }
  }

  days = trend(places, histories, :unweighted)
  for i in 1..days.size { expect days[i - 1].day < days[i].day }
  expect days.last()?.tally
    == if histories.all(it => it.is_empty()) { none } else { some(tally_of(places, :unweighted)) }
}

test "the reasons leave out drop-outs that were taken back, and ineligible places" {
  play(() => {
    (admin, ann) = open_norway(4)
    for number in 1..=4 {
      log_steps(ann, number, [:invite])
      refuse(ann, number, :overloaded)
    }

    log_steps(admin, 1, [:take_back])
    log_steps(admin, 2, [:take_back])
    refuse(ann, 2, :staff)
    log_steps(admin, 3, [:take_back, :exclude])
    log_steps(ann, 4, [:invite])
    refuse(ann, 4, :staff)
    expect admin.open_tab(address).texts(css(".reasons li"))
      == ["Not enough staff 2", "Too many other surveys 1"]
  })
}

test "the reasons leave out a school that came back, and count its first again if that's undone" {
  play(() => {
    (admin, ann) = open_norway(1)
    for reason in [Reason.overloaded, :staff] {
      log_steps(ann, 1, [:invite])
      refuse(ann, 1, reason)
    }

    log_steps(ann, 1, [:ask_original_back])
    log_steps(admin, 1, [:grant])
    expect reasons_counted(ann) == ["Not enough staff 1"]
    log_steps(ann, 1, [:withdraw])
    expect reasons_counted(ann) == ["The dates don't suit 1", "Not enough staff 1"]
    log_steps(admin, 1, [:take_back, :take_back])
    expect reasons_counted(ann) == ["Too many other surveys 1", "Not enough staff 1"]
  })
}

// An earlier release could save such a history.
test "the reasons leave out a place that was marked ineligible after its refusal" {
  (invited, refused) = (Progress { original: :invited }, Progress { original: :refused })
  refusal = Entry { ..blank_entry, step: :refuse, from: invited, to: refused, reason: :staff }

  to = Progress { ..refused, is_ineligible: true }
  exclusion = Entry { ..refusal, step: :exclude, from: refused, to, reason: none }
  expect standing_reasons([refusal]) == [:staff]
  expect standing_reasons([refusal, exclusion]).is_empty()
}

test "a country where nothing has happened, or no place is eligible, still has a report" {
  play(() => {
    (admin, _) = open_norway(1)
    tab = admin.open_tab(address)
    expect tab.texts(css(".empty"))
      == ["The chart begins with the first invitation.", "No school has dropped out."]
    log_steps(admin, 1, [:exclude])
    tab.reload()
    expect tab.texts(css(".stats dd"))[..2] == ["–", "0 of 0 places"]
  })
}

// ## A plain model of a whole country

// A place weighs as much as its number.
data ModelPlace { number: Int, steps: Model = Model {} }

// The amounts that are eligible, filled by an original school and filled by any school.
fn model_figures(places: [ModelPlace], basis: Basis) -> (Int, Int, Int) {
  var eligible = 0, originals = 0, taking_part = 0
  for place in places {
    if place.steps.is_ineligible { continue }
    amount = if basis is :weighted { place.number * 10_000 } else { 1 }
    eligible += amount
    if place.steps.agreed_school() is not none { taking_part += amount }
    if place.steps.agreed_school() == 0 { originals += amount }
  }

  (eligible, originals, taking_part)
}

fn figures(tally: Tally) -> (Int, Int, Int) {
  (tally.eligible(), tally.originals, tally.taking_part())
}

// Returns whether the step was saved, having checked that the model agrees.
fn try_random_step(
  edit place: ModelPlace,
  edit dice: random.Rng,
  agency: TestClient,
  recruiter: TestClient,
) -> Bool {
  (step, is_agency) = place.steps.random_step(edit dice)
  reason = if step is :refuse | :withdraw { some(Reason.all[dice.below(3)]) } else { none }
  client = if is_agency { copy agency } else { copy recruiter }
  seen = Seen.of(place_of(client, place.number).bookmark)
  call = if step is :correct {
    logging(client, place.number, step)
  } else {
    Server.steps.log(seen, step, reason, "By phone.")
  }

  was_saved = client.post_call(call).status() == 200
  expect was_saved == place.steps.try_step(step, is_agency, reason: reason)
  was_saved
}

test "after any days of steps, the chart, the strata and the reasons are a plain model's" (
  seed: u32,
  basis: Basis,
) {
  play(() => {
    (admin, ann) = open_norway(3)
    open_country(admin, "NO", "Nowhere", sample_text(2))
    log_steps(invited("bo", :recruiter, "NO").0, 1, [:invite, :refuse, :invite, :agree], "NO")

    var places = List.filled_by(3, i => ModelPlace { number: i + 1 }), dice = random.new(Int(seed))
    var days = List<(Text, (Int, Int, Int))>()
    for day in 1..=6 {
      var was_busy = false
      for _ in 0..dice.below(4) * 8 {
        at = dice.below(places.size)
        if try_random_step(edit places[at], edit dice, admin, ann) { was_busy = true }
      }

      if was_busy { days.push(("2027-03-0{day}", model_figures(places, basis))) }
      wait(24h)
    }

    expect admin.send(Server.report.of_country("NOR", basis)).trend
        .map(it => ("{it.day}", figures(it.tally)))
      == days

    reasons = places
      .filter(it => not it.steps.is_ineligible)
      .flat_map(it => [0, 1, 2].filter_map(school => it.steps.latest(school)?.reason))
    for client in [admin, ann] {
      shown = client.send(Server.report.of_country("NOR", basis))
      expect figures(shown.standing.tally) == model_figures(places, basis)
      expect shown.trend.last()?.tally
        == if days.is_empty() { none } else { some(shown.standing.tally) }
      expect shown.strata.map(it => figures(it.tally))
        == [1, 0].map(odd => model_figures(places.filter(it => it.number % 2 == odd), basis))
      expect shown.reasons.flat_map(it => List.filled(it.count, it.reason.name)).sorted()
        == reasons.map(it => it.name).sorted()
    }
  })
}

// These runs are longer than a scene's, so they often take back a school's second drop-out.
test "however often schools come back, a place's reasons are a plain model's" (seed: u32) {
  var model = Model {}, course = Course {}, history = List<Entry>(), dice = random.new(Int(seed))
  for _ in 0..200 {
    (step, is_agency) = if dice.below(4) == 0 {
      (Step.take_back, true)
    } else {
      model.random_step(edit dice)
    }

    reason = if step is :refuse | :withdraw { some(Reason.all[dice.below(6)]) } else { none }
    if not model.try_step(step, is_agency, reason: reason) { continue }
    from = copy course.progress
    course = course.after(step) else panic("the model allows it")
    history.push(Entry { ..blank_entry, step, from, to: course.progress, reason })

    expected = [0, 1, 2].filter_map(school => model.latest(school)?.reason)
    expect standing_reasons(history) == if model.is_ineligible { [] } else { expected }
  }
}

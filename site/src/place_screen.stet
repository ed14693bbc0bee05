// One place: its three schools in order, the steps that can be taken, and its history.
import icons { Icon }
import locale
import router
import extra/data_table/pagination { Pagination }
import ../../share/progress { Progress, Step, Turn }
import ../../share/sentences { purpose_of }
import ../../src/account
import ../../src/countries
import ../../src/places { PlacePage, Slot }
import ./correction_dialog { CorrectionDialog }
import ./layout { Shell }
import ./marks { Bead, Changes, QuickBadge, StatusBadge }
import ./step_dialog { StepDialog }
import ./wording { describe, id_and_town, name_at, step_button }

type OpenForm = step(Step) | correction(Turn)

view PlaceScreen(
  code: Text,
  number: Int,
  edit page: Int = 1,
) at "/places/{code}/{number}" in Shell {
  live me = await Server.account.me()
  live heading = await Server.countries.heading(code)
  live place = await Server.places.one(code, number, @page)
  var chosen: OpenForm? = none

  <title>"Place {number} in {@heading.details.name}"</title>
  <header>
    <hgroup>
      <h1>"Place {number}"</h1>
      <p>
        <a href="/countries/{code}" on.click.prevent={router.return_to("/countries/{code}")}>
          {@heading.details.name}
        </a>
        if not @place.stratum.is_empty() { " · {@place.stratum}" }
      </p>
    </hgroup>
    <div class="row">
      for step in @place.offered.filter(it => is_at_top(@place.progress, it)) key step {
        <button on.click={@chosen = :step(step)}>{step_button(step.kind())}</button>
      }
    </div>
  </header>
  if @place.progress.request is some(request) {
    <p class="alert">
      "With the agency: a request {purpose_of(request, name_at(@place, request.turn()))}. "
      "Until it's cancelled or decided, this place takes only notes and corrections."
    </p>
  }
  if @place.progress.is_ineligible {
    <p class="alert">"This place is ineligible, so it counts in neither rate."</p>
  } else if @heading.is_closed {
    <p class="alert">"Recruiting has ended in {@heading.details.name}."</p>
  } else if @place.progress.has_no_school_left() {
    <p class="alert">"All three schools have dropped out, so this place stays unfilled."</p>
  }
  <ol class="slots">
    for slot in @place.slots {
      <SlotCard
        place={@place}
        slot={slot}
        on.choose={@chosen = if value is :correct { :correction(slot.turn) } else { :step(value) }}
      />
    }
  </ol>
  <History place={@place} on.turn={@page = value}/>
  if @chosen is some(:step(step)) {
    <StepDialog place={@place} step={step} me={@me} on.save={@page = 1} on.close={@chosen = none}/>
  }
  if @chosen is some(:correction(turn)) {
    <CorrectionDialog
      place={@place}
      turn={turn}
      me={@me}
      on.save={@page = 1}
      on.close={@chosen = none}
    />
  }
}

// Whether this school's card has the step's button.
fn is_on_card(progress: Progress, step: Step, turn: Turn) -> Bool {
  if step.request() is some(:comeback(asked)) { return turn == asked }
  step is :correct or (step.is_contact() and turn == progress.turn())
}

fn is_at_top(progress: Progress, step: Step) -> Bool {
  not Turn.all.any(turn => is_on_card(progress, step, turn))
}

view SlotCard(place: PlacePage, slot: Slot, on.choose: Step) {
  live progress = place.progress
  live is_current = slot.turn == @progress.turn() and not @progress.has_no_school_left()
  live steps =
    place.offered.filter(it => slot.school is not none and is_on_card(@progress, it, slot.turn))

  <li class="slot" class.current={@is_current} class.sealed={not @progress.reveals(slot.turn)}>
    <div class="row">
      <Bead progress={@progress} turn={slot.turn}/>
      <span class="turn">{slot.turn.title}</span>
      <span class="end"><StatusBadge progress={@progress} turn={slot.turn}/></span>
    </div>
    if slot.school is some(school) {
      <div class="school">
        <h2>{school.name}</h2>
        <p class="muted">{id_and_town(school)}</p>
        <p>{school.contact}</p>
      </div>
    }
    if not @progress.reveals(slot.turn) {
      ahead = if slot.turn is :first or @progress.first.has_dropped_out() {
        Turn.original
      } else {
        Turn.first
      }
      <p class="seal">
        <Icon name={icons.lock}/>
        "Recruiters see this school only if the {ahead.title.lower_ascii()} drops out."
      </p>
    }
    <div class="row steps">
      for step in @steps key step {
        <button class.primary={step is :invite | :agree} on.click={on.choose(step)}>
          {step_button(step.kind())}
          if not step.is_contact() { <span class="sr-only">" {name_at(place, slot.turn)}"</span> }
        </button>
      }
    </div>
  </li>
}

view History(place: PlacePage, on.turn: Int) {
  <section>
    <h2>"History"</h2>
    if place.history.is_empty() { <p class="empty">"Nothing has been logged here yet."</p> }
    if place.page_count > 1 {
      <Pagination
        page={place.page}
        page_count={place.page_count}
        label="Pages of the history"
        on.change={on.turn(value)}
      />
    }
    <ol class="history">
      for entry in place.history key entry.index {
        <li class={entry.step.name}>
          <b>{describe(entry)}</b>
          <Changes entry={entry}/>
          if not entry.note.is_blank() { <p class="keeps-lines">{entry.note}</p> }
          <small class="muted">"{entry.author} · {locale.date_time(entry.at)}"</small>
          if entry.is_quick { <div><QuickBadge/></div> }
        </li>
      }
    </ol>
  </section>
}

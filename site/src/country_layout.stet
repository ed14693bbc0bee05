// The heading and the tabs around each of a country's screens.
import locale
import router
import widgets/tabs
import ../../src/countries { Heading }
import ./layout { Shell }

table Section   | title: Str {
  book          | "Schools"
  participation | "Participation"
  activity      | "Activity"
  sample        | "Sample"
}

pub view CountryLayout(code: Text, children: view()) at "/countries/{code}" in Shell {
  live heading = await Server.countries.heading(code)
  live sections = Section.all.filter(section => @heading.is_agency or section != :sample)
  live selected = Section.from_name(router.segments().get(2) else "") else :book

  <header>
    <hgroup>
      <h1>{@heading.details.name}</h1>
      <p>{phase_of(@heading)}</p>
    </hgroup>
  </header>
  <tabs.Tabs
    id="country"
    aria-label={@heading.details.name}
    items={@sections}
    selected={@selected}
    on.select={router.push(address_of(code, value))}
  >
    view label(section) { {section.title} }
  </tabs.Tabs>
  <tabs.Panel id="country" class="stack country-panel">children()</tabs.Panel>
}

fn address_of(code: Str, section: Section) -> Href {
  if section is :book { "/countries/{code}" } else { "/countries/{code}/{section.name}" }
}

fn phase_of(heading: Heading) -> Text {
  if heading.sample != :released { return "The sample hasn't been released" }
  last_day = heading.details.last_day else return "Recruiting"
  "{if heading.is_closed { "Recruiting ended on" } else { "Recruiting until" }} {locale.date(last_day)}"
}

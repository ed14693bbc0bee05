// The first screen. The agency gets every country, and a recruiter is taken to their own.
import icons { Icon }
import router
import ../../src/account
import ../../src/countries { ListedCountry }
import ./country_forms { NewCountryDialog }
import ./layout { Shell }

view HomeScreen() at "/" in Shell {
  live me = await Server.account.me()
  live listed = await Server.countries.list()

  if @me.is_agency {
    <Countries listed={@listed}/>
  } else if @listed.first() is some(own) {
    <GoToCountry code={own.code}/>
  } else {
    <h1>"Welcome, {@me.name}"</h1>
    <p class="empty">
      "The agency hasn't given you a country yet. Your book will open when it does."
    </p>
  }
}

view GoToCountry(code: Text) {
  task go { router.replace("/countries/{code}") }
}

view Countries(listed: List<ListedCountry>) {
  var is_adding = false

  <header>
    <h1>"Countries"</h1>
    <button class="primary" on.click={@is_adding = true}>
      <Icon name={icons.plus}/>
      "Add a country"
    </button>
  </header>
  <ul class="list">
    for country in listed {
      <li><a href="/countries/{country.code}">{country.name}</a></li>
    }
  </ul>
  if @is_adding { <NewCountryDialog on.close={@is_adding = false}/> }
}

// The first screen.
import icons { Icon }
import ../../src/account
import ../../src/countries
import ./country_forms { NewCountryDialog }
import ./layout { Shell }

view HomeScreen() at "/" in Shell {
  live me = await Server.account.me()
  live listed = await Server.countries.list()
  var is_adding = false

  <header>
    <h1>"Countries"</h1>
    if @me.is_agency {
      <button class="primary" on.click={@is_adding = true}>
        <Icon name={icons.plus}/>
        "Add a country"
      </button>
    }
  </header>
  <ul class="list">
    for country in @listed {
      <li><a href="/countries/{country.code}/sample">{country.name}</a></li>
    }
  </ul>
  if @is_adding { <NewCountryDialog on.close={@is_adding = false}/> }
}

// The first screen. The agency gets every country, and a recruiter is taken to their own.
import router
import ../../share/tally { Basis }
import ../../src/account
import ../../src/participation
import ../../src/survey
import ./layout { Shell }
import ./overview { Overview }

view HomeScreen(basis: Basis = :unweighted) at "/" in Shell {
  live me = await Server.account.me()
  live settings = await Server.survey.settings()
  live standings = await Server.participation.overview(basis)

  if @me.is_agency {
    <Overview
      settings={@settings}
      standings={@standings}
      basis={basis}
      on.basis={router.replace("/?basis={value.name}")}
    />
  } else if @standings.first() is some(own) {
    <GoToCountry code={own.code}/>
  } else {
    <h1>"Welcome, {@me.name}"</h1>
    <p class="empty">
      "The agency hasn't given you a country yet. Your book will open when it does."
    </p>
  }
}

view GoToCountry(code: Text) {
  task go { router.replace("/countries/{code}") }
}

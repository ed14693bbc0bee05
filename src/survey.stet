// The survey's title, and the standard that its countries are held to.
import calls { Edit }
import server/backend { Staff, User }
import ../share/standard { Standard }
import ./records { Survey, Title }
import ./state { State }

pub data Settings { title: Title, standard: Standard }

fn Settings.new(survey: Survey) -> Settings {
  Settings { title: survey.title, standard: survey.standard }
}

export query settings(_: User, db: State) -> Settings { Settings(db.survey) }

export mutation update(_: Staff, edit db: State, change: Edit<Settings>) -> Settings {
  Settings { title, standard } = change.over(Settings(db.survey))
  db.survey = Survey { title, standard }
  Settings(db.survey)
}

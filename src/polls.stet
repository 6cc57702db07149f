// The polls that someone works on.
import calls
import text_search
import tzdata
import server/backend { Staff, Tx, User }
import ./access
import ./poll { Poll, Settings }
import ./state { State }

pub data PollSummary { key id: Text, settings: Settings }

export query list(user: User, db: State) -> List<PollSummary> {
  access.polls(db, user).map(((id, saved)) => PollSummary { id, settings: saved.settings })
}

export mutation create(_: Staff, edit db: State, edit tx: Tx, settings: Settings) -> Text {
  check_zone(settings.zone)
  id = tx.new_id()
  db.polls.insert(id, Poll { settings })
  id
}

// Zones' names have underscores where people type spaces.
export query time_zones(_: Staff, search: Text) -> List<Text> {
  tzdata.names().filter(name => text_search.contains(name, search.trim().replace(" ", "_")))
}

fn check_zone(name: Str) {
  if tzdata.load(name) is none {
    fail calls.invalid("Choose a time zone from the list.", field: "zone")
  }
}

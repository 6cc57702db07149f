// The polls that someone works on.
import calls { Edit }
import text_search
import tzdata
import server/backend { Staff, Tx, User }
import ../share/terms { Stage }
import ./access
import ./new_names { NewPollName, as_if_blank }
import ./poll { Poll, PollName, Settings }
import ./state { State }

pub data PollSummary { key id: Text, settings: Settings, stage: Stage, sample_size: Int }

fn summarize(id: Str, saved: Poll) -> PollSummary {
  PollSummary { id, settings: saved.settings, stage: saved.stage, sample_size: saved.sample.size }
}

export query list(user: User, db: State) -> List<PollSummary> {
  access.polls(db, user).map(((id, saved)) => summarize(id, saved))
}

export query one(user: User, db: State, poll_id: Text) -> PollSummary {
  summarize(poll_id, access.pass_for(db, user, poll_id).poll)
}

export mutation create(_: Staff, edit db: State, edit tx: Tx, settings: Settings) -> Text {
  if NewPollName.of(settings.name) is none { fail as_if_blank<PollName>("name") }
  check_zone(settings.zone)
  id = tx.new_id()
  db.polls.insert(id, Poll { settings })
  id
}

export mutation change_settings(
  staff: Staff,
  edit db: State,
  poll_id: Text,
  change: Edit<Settings>,
) -> Settings {
  var saved = access.poll_to_coordinate(db, staff, poll_id)
  settings = change.over(saved.settings)
  if settings.name != saved.settings.name and NewPollName.of(settings.name) is none {
    fail as_if_blank<PollName>("name")
  }

  check_zone(settings.zone)
  if saved.stage is not :planning
      and settings.required_attempts != saved.settings.required_attempts {
    fail calls.invalid(
      "Fieldwork has started, so the number of attempts is fixed at {saved.settings.required_attempts}."
    )
  }

  if saved.stage is not :planning and settings.hours != saved.settings.hours {
    fail calls.invalid(
      "Fieldwork has started, so the calling hours are fixed at {saved.settings.hours.label()}."
    )
  }

  saved.settings = settings
  db.polls.put(poll_id, saved)
  settings
}

// Zones' names have underscores where people type spaces.
export query time_zones(_: Staff, search: Text) -> List<Text> {
  tzdata.names().filter(name => text_search.contains(name, search.trim().replace(" ", "_")))
}

fn check_zone(name: Str) {
  if tzdata.load(name) is none {
    fail calls.invalid("Choose a time zone from the list.", field: "zone")
  }
}

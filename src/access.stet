// Who may see and do what. Queries and mutations get their rows from these functions, and don't
// test the user themselves.
import calls
import server/backend { Staff, User }
import ./house { House }
import ./poll { Poll }
import ./roles { Role }
import ./state { State }

const no_such_poll = "There's no such poll, or you aren't on its team."

fn is_coordinator(user: User) -> Bool { user.role >= Role.coordinator.rank() }

fn works_on(user: User, saved: Poll) -> Bool { is_coordinator(user) or saved.team.has(user.id) }

// Returns the polls that the user works on, with their ids, newest first.
pub fn polls(db: State, user: User) -> List<(Text, Poll)> {
  db.polls.all().reversed().to_list().filter(((_, saved)) => works_on(user, saved))
}

pub fn poll_to_work_on(db: State, user: User, id: Str) -> Poll {
  claim succeeds == (db.polls.row(id) is some(row) and (user.role >= 1 or row.team.has(user.id)))

  if db.polls.get(id) is some(saved) and works_on(user, saved) { return saved }
  fail calls.not_found(no_such_poll)
}

// Only a coordinator's call has a `Staff` to pass.
pub fn poll_to_coordinate(db: State, _: Staff, id: Str) -> Poll {
  db.polls.get(id) else fail calls.not_found(no_such_poll)
}

pub fn house_to_coordinate(db: State, _: Staff, poll_id: Str, id: Str) -> House {
  db.houses.get((poll_id, id)) else fail calls.not_found("That house has been removed.")
}

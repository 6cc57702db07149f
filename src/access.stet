// Who may see and do what. Queries and mutations get their rows from these functions, and don't
// test the user themselves.
import server/backend { User }
import ./poll { Poll }
import ./roles { Role }
import ./state { State }

pub fn is_coordinator(user: User) -> Bool { user.role >= Role.coordinator.rank() }

// Returns the polls that the user works on, with their ids, newest first.
pub fn polls(db: State, user: User) -> List<(Text, Poll)> {
  if is_coordinator(user) { db.polls.all().reversed().to_list() } else { [] }
}

// Which interviewers work on a poll.
import calls
import server/backend { Staff, Tx }
import ./access
import ./state { State }

pub data Teammate { key id: Text, name: Text }

export query list(staff: Staff, db: State, poll_id: Text) -> List<Teammate> {
  saved = access.poll_to_coordinate(db, staff, poll_id)

  // Someone whose invitation was withdrawn has no name any more, and is left out.
  saved.team.filter_map(id => db.names.get(id).map(name => Teammate { id, name }))
}

// This takes the difference and not the whole team, so that a screen that's out of date can't undo
// another coordinator's choice.
export mutation change(
  staff: Staff,
  edit db: State,
  edit tx: Tx,
  poll_id: Text,
  joining: List<Text>,
  leaving: List<Text>,
) {
  var saved = access.poll_to_coordinate(db, staff, poll_id)
  for id in joining {
    if tx.members.get(id) is none { fail calls.invalid("That person no longer has an account.") }
    if not saved.team.has(id) { saved.team.push(id) }
  }

  saved.team.retain(id => not leaving.has(id))
  db.polls.put(poll_id, saved)
}

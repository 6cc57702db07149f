// Starting a poll's fieldwork, closing it and reopening it, or discarding a poll that never
// started.
import calls { Seen }
import server/backend { Staff, Tx }
import ./access
import ./poll { ClosedSpell }
import ./sample { Plan }
import ./state { State }

// Starting fixes the plan for good, so it has to be the one that the coordinator saw.
export mutation start(staff: Staff, edit db: State, edit tx: Tx, poll_id: Text, seen: Seen<Plan>) {
  var saved = access.poll_to_coordinate(db, staff, poll_id)
  if saved.stage is not :planning { fail calls.invalid("Fieldwork has already started.") }
  seen.check_unchanged(sample.plan_of(db, staff, poll_id))
  if saved.sample.is_empty() { fail calls.invalid("List at least one sampled house first.") }
  saved.stage = :fieldwork
  saved.started_at = tx.now
  db.polls.put(poll_id, saved)
}

export mutation discard(staff: Staff, edit db: State, poll_id: Text, seen: Seen<Plan>) {
  saved = access.poll_to_coordinate(db, staff, poll_id)
  if saved.stage is not :planning {
    fail calls.invalid("Fieldwork has started, so this poll can only be closed.")
  }

  seen.check_unchanged(sample.plan_of(db, staff, poll_id))
  _ = db.houses.remove_range(:under(poll_id))
  db.polls.remove(poll_id)
}

export mutation set_closed(
  staff: Staff,
  edit db: State,
  edit tx: Tx,
  poll_id: Text,
  is_closed: Bool,
) {
  var saved = access.poll_to_coordinate(db, staff, poll_id)
  if saved.stage is :planning { fail calls.invalid("Fieldwork hasn't started yet.") }

  // A second press, from a screen that's out of date, mustn't redate the first.
  if is_closed == (saved.stage is :closed) { return }
  if is_closed {
    saved.stage = :closed
    saved.closed_at = tx.now
  } else {
    saved.stage = :fieldwork
    if saved.closed_at.take() is some(closed_at) {
      saved.closed_spells.push(ClosedSpell { closed_at, reopened_at: tx.now })
    }
  }

  db.polls.put(poll_id, saved)
}

// Who may see and do what. Queries and mutations get their rows from these functions, and don't
// test the user themselves.
import calls
import server/backend { Staff, User }
import server/private_rows
import ../share/terms { Stage, Standing }
import ./house { House }
import ./listing { Listing }
import ./poll { Poll }
import ./roles { Role }
import ./state { HouseKey, State }

const no_such_poll = "There's no such poll, or you aren't on its team."

fn is_coordinator(user: User) -> Bool { user.role >= Role.coordinator.rank() }

fn works_on(user: User, saved: Poll) -> Bool { is_coordinator(user) or saved.team.has(user.id) }

// Returns the polls that the user works on, with their ids, newest first.
pub fn polls(db: State, user: User) -> List<(Text, Poll)> {
  db.polls.all().reversed().to_list().filter(((_, saved)) => works_on(user, saved))
}

// ## For a poll's team

// A poll that the caller works on. Only `pass_for` can make one, so no query can skip its test.
pub check Pass { pub readonly poll_id: Text, pub readonly poll: Poll }

pub fn pass_for(db: State, user: User, poll_id: Str) -> Pass {
  claim succeeds
    == (db.polls.row(poll_id) is some(row)
      and (user.role >= Role.coordinator.rank() or row.team.has(user.id)))
  claim if succeeds {
    result.poll_id == poll_id and db.polls.row(poll_id) == result.poll
  }

  if db.polls.get(poll_id) is some(saved) and works_on(user, saved) {
    return Pass { poll_id, poll: saved }
  }

  fail calls.not_found(no_such_poll)
}

// A house that's in play, with all that's known about it.
pub data Door { id: Text, code: Text, house: House, listing: Listing? }

// The sample comes first, and then the reserves that have opened.
pub fn doors(db: State, pass: Pass) -> List<Door> {
  ids = pass.poll.houses_in_play()
  List.filled_by(ids.size, position => load_door(db, pass, ids[position], position))
}

// A waiting reserve gets the same answer as a house that doesn't exist.
pub fn door(db: State, pass: Pass, house_id: Str) -> Door {
  claim succeeds == pass.poll.is_in_play(house_id)

  position = pass.poll.houses_in_play().find(house_id)
    else fail calls.not_found("That house isn't open in this poll.")
  load_door(db, pass, house_id, position)
}

fn load_door(db: State, pass: Pass, id: Text, position: Size) -> Door {
  Door {
    id,
    code: pass.poll.code_at(position),
    house: db.houses.get((pass.poll_id, id)) else panic("a poll only lists houses that exist"),
    listing: listing_of(db, pass, id),
  }
}

pub fn listing_of(db: State, pass: Pass, house_id: Text) -> Listing? {
  claim if result is not none {
    db.listings.row((pass.poll_id, house_id))?.owner == pass.poll_id
  }

  stored = try db.listings.get((pass.poll_id, house_id))
  copy (try stored.read(private_rows.read_as(pass.poll_id)))
}

// For claims about what's accepted: the house is in play and unfinished, fieldwork is on, and the
// user is a coordinator or on the team.
pub spec fn may_work_at(db: State, user: User, key: HouseKey) -> Bool {
  db.polls.row(key.0) is some(saved)
    and db.houses.row(key) is some(home)
    and (user.role >= Role.coordinator.rank() or saved.team.has(user.id))
    and saved.stage is :fieldwork
    and saved.is_in_play(key.1)
    and saved.standing_of(home).takes_visits()
}

// Says why a house in play can't be listed or visited, if it can't. The page is given this answer
// too, so that it offers only what the server would allow.
pub fn work_refusal(saved: Poll, home: House) -> Str? {
  refusal_at(saved.stage, saved.standing_of(home))
}

table refusal_at(stage: Stage, standing: Standing) -> Str? {
  :planning | _                      => "Fieldwork hasn't started yet."
  :closed   | _                      => "This poll has been closed."
  _         | :completed             => "This house's interview has already been completed."
  _         | :refused               => "This house has refused, so it takes no more visits."
  _         | :unreached             => "This house has used up its attempts, so it takes no more visits."
  _         | :waiting               => "This reserve hasn't opened."
  _         | :unvisited or :revisit => none
  _         | :appointment           => none
}

// Says why the user can't take back this house's latest visit, if they can't.
pub fn take_back_refusal(user: User, saved: Poll, home: House) -> Str? {
  latest = home.visits.last() else return "This house has no visit to take back."
  if saved.stage is not :fieldwork { return "This poll has been closed." }
  if saved.standing_of(home).is_given_up() {
    return "This house has been given up, and that can't be undone."
  }

  if latest.recorder_id != user.id and not is_coordinator(user) {
    return "Only a coordinator can take back someone else's visit."
  }

  none
}

// ## For coordinators

// The button is there even for a house that's given up, so that the page can say why it's no use.
pub fn is_offered_start_over(user: User, saved: Poll, home: House) -> Bool {
  is_coordinator(user) and saved.stage is :fieldwork and not home.visits.is_empty()
}

// Only a coordinator's call has a `Staff` to pass.
pub fn poll_to_coordinate(db: State, _: Staff, id: Str) -> Poll {
  db.polls.get(id) else fail calls.not_found(no_such_poll)
}

pub fn house_to_coordinate(db: State, _: Staff, poll_id: Str, id: Str) -> House {
  db.houses.get((poll_id, id)) else fail calls.not_found("That house has been removed.")
}

// Says why a coordinator can't start this house over, if they can't.
pub fn start_over_refusal(saved: Poll, home: House) -> Str? {
  if home.visits.is_empty() { return "This house has no visits to remove." }
  if saved.stage is not :fieldwork { return "This poll has been closed." }
  if saved.standing_of(home).is_given_up() {
    return "This house has been given up, so it can't be started over."
  }

  none
}

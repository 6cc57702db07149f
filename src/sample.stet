// A coordinator's lists of the sampled houses and the reserves.
import calls { Edit, Seen }
import server/backend { Staff, Tx }
import ../share/calling_hours { CallingHours }
import ../share/invisible { looks_empty }
import ../share/ordering
import ../share/terms
import ./access
import ./addresses
import ./house { Address, House, Location }
import ./new_names { NewAddress, as_if_blank }
import ./poll { Poll }
import ./spelling
import ./state { HouseKey, Houses, State }

// Each interviewer's phone is sent every house that's in play.
const max_houses = 2_000

// For a call that carries a whole poll. A house has up to 400 characters, and JSON can take six
// bytes for each.
pub const max_request_bytes = max_houses * 3_000

pub type HouseKind = sampled | reserve
pub data ListedHouse { key id: Text, location: Location }

// What starting fieldwork fixes.
pub data Plan {
  sample: List<ListedHouse>,
  reserves: List<ListedHouse>,
  required_attempts: Int,
  hours: CallingHours,
}

export query plan(staff: Staff, db: State, poll_id: Text) -> Plan { plan_of(db, staff, poll_id) }

pub fn plan_of(db: State, staff: Staff, poll_id: Str) -> Plan {
  saved = access.poll_to_coordinate(db, staff, poll_id)
  Plan {
    sample: saved.sample.map(id => listed(db, staff, poll_id, id)),
    reserves: saved.reserves.map(id => listed(db, staff, poll_id, id)),
    required_attempts: saved.settings.required_attempts,
    hours: saved.settings.hours,
  }
}

fn listed(db: State, staff: Staff, poll_id: Str, id: Str) -> ListedHouse {
  ListedHouse { id, location: access.house_to_coordinate(db, staff, poll_id, id).location }
}

export mutation add(
  staff: Staff,
  edit db: State,
  edit tx: Tx,
  poll_id: Text,
  kind: HouseKind,
  lines: Text,
) {
  var saved = access.poll_to_coordinate(db, staff, poll_id)
  if kind is :sampled { check_planning(saved) }
  if saved.stage is :closed { fail calls.invalid(terms.closed_to_reserves) }
  locations = addresses.read_lines(lines)
  addresses.check_distinct(locations, others: locations_in(db, poll_id))
  added_at = if saved.stage is :planning { none } else { some(tx.now) }
  ids = insert_houses(edit db.houses, edit tx, poll_id, locations, added_at)
  match kind {
    :sampled => saved.sample += ids
    :reserve => saved.reserves += ids
  }

  if saved.sample.size + saved.reserves.size > max_houses {
    fail calls.invalid("A poll can have up to {max_houses.with_commas()} houses.")
  }

  db.polls.put(poll_id, saved)
}

fn insert_houses(
  edit houses: Houses,
  edit tx: Tx,
  poll_id: Text,
  locations: [Location],
  added_at: Moment?,
) -> List<Text> {
  proved require every location in locations { not looks_empty(location.address) }
  claim only_gained_houses(old houses, houses, poll_id, added_at)

  var ids = List<Text>()
  for location in locations {
    id = tx.new_id()
    houses.insert((poll_id, id), House { location, added_at })
    ids.push(id)
  }

  ids
}

// The houses that were there are as they were, and the new ones are this poll's, with an address
// that can be seen and no visits.
spec fn only_gained_houses(was: Houses, now: Houses, poll_id: Text, added_at: Moment?) -> Bool {
  every key: HouseKey {
    identical(now.row(key), was.row(key))
      or (was.row(key) is none
        and key.0 == poll_id
        and now.row(key) is some(added)
        and not looks_empty(added.location.address)
        and added.visits.is_empty()
        and added.added_at == added_at)
  }
}

export mutation correct(
  staff: Staff,
  edit db: State,
  poll_id: Text,
  house_id: Text,
  change: Edit<Location>,
) -> Location {
  saved = access.house_to_coordinate(db, staff, poll_id, house_id)
  location = change.over(saved.location)
  if location.address != saved.location.address and NewAddress.of(location.address) is none {
    fail as_if_blank<Address>("address")
  }

  has_started = access.poll_to_coordinate(db, staff, poll_id).stage is not :planning
  if has_started and location.address != saved.location.address {
    fail calls.invalid(
      "Fieldwork has started, so the address is fixed. Put any correction in the directions."
    )
  }

  if spelling.key(location.address) != spelling.key(saved.location.address) {
    addresses.check_distinct([copy location], others: locations_in(db, poll_id))
  }

  db.houses.put((poll_id, house_id), House { ..saved, location })
  location
}

export mutation remove(staff: Staff, edit db: State, poll_id: Text, seen: Seen<ListedHouse>) {
  var saved = access.poll_to_coordinate(db, staff, poll_id)
  check_planning(saved)
  house_id = seen.value.id
  seen.check_unchanged(listed(db, staff, poll_id, house_id))
  saved.sample.retain(id => id != house_id)
  saved.reserves.retain(id => id != house_id)
  db.houses.remove((poll_id, house_id))
  db.polls.put(poll_id, saved)
}

// Puts a reserve just ahead of another, or last if `ahead_of` is none.
export mutation move_reserve(
  staff: Staff,
  edit db: State,
  poll_id: Text,
  house_id: Text,
  ahead_of: Text?,
) {
  var saved = access.poll_to_coordinate(db, staff, poll_id)
  check_planning(saved)
  saved.reserves = ordering.moved(saved.reserves, house_id, ahead_of)
    else fail calls.invalid("The reserves have changed since you saw them. Try again.")
  db.polls.put(poll_id, saved)
}

fn check_planning(saved: Poll) {
  if saved.stage is not :planning {
    fail calls.invalid("Fieldwork has started, so the sample and the reserves' order are fixed.")
  }
}

fn locations_in(db: State, poll_id: Text) -> List<Location> {
  db.houses.all().under(poll_id).map(row => row.value().location)
}

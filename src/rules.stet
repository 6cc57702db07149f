// The rules that `State.rules` holds every change to. Each compares the data before a change with
// the data after it. The sections are in the order that they're checked.
import server/private_rows
import server/saved_state { Tx }
import ../share/invisible { looks_empty }
import ./house { House, Visit }
import ./poll { ClosedSpell, Poll }
import ./roles { Role }
import ./state { HouseKey, State }

pub fn is_by_coordinator(tx: Tx) -> Bool { tx.role >= Role.coordinator.rank() }

// ## Names

pub fn only_own_name_changes(before: State, after: State, tx: Tx) -> Bool {
  after.names.all_changes(before.names, (member_id, _, _) => member_id == tx.user_id)
}

// This doesn't use the types in new_names.stet, so that it would catch a slip there. The rules
// can't read the adults' names, which `listing.draw_from` covers.
pub fn new_names_can_be_seen(before: State, after: State) -> Bool {
  after.houses.all_new_values(before.houses, it => it.location.address, it => not looks_empty(it))
    and after.polls.all_new_values(before.polls, it => it.settings.name, it => not looks_empty(it))
    and after.names.all_new_values(before.names, it => it, it => not looks_empty(it))
}

// ## The plan

pub fn plans_are_unchanged(before: State, after: State) -> Bool {
  same_polls = after.polls.all_changes(before.polls, (_, old_poll, new_poll) => {
    (some(was), some(now)) = (old_poll, new_poll) else return false
    now == Poll { ..was, given_up: now.given_up }
  })

  same_polls
    and after.houses.all_changes(before.houses, (_, was, now) => was?.location == now?.location)
}

pub fn started_plans_are_kept(before: State, after: State) -> Bool {
  keeps_lists = after.polls.all_changes(before.polls, (_, old_poll, new_poll) => {
    was = old_poll else return true
    if was.stage is :planning { return true }
    now = new_poll else return false
    now.stage is not :planning
      and now.settings.required_attempts == was.settings.required_attempts
      and now.settings.hours == was.settings.hours
      and now.sample == was.sample
      and now.reserves.starts_with(was.reserves)
  })

  // The lists only have ids, so another address would put another house in the same place.
  keeps_houses = after.houses.all_changes(before.houses, (key, old_house, now) => {
    was = old_house else return true
    now?.location.address == was.location.address or before.polls.get(key.0)?.stage == :planning
  })

  keeps_lists and keeps_houses
}

// The houses in play and the response rates follow from these, and from the number of attempts,
// which is already fixed.
pub fn closed_results_are_kept(before: State, after: State) -> Bool {
  keeps_lists = after.polls.all_changes(before.polls, (_, old_poll, new_poll) => {
    was = old_poll else return true
    if was.stage is not :closed { return true }
    now = new_poll else return false
    now.sample == was.sample and now.reserves == was.reserves and now.given_up == was.given_up
  })

  keeps_visits = after.houses.all_changes(before.houses, (key, was, now) => {
    before.polls.get(key.0)?.stage != :closed or now?.visits == was?.visits
  })

  keeps_lists and keeps_visits
}

// ## Residents

pub fn listings_are_kept(before: State, after: State) -> Bool {
  after.listings.all_old_rows(before.listings, _ => false)
}

pub fn listings_are_of_open_houses(before: State, after: State, tx: Tx) -> Bool {
  after.listings.all_changes(before.listings, (key, _, _) => {
    before.polls.get(key.0) is some(saved)
      and before.houses.get(key) is some(home)
      and may_work_at(saved, key.1, tx)
      and saved.standing_of(home).takes_visits()
  })
}

fn may_work_at(saved: Poll, house_id: Str, tx: Tx) -> Bool {
  saved.stage is :fieldwork
    and saved.is_in_play(house_id)
    and (is_by_coordinator(tx) or saved.team.has(tx.user_id))
}

// ## Visits

pub fn visits_are_added_taken_back_or_started_over(before: State, after: State, tx: Tx) -> Bool {
  after.houses.all_changes(before.houses, (key, old_house, new_house) => {
    now = new_house else return true
    was = old_house else return now.visits.is_empty()
    if now.visits == was.visits { return true }
    saved = before.polls.get(key.0) else return false
    if not may_work_at(saved, key.1, tx) { return false }

    if now.visits.last() is some(added) and now.visits == was.visits + [added] {
      return saved.standing_of(was).takes_visits() and added.recorder_id == tx.user_id
    }

    if saved.standing_of(was).is_given_up() { return false }
    is_started_over = now.visits.is_empty() and is_by_coordinator(tx)
    is_started_over or is_taken_back(was, now, tx)
  })
}

fn is_taken_back(was: House, now: House, tx: Tx) -> Bool {
  was.visits.last() is some(removed)
    and was.visits == now.visits + [removed]
    and (removed.recorder_id == tx.user_id or is_by_coordinator(tx))
}

// Past 100, each visit has to bring the house nearer to its end, so the list can't grow far.
pub fn full_houses_take_no_idle_visits(before: State, after: State) -> Bool {
  all_added_visits(before, after, (_, _, was, added) => {
    was.visits.size < 100 or added.is_attempt or added.outcome is :completed | :refused
  })
}

// Tests each visit that a change adds, with its house's key, and its poll and house as they were.
fn all_added_visits(
  before: State,
  after: State,
  rule: fn(HouseKey, Poll, House, Visit) -> Bool,
) -> Bool {
  after.houses.all_changes(before.houses, (key, old_house, new_house) => {
    (some(was), some(now)) = (old_house, new_house) else return true
    if now.visits.size <= was.visits.size { return true }
    (some(saved), some(added)) = (before.polls.get(key.0), now.visits.last()) else return false
    rule(key, saved, was, added)
  })
}

// ## Attempts

// This and the next say what must never cost a house an attempt, however one is worked out.
pub fn attempts_are_in_calling_hours(before: State, after: State) -> Bool {
  all_added_visits(before, after, (_, saved, _, added) => {
    hours = saved.settings.hours
    not added.is_attempt or hours.start <= saved.clock().hour_at(added.at) < hours.end
  })
}

pub fn attempts_wait_for_appointments(before: State, after: State) -> Bool {
  all_added_visits(before, after, (_, saved, was, added) => {
    agreed = was.visits.last()?.appointment else return true
    not added.is_attempt or added.at >= saved.clock().moment_of(agreed)
  })
}

pub fn attempts_are_used_when_due(before: State, after: State) -> Bool {
  all_added_visits(before, after, (_, saved, was, added) => {
    added.is_attempt == saved.would_use_attempt(was, added.outcome, added.at, added.part)
  })
}

// ## Appointments

// The appointment that stands is saved with the latest visit, so only a new visit can set it.
pub fn appointments_follow_from_visits(before: State, after: State) -> Bool {
  all_added_visits(before, after, (_, saved, was, added) => {
    (clock, standing) = (saved.clock(), was.visits.last()?.appointment)
    match added.outcome {
      :appointment => added.appointment is some(agreed)
        and added.at < clock.moment_of(agreed)
        and agreed.date.day_number() <= clock.time_at(added.at).date.day_number() + 14
        and was.visits.count(visit => visit.outcome is :appointment) < 3
      :nobody if standing is some(agreed) and added.at < clock.moment_of(agreed) =>
        added.appointment == standing
      :nobody | :completed | :refused => added.appointment is none
    }
  })
}

// ## Times
// A visit's time is held to those that the server saves by its own clock: the start of fieldwork,
// a closing and a reopening, a reserve's addition, a draw, and when a visit was recorded. So those
// have rules too.

pub fn starts_are_dated_once(before: State, after: State, tx: Tx) -> Bool {
  after.polls.all_changes(before.polls, (_, old_poll, new_poll) => {
    now = new_poll else return true
    if old_poll is some(was) and was.stage is not :planning {
      return now.started_at == was.started_at
    }

    now.stage is :planning or now.started_at == some(tx.now)
  })
}

pub fn closings_are_dated_once(before: State, after: State, tx: Tx) -> Bool {
  after.polls.all_changes(before.polls, (_, old_poll, new_poll) => {
    (some(was), some(now)) = (old_poll, new_poll) else return true
    if was.stage is :closed and now.stage is not :closed {
      ended = was.closed_at.map(closed_at => ClosedSpell { closed_at, reopened_at: tx.now })
      spells = if ended is some(spell) { was.closed_spells + [spell] } else { was.closed_spells }
      return now.closed_at is none and now.closed_spells == spells
    }

    is_closing = was.stage is not :closed and now.stage is :closed
    now.closed_spells == was.closed_spells
      and now.closed_at == if is_closing { some(tx.now) } else { was.closed_at }
  })
}

pub fn additions_are_dated_once(before: State, after: State, tx: Tx) -> Bool {
  after.houses.all_changes(before.houses, (key, old_house, new_house) => {
    now = new_house else return true
    if old_house is some(was) { return now.added_at == was.added_at }
    has_started = before.polls.get(key.0) is some(saved) and saved.stage is not :planning
    now.added_at == if has_started { some(tx.now) } else { none }
  })
}

pub fn draws_are_dated_now(before: State, after: State, tx: Tx) -> Bool {
  after.listings.all_changes(before.listings, (key, _, _) => draw_time(after, key) == some(tx.now))
}

pub fn added_visits_fit_the_record(before: State, after: State, tx: Tx) -> Bool {
  all_added_visits(before, after, (key, saved, was, added) => {
    added.recorded_at == tx.now
      and added.at <= tx.now
      and added.part == saved.clock().part_at(added.at)
      and (added.outcome is not :completed or follows_draw(before, key, added))
      and is_no_earlier(added.at, saved.started_at)
      and is_no_earlier(added.at, was.visits.last()?.at)
      and is_no_earlier(added.at, was.added_at)
      and is_no_earlier(added.at, loss_replaced_by(before, saved, key))
      and not saved.was_closed_at(added.at)
  })
}

fn is_no_earlier(at: Moment, limit: Moment?) -> Bool { at >= (limit else at) }

// Returns when the house that this reserve replaces was recorded as given up.
fn loss_replaced_by(db: State, saved: Poll, key: HouseKey) -> Moment? {
  lost_id = try saved.given_up.get(try saved.reserves.find(key.1))
  (try db.houses.get((key.0, lost_id))).visits.last()?.recorded_at
}

// A typed time has no seconds, so the minute of the draw will do.
fn follows_draw(db: State, key: HouseKey, visit: Visit) -> Bool {
  draw_time(db, key) is some(drawn_at)
    and visit.at.ms().floor_div(60_000) >= drawn_at.ms().floor_div(60_000)
}

// This is all that a rule can learn from inside a list of residents.
fn draw_time(db: State, key: HouseKey) -> Moment? {
  claim result == db.listings.row(key)?.read(private_rows.read_as(key.0))?.listed_at

  stored = try db.listings.get(key)
  stored.read(private_rows.read_as(key.0))?.listed_at
}

// ## Reserves
// A reserve opens when its poll's `given_up` grows, so these tie that list to the houses' visits.

pub fn each_loss_opens_one_reserve(before: State, after: State) -> Bool {
  after.houses.all_changes(before.houses, (key, _, _) => {
    not is_newly_given_up(before, after, key)
      or given_up_in(after, key.0) == given_up_in(before, key.0) + [key.1]
  })
}

pub fn only_losses_open_reserves(before: State, after: State) -> Bool {
  after.polls.all_changes(before.polls, (poll_id, _, new_poll) => {
    now = new_poll else return true
    earlier = given_up_in(before, poll_id)
    if now.given_up == earlier { return true }
    house_id = now.given_up.last() else return false
    now.given_up == earlier + [house_id] and is_newly_given_up(before, after, (poll_id, house_id))
  })
}

fn given_up_in(db: State, poll_id: Str) -> List<Text> { db.polls.get(poll_id)?.given_up else [] }

fn is_newly_given_up(before: State, after: State, key: HouseKey) -> Bool {
  is_given_up(after, key) and not is_given_up(before, key)
}

fn is_given_up(db: State, key: HouseKey) -> Bool {
  db.polls.get(key.0) is some(saved)
    and db.houses.get(key) is some(home)
    and saved.standing_of(home).is_given_up()
}

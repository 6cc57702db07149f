// Recording what happened at a door.
import calls { Seen }
import time
import server/backend { Staff, Tx, User }
import server/private_rows
import ../share/terms { DayPart, Outcome }
import ./access { Door, Pass }
import ./account
import ./house { House, Remark, Visit }
import ./poll { Poll }
import ./roles { Role }
import ./state { HouseKey, State }
import ./village_time { VillageClock, VillageTime }

// Each visit is sent with the list of those before it, so an endless list would jam its house.
const max_visits = 100

// Polite excuses mustn't keep a house open forever.
const max_appointments = 3
const max_days_ahead = 14

// The first release let that list grow to just over the usual limit of 2 MB.
pub const max_request_bytes = 3_000_000

// `earlier` is for a visit that couldn't be recorded at the door, as where there's no signal.
// `agreed` is only read for an appointment.
pub data Report {
  outcome: Outcome,
  note: Remark = "",
  earlier: VillageTime? = none,
  agreed: VillageTime? = none,
}

pub type Receipt =
  | unconfirmed  // Nothing was saved, since the visit would give the house up.
  | completed
  | appointed
  | unanswered(is_attempt: Bool)
  | replaced(address: Text)
  | not_replaced

pub data VisitRow {
  at: VillageTime,
  part: DayPart,
  outcome: Outcome,
  is_attempt: Bool,
  note: Text,
  recorder: Text,
  was_recorded_later: Bool,
  agreed: VillageTime?,
}

pub fn history(db: State, saved: Poll, home: House) -> List<VisitRow> {
  clock = saved.clock()
  home.visits.map(visit => VisitRow {
    at: clock.time_at(visit.at),
    part: visit.part,
    outcome: visit.outcome,
    is_attempt: visit.is_attempt,
    note: visit.note,
    recorder: account.name_of(db, visit.recorder_id),
    was_recorded_later: visit.recorded_at > visit.at,
    agreed: if visit.outcome is :appointment { visit.appointment } else { none },
  })
}

const visits_changed = "Someone has just changed this house's visits. Check them, and try again."

// `seen` keeps two interviewers who went together from recording the same visit twice. Only the
// server knows whether a visit is the last attempt, so it tells the page when to ask first.
export mutation record(
  user: User,
  edit db: State,
  edit tx: Tx,
  poll_id: Text,
  house_id: Text,
  seen: Seen<List<VisitRow>>,
  report: Report,
  may_give_up: Bool,
) -> Receipt {
  // A visit that's turned down changes nothing.
  claim if fails or result is :unconfirmed { identical(db, old db) }

  // One that's accepted is added as it was reported, and at no other house.
  spec key = (poll_id, house_id)
  claim if succeeds and result is not :unconfirmed {
    is_added(old db, db, key, report, (old tx).now)
      and db.houses.differs_only_at(old db.houses, key)
  }

  // A typed time is never moved out of its minute to make it fit.
  claim if succeeds and result is not :unconfirmed and report.earlier is some(typed) {
    (old db).polls.row(poll_id) is some(saved)
      and db.houses.row(key)?.visits.last() is some(added)
      and shows_as(saved, added.at, typed)
  }

  // Making an appointment gives no house up and opens no reserve, and no visit changes a resident.
  claim if succeeds and report.outcome is :appointment {
    result is :appointed
      and identical(db.polls, old db.polls)
      and db.polls.row(poll_id) is some(saved)
      and db.houses.row(key) is some(visited)
      and saved.standing_of(visited) is :appointment
  }

  claim identical(db.listings, old db.listings)

  // A house is never given up without asking first.
  claim may_give_up or identical(db.polls, old db.polls)

  // Nor is she asked about a visit that wouldn't give it up.
  claim if succeeds and result is :unconfirmed { would_give_up(old db, key, report, (old tx).now) }

  // A good visit is accepted.
  claim if access.may_work_at(old db, user, key)
      and is_up_to_date(old db, key, seen)
      and fits_the_record(old db, key, report, (old tx).now)
      and has_room(old db, key, report, (old tx).now)
      and is_agreeable(old db, key, report, (old tx).now) {
    succeeds and (result is not :unconfirmed or not may_give_up)
  }

  pass = access.pass_for(db, user, poll_id)
  door = access.door(db, pass, house_id)
  check_outcome(pass.poll, door, report.outcome)
  seen.check_unchanged(history(db, pass.poll, door.house), message: visits_changed)

  var home = copy door.house
  home.visits.push(new_visit(db, pass, door, report, tx))
  gives_up = pass.poll.standing_of(home).is_given_up()
  if gives_up and not may_give_up { return :unconfirmed }

  db.houses.put((poll_id, house_id), home)
  if gives_up { return replace_house(edit db, pass, house_id) }
  if report.outcome is :completed { return :completed }
  if report.outcome is :appointment { return :appointed }
  :unanswered(home.visits.last()?.is_attempt == true)
}

fn check_outcome(saved: Poll, door: Door, outcome: Outcome) {
  if access.work_refusal(saved, door.house) is some(reason) { fail calls.invalid(reason) }
  if outcome is :completed and door.listing is none {
    fail calls.invalid("List the adults first, so that the app can draw whom to interview.")
  }
}

fn new_visit(db: State, pass: Pass, door: Door, report: Report, tx: Tx) -> Visit {
  clock = pass.poll.clock()
  at = visit_time(db, pass, door, report, tx.now)

  // Even a visit that's recorded as now may not fit, if the server's clock has been set back.
  if time_refusal(db, pass, door, at, tx.now) is some(reason) { fail calls.invalid(reason) }

  (outcome, part) = (report.outcome, clock.part_at(at))
  is_attempt = pass.poll.would_use_attempt(door.house, outcome, at, part)
  if door.house.visits.size >= max_visits and outcome is :nobody | :appointment and not is_attempt {
    fail calls.invalid(
      "This house already has {max_visits} visits. Only an attempt, an interview or a refusal can be added."
    )
  }

  Visit {
    at,
    part,
    outcome,
    is_attempt,
    note: report.note,
    recorder_id: tx.user_id,
    recorded_at: tx.now,
    appointment: match outcome {
      :appointment => new_appointment(clock, door.house, at, report.agreed)
      :nobody => pass.poll.appointment_after(door.house, at)
      :completed | :refused => none
    },
  }
}

fn new_appointment(
  clock: VillageClock,
  home: House,
  at: Moment,
  typed: VillageTime?,
) -> VillageTime {
  if home.visits.count(visit => visit.outcome is :appointment) >= max_appointments {
    fail calls.invalid("This house has had three appointments. Record Nobody available or Refused.")
  }

  if typed is some(agreed)
      and clock.moment_of(agreed) > at
      and time.days_between(clock.time_at(at).date, agreed.date) <= max_days_ahead {
    return agreed
  }

  fail calls.invalid("Choose a time after this visit, within {max_days_ahead} days.")
}

// Fails if the visit is an interview from before the draw.
fn visit_time(db: State, pass: Pass, door: Door, report: Report, now: Moment) -> Moment {
  spec key = (pass.poll_id, door.id)
  claim if succeeds
      and db.polls.row(key.0) == pass.poll
      and db.houses.row(key) == door.house
      and drawn_at(db, key) == door.listing?.listed_at {
    result == reported_time(db, key, report, now)
  }

  draw = if report.outcome is :completed { door.listing?.listed_at } else { none }
  at = report.earlier.map(typed => pass.poll.clock().latest_in_minute(typed, [
    pass.poll.started_at,
    door.house.added_at,
    reserve_needed_at(db, pass, door.id),
    door.house.visits.last()?.at,
    draw,
  ])) else now

  if not is_before(at, draw) { return at }
  fail calls.invalid(
    "That's before this house's resident was drawn. Only an interview made after the draw counts."
  )
}

// Says why this house can't have been visited at that time, if it can't.
fn time_refusal(db: State, pass: Pass, door: Door, at: Moment, now: Moment) -> Text? {
  if at > now { return "That time hasn't come yet in the village." }
  if is_before(at, pass.poll.started_at) { return "That's before fieldwork started." }

  // A reserve opens once it has been both added and needed.
  if is_before(at, door.house.added_at) or is_before(at, reserve_needed_at(db, pass, door.id)) {
    return "That's before this reserve opened."
  }

  // This comes first, since taking the later visits back wouldn't help.
  if pass.poll.was_closed_at(at) { return "The poll was closed at that time." }
  if is_before(at, door.house.visits.last()?.at) {
    return "That's before this house's latest visit. Leave it out, or have the later visits taken back and enter them all in order."
  }

  none
}

fn is_before(at: Moment, limit: Moment?) -> Bool { limit is some(time) and at < time }

fn reserve_needed_at(db: State, pass: Pass, house_id: Str) -> Moment? {
  replaced = db.houses.get((pass.poll_id, try pass.poll.opened_for(house_id)))
    else panic("a poll only lists houses that exist")
  replaced.visits.last()?.recorded_at
}

fn replace_house(edit db: State, pass: Pass, house_id: Str) -> Receipt {
  var saved = copy pass.poll
  saved.give_up(house_id)
  db.polls.put(pass.poll_id, saved)

  reserve_id = saved.reserve_for(house_id) else return :not_replaced
  reserve =
    db.houses.get((pass.poll_id, reserve_id)) else panic("a poll only lists houses that exist")
  :replaced(reserve.location.address)
}

// Takes back a house's latest visit. Its resident stays as drawn, even if this reopens the house.
export mutation take_back(
  user: User,
  edit db: State,
  poll_id: Text,
  house_id: Text,
  seen: Seen<List<VisitRow>>,
) {
  // Just that visit goes, and it opens or closes no reserve.
  spec key = (poll_id, house_id)
  claim if succeeds {
    (old db).houses.row(key) is some(was)
      and db.houses.row(key)?.visits == was.visits[..was.visits.size - 1]
  }

  claim db.houses.differs_only_at(old db.houses, key) and identical(db.polls, old db.polls)

  pass = access.pass_for(db, user, poll_id)
  var home = access.door(db, pass, house_id).house
  seen.check_unchanged(history(db, pass.poll, home), message: visits_changed)
  if access.take_back_refusal(user, pass.poll, home) is some(reason) {
    fail calls.forbidden(reason)
  }

  _ = home.visits.pop()
  if pass.poll.standing_of(home).is_given_up() {
    panic("no visit follows one that gives a house up")
  }

  db.houses.put((poll_id, house_id), home)
}

// Removes all of a house's visits. Its resident stays as drawn, or this would be a way to redraw.
export mutation start_over(
  staff: Staff,
  edit db: State,
  poll_id: Text,
  house_id: Text,
  seen: Seen<List<VisitRow>>,
) {
  // The house loses all of its visits and nothing else, or nothing changes.
  spec key = (poll_id, house_id)
  claim if succeeds {
    (old db).houses.row(key) is some(was)
      and db.houses.row(key) == House { ..was, visits: [] }
      and db.houses.differs_only_at(old db.houses, key)
  } else {
    identical(db, old db)
  }

  // No reserve opens or closes, and no resident changes.
  claim identical(db.polls, old db.polls) and identical(db.listings, old db.listings)

  // Nobody loses a visit that the coordinator wasn't shown.
  claim if succeeds { is_up_to_date(old db, key, seen) }

  // Nothing else stops a coordinator, at a house that may be started over.
  claim if User.of_staff(staff).role >= Role.coordinator.rank()
      and is_up_to_date(old db, key, seen) {
    succeeds == may_start_over(old db, key)
  }

  pass = access.pass_for(db, User.of_staff(staff), poll_id)
  home = access.door(db, pass, house_id).house
  seen.check_unchanged(history(db, pass.poll, home), message: visits_changed)
  if access.start_over_refusal(pass.poll, home) is some(reason) { fail calls.invalid(reason) }
  db.houses.put((poll_id, house_id), House { ..home, visits: [] })
}

// ## What the claims mean

spec fn is_added(before: State, after: State, key: HouseKey, report: Report, now: Moment) -> Bool {
  before.houses.row(key) is some(was)
    and after.houses.row(key) is some(home)
    and home.visits.last() is some(added)
    and home.visits == was.visits + [added]
    and added.outcome == report.outcome
    and added.note == report.note
    and (if report.outcome is :appointment { added.appointment == report.agreed })
    and added.at == reported_time(before, key, report, now)
}

// A typed time isn't put ahead of anything in its minute that the visit has to follow.
spec fn reported_time(db: State, key: HouseKey, report: Report, now: Moment) -> Moment? {
  typed = report.earlier else return now
  (saved, home) = (try db.polls.row(key.0), try db.houses.row(key))
  lost = if saved.opened_for(key.1) is some(id) { db.houses.row((key.0, id)) } else { none }
  start = time_after(saved, typed, saved.started_at)
  addition = time_after(saved, typed, home.added_at)
  need = time_after(saved, typed, lost?.visits.last()?.recorded_at)
  latest = time_after(saved, typed, home.visits.last()?.at)
  at = max(max(start, latest), max(addition, need))
  if report.outcome is :completed {
    max(at, time_after(saved, typed, drawn_at(db, key)))
  } else {
    at
  }
}

spec fn time_after(saved: Poll, typed: VillageTime, event: Moment?) -> Moment {
  at = saved.clock().moment_of(typed)
  if event is some(then) and shows_as(saved, then, typed) { max(at, then) } else { at }
}

// A time that the clocks skip shows as the one that it moves forward to.
spec fn shows_as(saved: Poll, at: Moment, typed: VillageTime) -> Bool {
  saved.clock().time_at(at) == saved.clock().time_at(saved.clock().moment_of(typed))
}

spec fn would_give_up(db: State, key: HouseKey, report: Report, now: Moment) -> Bool {
  (some(saved), some(home)) = (db.polls.row(key.0), db.houses.row(key)) else return false
  at = reported_time(db, key, report, now) else return false
  report.outcome is :refused
    or (saved.would_use_attempt(home, report.outcome, at, saved.clock().part_at(at))
      and home.attempts_made().size + 1 >= saved.settings.required_attempts)
}

spec fn drawn_at(db: State, key: HouseKey) -> Moment? {
  db.listings.row(key)?.read(private_rows.read_as(key.0))?.listed_at
}

spec fn is_up_to_date(db: State, key: HouseKey, seen: Seen<List<VisitRow>>) -> Bool {
  db.polls.row(key.0) is some(saved)
    and db.houses.row(key) is some(home)
    and seen.value == history(db, saved, home)
}

spec fn fits_the_record(db: State, key: HouseKey, report: Report, now: Moment) -> Bool {
  saved = db.polls.row(key.0) else return false
  at = reported_time(db, key, report, now) else return false
  at <= now
    and not saved.was_closed_at(at)
    and (if saved.started_at is some(start) { at >= start })
    and (if db.houses.row(key)?.visits.last() is some(latest) { at >= latest.at })
    and (if db.houses.row(key)?.added_at is some(addition) { at >= addition })
    and (if report.outcome is :completed { drawn_at(db, key) is some(drawn) and at >= drawn })
    and (if saved.opened_for(key.1) is some(lost_id) {
      db.houses.row((key.0, lost_id))?.visits.last() is some(loss) and at >= loss.recorded_at
    })
}

spec fn has_room(db: State, key: HouseKey, report: Report, now: Moment) -> Bool {
  (some(saved), some(home)) = (db.polls.row(key.0), db.houses.row(key)) else return false
  at = reported_time(db, key, report, now) else return false
  home.visits.size < 100
    or report.outcome is :completed | :refused
    or saved.would_use_attempt(home, report.outcome, at, saved.clock().part_at(at))
}

spec fn is_agreeable(db: State, key: HouseKey, report: Report, now: Moment) -> Bool {
  if report.outcome is not :appointment { return true }
  (some(saved), some(home)) = (db.polls.row(key.0), db.houses.row(key)) else return false
  (some(at), some(agreed)) = (reported_time(db, key, report, now), report.agreed) else return false
  home.visits.count(visit => visit.outcome is :appointment) < 3
    and at < saved.clock().moment_of(agreed)
    and agreed.date.day_number() <= saved.clock().time_at(at).date.day_number() + 14
}

spec fn may_start_over(db: State, key: HouseKey) -> Bool {
  (some(saved), some(home)) = (db.polls.row(key.0), db.houses.row(key)) else return false
  saved.stage is :fieldwork
    and saved.is_in_play(key.1)
    and not home.visits.is_empty()
    and not saved.standing_of(home).is_given_up()
}

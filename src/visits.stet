// The calls that record a visit, take one back and start a house over.
import calls { Seen }
import server/backend { Staff, Tx, User }
import ../share/terms { Outcome }
import ./access { Pass }
import ./house { House, Remark }
import ./roles { Role }
import ./state { State }
import ./village_time { VillageTime }
import ./visit_checks
import ./visit_rows { VisitRow }
import ./visit_specs { is_added, is_up_to_date, may_start_over, shows_as }

// Each call carries the house's visits. The first release let that list grow to just over the usual
// limit of 2 MB.
pub const max_request_bytes = 3_000_000

// `earlier` is for a visit that couldn't be recorded at the door, as where there's no signal.
// `agreed` is only read for an appointment.
pub data Report {
  outcome: Outcome,
  note: Remark = "",
  earlier: VillageTime? = none,
  agreed: VillageTime? = none,
}

pub type Receipt =
  | unconfirmed  // Nothing was saved, since the visit would give the house up.
  | completed
  | appointed
  | unanswered(is_attempt: Bool)
  | replaced(address: Text)
  | not_replaced

// `seen` keeps two interviewers who went together from recording the same visit twice. Only the
// server knows whether a visit is the last attempt, so it tells the page when to ask first.
export mutation record(
  user: User,
  edit db: State,
  edit tx: Tx,
  poll_id: Text,
  house_id: Text,
  seen: Seen<List<VisitRow>>,
  report: Report,
  may_give_up: Bool,
) -> Receipt {
  // A visit that's turned down changes nothing.
  claim if fails or result is :unconfirmed { identical(db, old db) }

  // One that's accepted is added as it was reported, and at no other house.
  spec key = (poll_id, house_id)
  claim if succeeds and result is not :unconfirmed {
    is_added(old db, db, key, report, (old tx).now)
      and db.houses.differs_only_at(old db.houses, key)
  }

  // A typed time is never moved out of its minute to make it fit.
  claim if succeeds and result is not :unconfirmed and report.earlier is some(typed) {
    (old db).polls.row(poll_id) is some(saved)
      and db.houses.row(key)?.visits.last() is some(added)
      and shows_as(saved, added.at, typed)
  }

  // Making an appointment gives no house up and opens no reserve, and no visit changes a resident.
  claim if succeeds and report.outcome is :appointment {
    result is :appointed
      and identical(db.polls, old db.polls)
      and db.polls.row(poll_id) is some(saved)
      and db.houses.row(key) is some(visited)
      and saved.standing_of(visited) is :appointment
  }

  claim identical(db.listings, old db.listings)

  // A house is never given up without asking first.
  claim may_give_up or identical(db.polls, old db.polls)

  // Nor is she asked about a visit that wouldn't give it up.
  spec proposed = visit_specs.proposed_visit(old db, key, report, (old tx).now)
  claim if succeeds and result is :unconfirmed { proposed is some(it) and it.would_give_up() }

  // A good visit is accepted.
  claim if access.may_work_at(old db, user, key)
      and is_up_to_date(old db, key, seen)
      and proposed is some(it)
      and it.fits_the_record(old db, key, (old tx).now)
      and it.is_within_visit_limit()
      and it.is_within_appointment_limits() {
    succeeds and (result is not :unconfirmed or not may_give_up)
  }

  pass = access.pass_for(db, user, poll_id)
  door = access.door(db, pass, house_id)
  visit = visit_checks.checked_visit(db, pass, door, seen, report, tx)

  var home = copy door.house
  home.visits.push(visit)
  gives_up = pass.poll.standing_of(home).is_given_up()
  if gives_up and not may_give_up { return :unconfirmed }

  db.houses.put((poll_id, house_id), home)
  if gives_up { return replace_house(edit db, pass, house_id) }
  if report.outcome is :completed { return :completed }
  if report.outcome is :appointment { return :appointed }
  :unanswered(home.visits.last()?.is_attempt == true)
}

fn replace_house(edit db: State, pass: Pass, house_id: Str) -> Receipt {
  var saved = copy pass.poll
  saved.give_up(house_id)
  db.polls.put(pass.poll_id, saved)

  reserve_id = saved.reserve_for(house_id) else return :not_replaced
  reserve =
    db.houses.get((pass.poll_id, reserve_id)) else panic("a poll only lists houses that exist")
  :replaced(reserve.location.address)
}

// Takes back a house's latest visit. Its resident stays as drawn, even if this reopens the house.
export mutation take_back(
  user: User,
  edit db: State,
  poll_id: Text,
  house_id: Text,
  seen: Seen<List<VisitRow>>,
) {
  // Just that visit goes, and it opens or closes no reserve.
  spec key = (poll_id, house_id)
  claim if succeeds {
    (old db).houses.row(key) is some(was)
      and db.houses.row(key)?.visits == was.visits[..was.visits.size - 1]
  }

  claim db.houses.differs_only_at(old db.houses, key) and identical(db.polls, old db.polls)

  pass = access.pass_for(db, user, poll_id)
  var home = access.door(db, pass, house_id).house
  visit_rows.check_up_to_date(seen, db, pass.poll, home)
  if access.take_back_refusal(user, pass.poll, home) is some(reason) {
    fail calls.forbidden(reason)
  }

  _ = home.visits.pop()
  if pass.poll.standing_of(home).is_given_up() {
    panic("no visit follows one that gives a house up")
  }

  db.houses.put((poll_id, house_id), home)
}

// Removes all of a house's visits. Its resident stays as drawn, or this would be a way to redraw.
export mutation start_over(
  staff: Staff,
  edit db: State,
  poll_id: Text,
  house_id: Text,
  seen: Seen<List<VisitRow>>,
) {
  // The house loses all of its visits and nothing else, or nothing changes.
  spec key = (poll_id, house_id)
  claim if succeeds {
    (old db).houses.row(key) is some(was)
      and db.houses.row(key) == House { ..was, visits: [] }
      and db.houses.differs_only_at(old db.houses, key)
  } else {
    identical(db, old db)
  }

  // No reserve opens or closes, and no resident changes.
  claim identical(db.polls, old db.polls) and identical(db.listings, old db.listings)

  // Nobody loses a visit that the coordinator wasn't shown.
  claim if succeeds { is_up_to_date(old db, key, seen) }

  // Nothing else stops a coordinator, at a house that may be started over.
  claim if User.of_staff(staff).role >= Role.coordinator.rank()
      and is_up_to_date(old db, key, seen) {
    succeeds == may_start_over(old db, key)
  }

  pass = access.pass_for(db, User.of_staff(staff), poll_id)
  home = access.door(db, pass, house_id).house
  visit_rows.check_up_to_date(seen, db, pass.poll, home)
  if access.start_over_refusal(pass.poll, home) is some(reason) { fail calls.invalid(reason) }
  db.houses.put((poll_id, house_id), House { ..home, visits: [] })
}

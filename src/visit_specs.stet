// What the claims about visits mean. Nothing runs this code. It uses no function or limit from
// visit_checks.stet, so that a slip there can't change both.
import calls { Seen }
import server/private_rows
import ./house { House }
import ./poll { Poll }
import ./state { HouseKey, State }
import ./village_time { VillageTime }
import ./visit_rows { VisitRow }
import ./visits { Report }

// ## When a visit was made

// A typed time isn't put ahead of anything in its minute that the visit has to follow.
pub spec fn reported_time(db: State, key: HouseKey, report: Report, now: Moment) -> Moment? {
  typed = report.earlier else return now
  (saved, home) = (try db.polls.row(key.0), try db.houses.row(key))
  lost = if saved.opened_for(key.1) is some(id) { db.houses.row((key.0, id)) } else { none }
  start = later_in_typed_minute(saved, typed, saved.started_at)
  addition = later_in_typed_minute(saved, typed, home.added_at)
  need = later_in_typed_minute(saved, typed, lost?.visits.last()?.recorded_at)
  latest = later_in_typed_minute(saved, typed, home.visits.last()?.at)
  at = max(max(start, latest), max(addition, need))
  if report.outcome is :completed {
    max(at, later_in_typed_minute(saved, typed, drawn_at(db, key)))
  } else {
    at
  }
}

// Returns the typed time, or the event's if that's later in the same minute.
spec fn later_in_typed_minute(saved: Poll, typed: VillageTime, event: Moment?) -> Moment {
  at = saved.clock().moment_of(typed)
  if event is some(then) and shows_as(saved, then, typed) { max(at, then) } else { at }
}

// A time that the clocks skip shows as the one that it moves forward to.
pub spec fn shows_as(saved: Poll, at: Moment, typed: VillageTime) -> Bool {
  saved.clock().time_at(at) == saved.clock().time_at(saved.clock().moment_of(typed))
}

pub spec fn drawn_at(db: State, key: HouseKey) -> Moment? {
  db.listings.row(key)?.read(private_rows.read_as(key.0))?.listed_at
}

// ## Which visits are accepted

// A report, with the time that it stands for, and its poll and its house as they were.
pub spec data ProposedVisit { report: Report, at: Moment, poll: Poll, house: House }

pub spec fn proposed_visit(
  db: State,
  key: HouseKey,
  report: Report,
  now: Moment,
) -> ProposedVisit? {
  ProposedVisit {
    report,
    at: try reported_time(db, key, report, now),
    poll: try db.polls.row(key.0),
    house: try db.houses.row(key),
  }
}

pub spec fn ProposedVisit.fits_the_record(self, db: State, key: HouseKey, now: Moment) -> Bool {
  @at <= now
    and not @poll.was_closed_at(@at)
    and (if @poll.started_at is some(start) { @at >= start })
    and (if @house.visits.last() is some(latest) { @at >= latest.at })
    and (if @house.added_at is some(addition) { @at >= addition })
    and (if @report.outcome is :completed { drawn_at(db, key) is some(drawn) and @at >= drawn })
    and (if @poll.opened_for(key.1) is some(lost_id) {
      db.houses.row((key.0, lost_id))?.visits.last() is some(loss) and @at >= loss.recorded_at
    })
}

pub spec fn ProposedVisit.is_within_visit_limit(self) -> Bool {
  @house.visits.size < 100 or @report.outcome is :completed | :refused or @is_attempt()
}

pub spec fn ProposedVisit.is_within_appointment_limits(self) -> Bool {
  if @report.outcome is not :appointment { return true }
  agreed = @report.agreed else return false
  @house.visits.count(visit => visit.outcome is :appointment) < 3
    and @at < @poll.clock().moment_of(agreed)
    and agreed.date.day_number() <= @poll.clock().time_at(@at).date.day_number() + 14
}

pub spec fn ProposedVisit.would_give_up(self) -> Bool {
  @report.outcome is :refused
    or (@is_attempt() and @house.attempts_made().size + 1 >= @poll.settings.required_attempts)
}

spec fn ProposedVisit.is_attempt(self) -> Bool {
  @poll.would_use_attempt(@house, @report.outcome, @at, @poll.clock().part_at(@at))
}

// ## Changing a house's visits

pub spec fn is_up_to_date(db: State, key: HouseKey, seen: Seen<List<VisitRow>>) -> Bool {
  db.polls.row(key.0) is some(saved)
    and db.houses.row(key) is some(home)
    and seen.value == visit_rows.history(db, saved, home)
}

pub spec fn is_added(
  before: State,
  after: State,
  key: HouseKey,
  report: Report,
  now: Moment,
) -> Bool {
  before.houses.row(key) is some(was)
    and after.houses.row(key) is some(home)
    and home.visits.last() is some(added)
    and home.visits == was.visits + [added]
    and added.outcome == report.outcome
    and added.note == report.note
    and (if report.outcome is :appointment { added.appointment == report.agreed })
    and added.at == reported_time(before, key, report, now)
}

pub spec fn may_start_over(db: State, key: HouseKey) -> Bool {
  (some(saved), some(home)) = (db.polls.row(key.0), db.houses.row(key)) else return false
  saved.stage is :fieldwork
    and saved.is_in_play(key.1)
    and not home.visits.is_empty()
    and not saved.standing_of(home).is_given_up()
}

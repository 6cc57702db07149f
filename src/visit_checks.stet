// Turns what an interviewer reports into the visit to save, or tells her why it can't be saved.
import calls { Seen }
import time
import server/backend { Tx }
import ./access { Door, Pass }
import ./house { Visit }
import ./state { State }
import ./village_time { VillageClock, VillageTime }
import ./visit_rows { VisitRow }
import ./visit_specs
import ./visits { Report }

// Each visit is sent with the list of those before it, so an endless list would jam its house.
const max_visits = 100

// Polite excuses mustn't keep a house open forever.
const max_appointments = 3
const max_days_ahead = 14

const not_listed = "List the adults first, so that the app can draw whom to interview."

const before_draw =
  "That's before this house's resident was drawn. Only an interview made after the draw counts."

const in_the_future = "That time hasn't come yet in the village."
const before_fieldwork = "That's before fieldwork started."
const before_opening = "That's before this reserve opened."
const while_closed = "The poll was closed at that time."

const before_latest = "That's before this house's latest visit. Leave it out, or have the later visits taken back and enter them all in order."

const house_is_full = "This house already has {max_visits} visits. Only an attempt, an interview or a refusal can be added."

const no_more_appointments =
  "This house has had three appointments. Record Nobody available or Refused."

const bad_agreed_time = "Choose a time after this visit, within {max_days_ahead} days."

// Every refusal of a visit to a house in play is here. She's told the first that applies.
pub fn checked_visit(
  db: State,
  pass: Pass,
  door: Door,
  seen: Seen<List<VisitRow>>,
  report: Report,
  tx: Tx,
) -> Visit {
  spec key = (pass.poll_id, door.id)
  claim if succeeds
      and db.polls.row(key.0) == pass.poll
      and db.houses.row(key) == door.house
      and visit_specs.drawn_at(db, key) == door.listing?.listed_at {
    result.at == visit_specs.reported_time(db, key, report, tx.now)
  }

  (saved, home, outcome) = (pass.poll, door.house, report.outcome)
  if access.work_refusal(saved, home) is some(reason) { fail calls.invalid(reason) }
  if outcome is :completed and door.listing is none { fail calls.invalid(not_listed) }
  visit_rows.check_up_to_date(seen, db, saved, home)

  // Even a visit that's recorded as now may not fit, if the server's clock has been set back.
  (clock, prior) = (saved.clock(), prior_events(db, pass, door, report))
  at = visit_time(clock, report, prior, tx.now)
  if is_before(at, prior.draw) { fail calls.invalid(before_draw) }
  if at > tx.now { fail calls.invalid(in_the_future) }
  if is_before(at, prior.start) { fail calls.invalid(before_fieldwork) }
  if is_before(at, prior.addition) or is_before(at, prior.loss) {
    fail calls.invalid(before_opening)
  }

  // A closed spell is told first, since taking the later visits back wouldn't help.
  if saved.was_closed_at(at) { fail calls.invalid(while_closed) }
  if is_before(at, prior.latest_visit) { fail calls.invalid(before_latest) }

  part = clock.part_at(at)
  is_attempt = saved.would_use_attempt(home, outcome, at, part)
  if home.visits.size >= max_visits and outcome is :nobody | :appointment and not is_attempt {
    fail calls.invalid(house_is_full)
  }

  if outcome is :appointment {
    made = home.visits.count(visit => visit.outcome is :appointment)
    if made >= max_appointments { fail calls.invalid(no_more_appointments) }
    if not is_soon_after(clock, report.agreed, at) { fail calls.invalid(bad_agreed_time) }
  }

  Visit {
    at,
    part,
    outcome,
    is_attempt,
    note: report.note,
    recorder_id: tx.user_id,
    recorded_at: tx.now,
    appointment: match outcome {
      :appointment => report.agreed
      :nobody => saved.appointment_after(home, at)
      :completed | :refused => none
    },
  }
}

// What a visit has to follow. Each is none where it doesn't apply.
data PriorEvents {
  draw: Moment?,      // only for an interview
  start: Moment?,     // of fieldwork
  addition: Moment?,  // of a reserve, during fieldwork
  loss: Moment?,      // of the house that a reserve replaces
  latest_visit: Moment?,
}

fn prior_events(db: State, pass: Pass, door: Door, report: Report) -> PriorEvents {
  PriorEvents {
    draw: if report.outcome is :completed { door.listing?.listed_at } else { none },
    start: pass.poll.started_at,
    addition: door.house.added_at,
    loss: loss_recorded_at(db, pass, door.id),
    latest_visit: door.house.visits.last()?.at,
  }
}

fn loss_recorded_at(db: State, pass: Pass, reserve_id: Str) -> Moment? {
  replaced = db.houses.get((pass.poll_id, try pass.poll.opened_for(reserve_id)))
    else panic("a poll only lists houses that exist")
  replaced.visits.last()?.recorded_at
}

fn visit_time(clock: VillageClock, report: Report, prior: PriorEvents, now: Moment) -> Moment {
  typed = report.earlier else return now

  // A new event won't compile until it's listed here.
  PriorEvents { draw, start, addition, loss, latest_visit } = prior
  clock.latest_in_minute(typed, [draw, start, addition, loss, latest_visit])
}

fn is_before(at: Moment, event: Moment?) -> Bool { event is some(then) and at < then }

fn is_soon_after(clock: VillageClock, typed: VillageTime?, at: Moment) -> Bool {
  typed is some(agreed)
    and clock.moment_of(agreed) > at
    and time.days_between(clock.time_at(at).date, agreed.date) <= max_days_ahead
}

// What an interviewer is shown of the houses in play.
import server/backend { Now, User }
import server/private_rows
import ../share/calling_hours { CallingHours }
import ../share/terms { DayPart, Stage, Standing }
import ./access { Door, Pass }
import ./account
import ./advice { Advice }
import ./house { Location }
import ./listing { Draw }
import ./poll { Poll }
import ./state { HouseKey, State }
import ./village_time { VillageClock, VillageTime }
import ./visit_rows { VisitRow }

const overdue_after = 1h

pub data Appointment { agreed: VillageTime, is_overdue: Bool }

pub data HouseSummary {
  key id: Text,
  code: Text,
  location: Location,
  standing: Standing,
  resident: Text?,
  attempts: List<DayPart>,
  required_attempts: Int,
  advice: Advice?,  // only for a house to revisit
  appointment: Appointment?,
  latest_note: Text?,
}

pub data Round {
  stage: Stage,
  now: VillageTime,
  part: DayPart,
  hours: CallingHours,
  houses: List<HouseSummary>,
}

pub data Household { adults: List<Text>, chosen: Int, listed_by: Text }
pub data HouseLink { id: Text, address: Text }
pub data StartOverOffer { refusal: Text? }

pub data HouseDetail {
  summary: HouseSummary,
  household: Household?,
  visits: List<VisitRow>,
  replaces: HouseLink?,
  replaced_by: HouseLink?,
  takes_visits: Bool,
  may_take_back: Bool,
  start_over: StartOverOffer?,  // only for a coordinator
  stage: Stage,
  now: VillageTime,
  zone: Text,
}

export query round(user: User, db: State, now: Now, poll_id: Text) -> Round {
  // Each house's card names the resident who was saved.
  claim if succeeds {
    every house in result.houses {
      house.resident == saved_draw(db, (poll_id, house.id)).map(it => Text(it.adults[it.chosen]))
    }
  }

  pass = access.pass_for(db, user, poll_id)
  clock = pass.poll.clock()
  houses = access.doors(db, pass).map(door => summarize(pass.poll, door, clock, now))
  Round {
    stage: pass.poll.stage,
    now: clock.time_at(now),
    part: clock.part_at(now),
    hours: pass.poll.settings.hours,
    houses,
  }
}

export query one(user: User, db: State, now: Now, poll_id: Text, house_id: Text) -> HouseDetail {
  // Whoever opens the house is shown the draw that was saved. The page takes the name from
  // `household`.
  spec drawn = saved_draw(db, (poll_id, house_id))
  claim if succeeds {
    result.summary.resident == drawn.map(it => Text(it.adults[it.chosen]))
      and result.household?.chosen == drawn?.chosen
      and result.household.map(it => it.adults[it.chosen]) == result.summary.resident
  }

  pass = access.pass_for(db, user, poll_id)
  (door, clock) = (access.door(db, pass, house_id), pass.poll.clock())
  HouseDetail {
    summary: summarize(pass.poll, door, clock, now),
    household: door.listing.map(it => Household {
      adults: it.draw.adults.map(name => Text(name)),
      chosen: it.draw.chosen,
      listed_by: account.name_of(db, it.lister_id),
    }),
    visits: visit_rows.history(db, pass.poll, door.house),
    replaces: link_to(db, pass, pass.poll.opened_for(house_id)),
    replaced_by: link_to(db, pass, pass.poll.reserve_for(house_id)),
    takes_visits: access.work_refusal(pass.poll, door.house) is none,
    may_take_back: access.take_back_refusal(user, pass.poll, door.house) is none,
    start_over: if access.is_offered_start_over(user, pass.poll, door.house) {
      StartOverOffer {
        refusal: access.start_over_refusal(pass.poll, door.house).map(it => Text(it)),
      }
    } else {
      none
    },
    stage: pass.poll.stage,
    now: clock.time_at(now),
    zone: pass.poll.settings.zone,
  }
}

spec fn saved_draw(db: State, key: HouseKey) -> Draw? {
  db.listings.row(key)?.read(private_rows.read_as(key.0))?.draw
}

fn link_to(db: State, pass: Pass, house_id: Text?) -> HouseLink? {
  door = access.door(db, pass, try house_id)
  HouseLink { id: door.id, address: door.house.location.address }
}

fn summarize(saved: Poll, door: Door, clock: VillageClock, now: Moment) -> HouseSummary {
  (standing, made) = (saved.standing_of(door.house), door.house.attempts_made())
  needs_advice = standing is :revisit and saved.stage is :fieldwork
  HouseSummary {
    id: door.id,
    code: door.code,
    location: door.house.location,
    standing,
    resident: door.listing.map(it => it.draw.resident()),
    attempts: made.map(attempt => attempt.part),
    required_attempts: saved.settings.required_attempts,
    advice: if needs_advice { advice.advise(made, saved.settings.hours, clock, now) } else { none },
    appointment: door.house.appointment().map(agreed => Appointment {
      agreed,
      is_overdue: saved.stage is :fieldwork and now >= clock.moment_of(agreed) + overdue_after,
    }),
    latest_note: door.house.visits.last_where(visit => not visit.note.is_blank())?.note,
  }
}

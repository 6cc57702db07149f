// What an interviewer is shown of the houses in play.
import server/backend { Now, User }
import ../share/terms { Standing }
import ./access { Door, Pass }
import ./account
import ./house { Location }
import ./state { State }
import ./village_time { VillageClock, VillageTime }
import ./visits { VisitRow }

pub data HouseSummary {
  key id: Text,
  code: Text,
  location: Location,
  standing: Standing,
  resident: Text?,
}

pub data Household { adults: List<Text>, chosen: Int, listed_by: Text }

pub data HouseDetail {
  summary: HouseSummary,
  household: Household?,
  visits: List<VisitRow>,
  takes_visits: Bool,
  may_take_back: Bool,
  now: VillageTime,
}

export query list(user: User, db: State, poll_id: Text) -> List<HouseSummary> {
  pass = access.pass_for(db, user, poll_id)
  access.doors(db, pass).map(door => summarize(pass, door))
}

export query one(user: User, db: State, now: Now, poll_id: Text, house_id: Text) -> HouseDetail {
  pass = access.pass_for(db, user, poll_id)
  door = access.door(db, pass, house_id)
  HouseDetail {
    summary: summarize(pass, door),
    household: door.listing.map(it => Household {
      adults: it.draw.adults.map(name => Text(name)),
      chosen: it.draw.chosen,
      listed_by: account.name_of(db, it.lister_id),
    }),
    visits: visits.history(db, pass.poll, door.house),
    takes_visits: access.work_refusal(pass.poll, door.house) is none,
    may_take_back: access.take_back_refusal(user, pass.poll, door.house) is none,
    now: VillageClock(pass.poll).time_at(now),
  }
}

fn summarize(pass: Pass, door: Door) -> HouseSummary {
  HouseSummary {
    id: door.id,
    code: door.code,
    location: door.house.location,
    standing: pass.poll.standing_of(door.house),
    resident: door.listing.map(it => it.draw.resident()),
  }
}

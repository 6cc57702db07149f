// What a coordinator is shown: every house's standing, and how the poll is going.
import fields
import time
import server/backend { Staff }
import ../share/terms { Standing }
import ./access
import ./account
import ./house { House }
import ./poll { Poll }
import ./state { State }
import ./tallies { Effort, Rate, Tally }
import ./village_time { VillageClock }

pub data HouseStanding {
  key id: Text,
  code: Text,
  address: Text,
  standing: Standing,
  attempts: Int,
  last_visit: time.Date?,
  last_visitor: Text?,
  replaced_by: Text?,  // the reserve's code
}

pub HouseStanding is fields.Fields

pub data Progress {
  tally: Tally,
  houses: List<HouseStanding>,  // the sample, and then all the reserves
  by_time_of_day: List<Effort>,
  by_interviewer: List<Effort>,
}

export query overview(staff: Staff, db: State, poll_id: Text) -> Progress {
  saved = access.poll_to_coordinate(db, staff, poll_id)
  (ids, clock) = (saved.sample + saved.reserves, saved.clock())
  homes = ids.map(id => access.house_to_coordinate(db, staff, poll_id, id))
  houses = List.filled_by(ids.size, i => describe(db, saved, clock, i, ids[i], homes[i]))
  all_visits = homes.flat_map(home => home.visits)
  Progress {
    tally: tallies.tally(houses.map(it => it.standing), saved.sample.size),
    houses,
    by_time_of_day: tallies.by_time_of_day(all_visits),
    by_interviewer: tallies.by_interviewer(all_visits, id => account.name_of(db, id)),
  }
}

fn describe(
  db: State,
  saved: Poll,
  clock: VillageClock,
  position: Size,
  id: Text,
  home: House,
) -> HouseStanding {
  latest = home.visits.last()
  is_waiting = position >= saved.sample.size + saved.open_reserves().size
  HouseStanding {
    id,
    code: saved.code_at(position),
    address: home.location.address,
    standing: if is_waiting { :waiting } else { saved.standing_of(home) },
    attempts: home.attempts_made().size,
    last_visit: latest.map(visit => clock.time_at(visit.at).date),
    last_visitor: latest.map(visit => account.name_of(db, visit.recorder_id)),
    replaced_by: saved.reserve_code_for(id),
  }
}

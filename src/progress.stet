// What a coordinator is shown: every house's standing, and how the poll is going.
import fields
import time
import server/backend { Staff }
import ../share/terms { Stage, Standing }
import ./access
import ./account
import ./house { House }
import ./poll { Poll }
import ./state { State }
import ./tallies { Effort, Rate, Tally }
import ./village_time { VillageClock }

pub data HouseStanding {
  key id: Text,
  code: Text,
  address: Text,
  standing: Standing,
  attempts: Int,
  last_visit: time.Date?,
  last_visitor: Text?,
  replaced_by: Text?,  // the reserve's code
}

pub HouseStanding is fields.Fields

pub data Progress {
  stage: Stage,
  tally: Tally,
  houses: List<HouseStanding>,  // the sample, and then all the reserves
  by_time_of_day: List<Effort>,
  by_interviewer: List<Effort>,
}

export query overview(staff: Staff, db: State, poll_id: Text) -> Progress {
  // The figures are the poll's own.
  claim if succeeds {
    db.polls.row(poll_id) is some(row) and is_tally_of(db, poll_id, row, result.tally)
  }

  saved = access.poll_to_coordinate(db, staff, poll_id)
  (ids, clock) = (saved.sample + saved.reserves, saved.clock())
  homes = ids.map(id => access.house_to_coordinate(db, staff, poll_id, id))
  houses = List.filled_by(ids.size, i => describe(db, saved, clock, i, ids[i], homes[i]))
  all_visits = homes.flat_map(home => home.visits)
  standings = houses.map(it => it.standing)
  spec sampled = standings_of(db, poll_id, saved, saved.sample)
  spec opened = standings_of(db, poll_id, saved, saved.open_reserves())
  prove standings[..sampled.size] == sampled
  prove standings[sampled.size..sampled.size + opened.size] == opened
  proof only_houses_in_play_count(standings, sampled + opened)
  Progress {
    stage: saved.stage,
    tally: tallies.tally(standings, saved.sample.size),
    houses,
    by_time_of_day: tallies.by_time_of_day(all_visits),
    by_interviewer: tallies.by_interviewer(all_visits, id => account.name_of(db, id)),
  }
}

spec fn is_tally_of(db: State, poll_id: Text, saved: Poll, tally: Tally) -> Bool {
  opened = min(saved.given_up.size, saved.reserves.size)
  sampled = standings_of(db, poll_id, saved, saved.sample)
  in_play = sampled + standings_of(db, poll_id, saved, saved.reserves[..opened])
  tally.overall.houses == saved.sample.size + opened
    and tally.overall.completed == in_play.count(it => it is :completed)
    and tally.of_sample.houses == saved.sample.size
    and tally.of_sample.completed == sampled.count(it => it is :completed)
    and tally.to_visit == in_play.count(it => it is :unvisited | :revisit | :appointment)
    and tally.reserves_left == saved.reserves.size - opened
    and tally.unreplaced == in_play.count(it => it is :refused | :unreached) - opened
}

spec fn standings_of(db: State, poll_id: Text, saved: Poll, ids: [Text]) -> [Standing] {
  ids.map(id => db.houses.row((poll_id, id)).map(home => saved.standing_of(home)) else :unvisited)
}

proof fn only_houses_in_play_count(standings: [Standing], in_play: [Standing]) {
  require standings.starts_with(in_play)
  require every i, it in standings { (it is :waiting) == (i >= in_play.size) }

  claim standings.count(it => it is :waiting) == standings.size - in_play.size
  claim standings.count(it => it is not :waiting) == in_play.size
  claim standings.count(it => it is :completed) == in_play.count(it => it is :completed)
  claim standings.count(it => it is :unvisited | :revisit | :appointment)
    == in_play.count(it => it is :unvisited | :revisit | :appointment)
  claim standings.count(it => it.is_given_up()) == in_play.count(it => it is :refused | :unreached)

  if not standings.is_empty() {
    only_houses_in_play_count(standings[1..], in_play[min(1, in_play.size)..])
  }
}

fn describe(
  db: State,
  saved: Poll,
  clock: VillageClock,
  position: Size,
  id: Text,
  home: House,
) -> HouseStanding {
  latest = home.visits.last()
  is_waiting = position >= saved.sample.size + saved.open_reserves().size
  HouseStanding {
    id,
    code: saved.code_at(position),
    address: home.location.address,
    standing: if is_waiting { :waiting } else { saved.standing_of(home) },
    attempts: home.attempts_made().size,
    last_visit: latest.map(visit => clock.time_at(visit.at).date),
    last_visitor: latest.map(visit => account.name_of(db, visit.recorder_id)),
    replaced_by: saved.reserve_code_for(id),
  }
}

// A poll's figures.
import ../share/terms { DayPart, Standing }
import ./house { Visit }

pub data Rate { completed: Int, houses: Int }

pub data Tally {
  overall: Rate,
  of_sample: Rate,
  to_visit: Int,
  reserves_left: Int,
  unreplaced: Int,  // houses that were given up after the reserves ran out
}

// `standings` has the sampled houses first, and then every reserve.
pub fn tally(standings: [Standing], sample_size: Size) -> Tally {
  require sample_size <= standings.size

  // Replacing a house doesn't flatter the rate, and a reserve that's waiting doesn't lower it.
  claim result.overall.completed == standings.count(it => it is :completed)
  claim result.overall.houses
    == result.overall.completed + result.to_visit + standings.count(it => it.is_given_up())
  claim result.to_visit == standings.count(it => it is :unvisited | :revisit | :appointment)

  // No reserve counts toward the sample's own rate.
  spec sampled = standings[..sample_size]
  spec reserves = standings[sample_size..]
  claim result.of_sample.completed == sampled.count(it => it is :completed)
  claim if not sampled.has(:waiting) {
    result.of_sample.houses == sample_size
      and result.reserves_left == reserves.count(it => it is :waiting)
      // Each place in the sample has an interview, a house to visit, or a loss with no reserve.
      and result.overall.completed + result.to_visit + result.unreplaced == sample_size
  }

  waiting = standings.count(it => it is :waiting)
  opened = standings.size - sample_size - waiting
  Tally {
    overall: rate(standings),
    of_sample: rate(standings[..sample_size]),
    to_visit: standings.count(it => it.takes_visits()),
    reserves_left: waiting,
    unreplaced: standings.count(it => it.is_given_up()) - opened,
  }
}

fn rate(standings: [Standing]) -> Rate {
  Rate {
    completed: standings.count(it => it is :completed),
    houses: standings.count(it => it is not :waiting),
  }
}

// How many visits were made, by one person or at one time of day, and how many got an interview.
pub data Effort { label: Text, visits: Int, interviews: Int }

pub fn by_time_of_day(visits: [Visit]) -> List<Effort> {
  DayPart.all.map(part => effort(part.label, visits.filter(visit => visit.part == part)))
}

pub fn by_interviewer(visits: [Visit], name_of: fn(Text) -> Text) -> List<Effort> {
  var efforts = List<Effort>()
  for id in Set.of(visits.map(visit => visit.recorder_id)) {
    efforts.push(effort(name_of(id), visits.filter(visit => visit.recorder_id == id)))
  }

  efforts.sorted_by(it => it.label)
}

fn effort(label: Str, visits: [Visit]) -> Effort {
  Effort { label, visits: visits.size, interviews: visits.count(it => it.outcome is :completed) }
}

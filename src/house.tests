import ./poll { Poll, Settings }

pub fn new_house() -> House {
  House { location: Location { address: "Mill", directions: "" } }
}

// Adds Ann's visit at this hour, counted from a midnight, in a poll that calls all day.
pub fn knock(edit home: House, hour: Size, outcome: Outcome) {
  (at, part) = (Moment.epoch() + 1h * hour, attempts.part_of_day(hour % 24))
  all_day = Poll { settings: Settings { name: "Ferry poll", zone: "UTC", required_attempts: 3 } }
  is_attempt = all_day.would_use_attempt(home, outcome, at, part)
  home.visits.push(Visit {
    at,
    part,
    outcome,
    is_attempt,
    note: "",
    recorder_id: "ann",
    recorded_at: at,
  })
}

test "a house is given up at its last required attempt, and extra knocks don't count" {
  var mill = new_house()
  expect mill.standing(3) == :unvisited
  for hour in [9, 11, 13, 16, 33, 38] {
    knock(edit mill, hour, :nobody)
    expect mill.standing(3) == :revisit
  }

  expect mill.attempts_made().map(it => it.part) == [:morning, :afternoon]
  knock(edit mill, 42, :nobody)
  expect mill.standing(3) == :unreached and mill.standing(4) == :revisit
}

test "a second round takes every time of day again, and doesn't begin with the last" {
  var mill = new_house()
  for hour in [9, 13, 18] { knock(edit mill, hour, :nobody) }

  // From the second day on: each knock's hour, and the attempts that are used after it.
  for (hour, used) in [
    (24 + 20, 3),  // The first round ended in the evening.
    (48 + 11, 4),
    (48 + 12, 4),  // It's the afternoon, but only an hour later.
    (48 + 18, 5),
    (72 + 9, 5),  // This round has had its morning.
    (72 + 18, 5),
    (96 + 16, 6),
  ] {
    knock(edit mill, hour, :nobody)
    expect mill.attempts_made().size == used
    for required in 4..=6 {
      expect (mill.standing(required) == :unreached) == (used >= required)
    }
  }
}

test "an interview or a refusal counts even when the house isn't due" {
  var mill = new_house()
  outcome: Outcome = each(:completed, :refused)
  knock(edit mill, 9, :nobody)
  knock(edit mill, 9, outcome)
  expect mill.standing(2).name == outcome.name and mill.attempts_made().size == 1
}

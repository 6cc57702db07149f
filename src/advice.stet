// Tells an interviewer when to go back to a house.
import time
import ../share/terms { DayPart }
import ./attempts { Attempt }
import ./village_time { VillageClock }

// The first time at which a visit would count. `not_before` is there if that's partway through.
pub data Opening { is_tomorrow: Bool, part: DayPart, not_before: time.TimeOfDay? = none }

// `parts` has every time of day that would do. `wait_for` is none if the house is due now.
pub data Advice { parts: List<DayPart>, wait_for: Opening? }

pub fn advise(made: [Attempt], clock: VillageClock, now: Moment) -> Advice {
  is_due = attempts.is_due(made, now, clock.part_at(now))
  Advice {
    parts: attempts.parts_to_try(made),
    wait_for: if is_due { none } else { next_opening(made, clock, now) },
  }
}

fn next_opening(made: [Attempt], clock: VillageClock, now: Moment) -> Opening {
  earliest = max(now, up_to_the_minute(attempts.rests_until(made) else now))
  (parts, part, local) =
    (attempts.parts_to_try(made), clock.part_at(earliest), clock.time_at(earliest))
  is_tomorrow = local.date != clock.time_at(now).date
  if parts.has(part) { return Opening { is_tomorrow, part, not_before: local.time } }

  match parts.first_where(it => Int(it) > Int(part)) {
    some(later) => Opening { is_tomorrow, part: later }
    none => Opening { is_tomorrow: true, part: parts[0] }
  }
}

// Someone who knocks at the minute that's shown mustn't be a few seconds early.
fn up_to_the_minute(at: Moment) -> Moment { Moment.from_ms(at.ms().ceil_div(60_000) * 60_000) }

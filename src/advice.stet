// Tells an interviewer when to go back to a house.
import time
import ../share/calling_hours { CallingHours }
import ../share/terms { DayPart }
import ./attempts { Attempt }
import ./village_time { VillageClock, VillageTime }

// The first time at which a visit would count. `not_before` is there if that's partway through.
pub data Opening { is_tomorrow: Bool, part: DayPart, not_before: time.TimeOfDay? = none }

// `parts` has every time of day that would do. `wait_for` is none if the house is due now.
pub data Advice { parts: List<DayPart>, wait_for: Opening? }

pub fn advise(made: [Attempt], hours: CallingHours, clock: VillageClock, now: Moment) -> Advice {
  is_due = hours.include(clock.hour_at(now)) and attempts.is_due(made, now, clock.part_at(now))
  Advice {
    parts: attempts.parts_to_try(made),
    wait_for: if is_due { none } else { next_opening(made, hours, clock, now) },
  }
}

fn next_opening(made: [Attempt], hours: CallingHours, clock: VillageClock, now: Moment) -> Opening {
  earliest = max(now, up_to_the_minute(attempts.rests_until(made) else now))
  (parts, part, local) =
    (attempts.parts_to_try(made), clock.part_at(earliest), clock.time_at(earliest))
  is_tomorrow = local.date != clock.time_at(now).date
  if parts.has(part) and hours.include(local.time.hour) {
    return Opening { is_tomorrow, part, not_before: local.time }
  }

  // The calling hours start in the morning and end in the evening, so only a morning starts late.
  is_early = local.time.hour < hours.start
  var opening = match parts.first_where(it => is_early or Int(it) > Int(part)) {
    some(later) => Opening { is_tomorrow, part: later }
    none => Opening { is_tomorrow: true, part: parts[0] }
  }

  if opening.part is :morning and hours.start > 0 {
    opening.not_before = start_of_hours(hours, clock, now, opening.is_tomorrow)
  }

  opening
}

// The clocks may skip the first hour, on the day when they go forward.
fn start_of_hours(
  hours: CallingHours,
  clock: VillageClock,
  now: Moment,
  is_tomorrow: Bool,
) -> time.TimeOfDay {
  today = clock.time_at(now).date
  date = today.plus_days(if is_tomorrow { 1 } else { 0 }) else panic("the calendar has ended")
  start = time.TimeOfDay { hour: hours.start, minute: 0, second: 0, ms: 0 }
  clock.time_at(clock.moment_of(VillageTime { date, time: start })).time
}

// Someone who knocks at the minute that's shown mustn't be a few seconds early.
fn up_to_the_minute(at: Moment) -> Moment { Moment.from_ms(at.ms().ceil_div(60_000) * 60_000) }

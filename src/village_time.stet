// The time on the village's clocks, which may not be the server's or the coordinator's.
import time
import tzdata
import zone { Zone }
import ../share/terms { DayPart }
import ./attempts

pub data VillageTime { date: time.Date, time: time.TimeOfDay }

pub type VillageClock { zone: Zone }

pub fn VillageClock.new(zone_name: Str) -> VillageClock {
  VillageClock { zone: tzdata.load(zone_name) else panic("a zone is checked when it's saved") }
}

// This leaves out the seconds, so that a screen which shows the time only changes once a minute.
pub fn VillageClock.time_at(self, at: Moment) -> VillageTime {
  local = @zone.to_local(at)
  VillageTime { date: local.date, time: time.TimeOfDay { ..local.time, second: 0, ms: 0 } }
}

pub fn VillageClock.hour_at(self, at: Moment) -> time.Hour {
  // The rules call this too, so only its own claim would notice a mistake in it.
  spec seconds = at.ms().floor_div(1000) + @zone.offset_at(at).seconds
  claim if is_on_calendar(at) { result == seconds.floor_div(3600).floor_mod(24) }

  @time_at(at).time.hour
}

pub fn VillageClock.part_at(self, at: Moment) -> DayPart {
  // The rules call this too, so only its own claim would notice a mistake in it.
  spec seconds = at.ms().floor_div(1000) + @zone.offset_at(at).seconds
  spec hour = seconds.floor_div(3600).floor_mod(24)
  claim if is_on_calendar(at) {
    (result is :morning) == (hour < 12) and (result is :evening) == (hour >= 17)
  }

  attempts.part_of_day(@hour_at(at))
}

// From 1970 to late 9999.
spec fn is_on_calendar(at: Moment) -> Bool { 0 <= at.ms() <= time.max_millis - 30 * 86_400_000 }

// When the clocks change, a time that they repeat is taken the first time, and one that they skip
// moves forward.
pub fn VillageClock.moment_of(self, shown: VillageTime) -> Moment {
  match @zone.to_moment(zone.LocalTime { date: shown.date, time: shown.time }) {
    :unique(at) | :ambiguous(at, _) | :skipped(_, at) => at
  }
}

// A typed time has no seconds, so it's taken to follow any of these events that are in its minute.
pub fn VillageClock.latest_in_minute(self, typed: VillageTime, events: [Moment?]) -> Moment {
  spec start = @moment_of(typed)
  claim result >= start and @time_at(result) == @time_at(start)
  claim result == start or events.has(some(result))
  claim every event in events {
    if event is some(then) and @time_at(then) == @time_at(start) { result >= then }
  }

  var at = @moment_of(typed)
  minute = @time_at(at)
  for event in events {
    if event is some(then) and @time_at(then) == minute { at = max(at, then) }
  }

  at
}

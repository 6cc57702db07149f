// The time on the village's clocks, which may not be the server's or the coordinator's.
import time
import tzdata
import zone { Zone }
import ../share/terms { DayPart }
import ./attempts

pub data VillageTime { date: time.Date, time: time.TimeOfDay }

pub type VillageClock { zone: Zone }

pub fn VillageClock.new(zone_name: Str) -> VillageClock {
  VillageClock { zone: tzdata.load(zone_name) else panic("a zone is checked when it's saved") }
}

// This leaves out the seconds, so that a screen which shows the time only changes once a minute.
pub fn VillageClock.time_at(self, at: Moment) -> VillageTime {
  local = @zone.to_local(at)
  VillageTime { date: local.date, time: time.TimeOfDay { ..local.time, second: 0, ms: 0 } }
}

pub fn VillageClock.part_at(self, at: Moment) -> DayPart {
  attempts.part_of_day(@time_at(at).time.hour)
}

// When the clocks change, a time that they repeat is taken the first time, and one that they skip
// moves forward.
pub fn VillageClock.moment_of(self, shown: VillageTime) -> Moment {
  match @zone.to_moment(zone.LocalTime { date: shown.date, time: shown.time }) {
    :unique(at) | :ambiguous(at, _) | :skipped(_, at) => at
  }
}

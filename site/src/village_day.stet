// Tells the village's day on a phone that may have no signal, and whose own clock may be wrong.
import locale
import time
import ../../src/village_time { VillageTime }

// What the server last said that the village's clocks showed, and when that was by this phone's.
pub data ClockReading { shown: VillageTime, zone: Text, read_at: Moment }

// `at` is by the phone's clock. Returns none if it could be on more than one day.
pub fn ClockReading.day_at(self, at: Moment) -> time.Date? {
  minute = try locale.moment_at(@shown.date, @shown.time, zone: @zone)
  (earliest, latest) = true_time_range(minute, @read_at, at)
  day = try locale.local_date(earliest, zone: @zone)
  if locale.local_date(latest, zone: @zone) == day { day } else { none }
}

// A phone that's ahead of the server's minute may be right, since Back can bring up an old screen.
// One that's behind it is slow, and then all that isn't known is the seconds of that minute.
fn true_time_range(minute: Moment, read_at: Moment, at: Moment) -> (Moment, Moment) {
  earliest = minute + (at - read_at)
  (earliest, if read_at >= minute { at } else { earliest + 1m })
}

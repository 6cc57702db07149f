fn utc(text: Str) -> Moment { time.parse("{text}:00Z") else panic("no such time") }

fn shown(month: Int, day: Int, hour: Int, minute: Int) -> VillageTime {
  date = time.Date.parse("2027-{month.zero_pad(2)}-{day.zero_pad(2)}") else panic("no such day")
  VillageTime { date, time: time.TimeOfDay.of(hour, minute, 0) else panic("no such time") }
}

test "the times of day follow the village's clocks, in summer and in winter" {
  (zone_name, boundary, before, after) = each(
    ("Europe/Berlin", "2027-01-15T11:00", DayPart.morning, DayPart.afternoon),
    ("Europe/Berlin", "2027-07-15T10:00", :morning, :afternoon),
    ("Asia/Kathmandu", "2027-01-15T11:15", :afternoon, :evening),
    ("America/Belem", "2027-01-15T03:00", :evening, :morning),
  )
  clock = VillageClock(zone_name)
  expect (clock.part_at(utc(boundary) - 1ms), clock.part_at(utc(boundary))) == (before, after)
}

test "a time that the clocks repeat is the first, and one that they skip moves forward" {
  berlin = VillageClock("Europe/Berlin")
  expect berlin.moment_of(shown(10, 31, 2, 30)) == utc("2027-10-31T00:30")
  expect berlin.time_at(utc("2027-10-31T01:30")) == shown(10, 31, 2, 30)
  expect berlin.time_at(berlin.moment_of(shown(3, 28, 2, 30))) == shown(3, 28, 3, 30)
}

test "a typed time follows an event that the clocks showed in its minute, even as they change" {
  berlin = VillageClock("Europe/Berlin")
  (typed, event) = each(
    (shown(10, 31, 2, 30), utc("2027-10-31T00:30")),
    (shown(10, 31, 2, 30), utc("2027-10-31T01:30")),
    (shown(3, 28, 2, 30), utc("2027-03-28T01:30")),
  )
  events: List<Moment?> = [event + 10s, event + 59_999ms, none, event + 20s, event + 1m]
  expect berlin.latest_in_minute(typed, events) == event + 59_999ms
  expect berlin.latest_in_minute(typed, [event - 1ms, event + 1m]) == berlin.moment_of(typed)
}

import test_tabs { css }
import server/scenarios { becomes_true, wait }
import ../share/calling_hours { daytime, whole_day }
import ./house { Location }
import ./main { play }
import ./village { daytime_village, march, started_village }
import ./visits { Report }

fn at(hour: Size, minute: Size = 0) -> Moment { Moment.epoch() + 1h * hour + 1m * minute }

fn wait_after(tried: [Moment], now: Moment, hours: CallingHours = whole_day) -> Opening? {
  clock = VillageClock("UTC")
  advise(tried.map(it => Attempt { at: it, part: clock.part_at(it) }), hours, clock, now).wait_for
}

test "a house is next due at another time of day, after its rest" {
  expect wait_after([at(8)], at(9)) == Opening { is_tomorrow: false, part: :afternoon }
  expect wait_after([at(8)], at(12)) is none
  expect wait_after([at(11, minute: 30) + 20s], at(12))
    == Opening { is_tomorrow: false, part: :afternoon, not_before: time.TimeOfDay.of(13, 31, 0) }
  expect wait_after([at(8), at(18)], at(19)) == Opening { is_tomorrow: true, part: :afternoon }
  expect wait_after([at(8), at(23)], at(23)) == Opening { is_tomorrow: true, part: :afternoon }
  expect wait_after([at(8), at(13)], at(24 * 400)) == Opening { is_tomorrow: false, part: :evening }
}

test "the advice waits for the calling hours, to the minute" {
  at_nine = Opening { is_tomorrow: true, part: :morning, not_before: time.TimeOfDay.of(9, 0, 0) }
  expect wait_after([], at(21) - 1ms, hours: daytime) is none
  expect wait_after([], each(at(21), at(24) - 1ms), hours: daytime) == at_nine
  expect wait_after([], each(at(24), at(33) - 1ms), hours: daytime)
    == Opening { ..at_nine, is_tomorrow: false }

  // This rest ends just as the hours do.
  expect wait_after([at(16)], at(17), hours: CallingHours { start: 9, end: 18 }) == at_nine
}

test "the advice doesn't name an hour that the clocks skip" {
  saturday_night = time.parse("2027-03-27T22:00:00+01:00") else panic("that's a time")
  hours = CallingHours { start: 2, end: 21 }
  expect advise([], hours, VillageClock("Europe/Berlin"), saturday_night).wait_for
    == Opening { is_tomorrow: true, part: :morning, not_before: time.TimeOfDay.of(3, 0, 0) }
}

fn is_due_at(made: [Attempt], hour: Size, hours: CallingHours) -> Bool {
  hours.start <= hour % 24 < hours.end
    and attempts.is_due(made, at(hour), attempts.part_of_day(hour % 24))
}

fn expect_advice(made: [Attempt], now: Size, hours: CallingHours) {
  var first = now
  while not is_due_at(made, first, hours) { first += 1 }

  advised = wait_after(made.map(it => it.at), at(now), hours: hours)
  expect (advised is none) == (first == now)
  if advised is some(opening) {
    hour = opening.not_before?.hour else [0, 12, 17][Int(opening.part)]
    expect (opening.is_tomorrow, Int(hour)) == (first / 24 > now / 24, first % 24)
  }
}

test "the advice names the first hour at which a visit would count" {
  hours = CallingHours { start: each(0..=11), end: each(18..=24) }
  for hour in 0..24 {
    expect_advice([], hour, hours)
    made = [Attempt { at: at(hour), part: attempts.part_of_day(hour) }]
    for delay in 0..26 { expect_advice(made, hour + delay, hours) }
  }
}

test "the advice is as exact for the later attempts, up to the sixth" {
  hours = each(whole_day, daytime, CallingHours { start: 11, end: 18 })
  var made = List<Attempt>(), latest = 0
  for gap in [8, each(5, 10), each(5, 14, 19), each(5, 14, 19, 24), each(5, 10, 19)] {
    latest += gap
    while not is_due_at(made, latest, hours) { latest += 1 }
    made.push(Attempt { at: at(latest), part: attempts.part_of_day(latest % 24) })
    for now in latest..latest + 26 { expect_advice(made, now, hours) }
  }
}

test "an interviewer's list follows the clock, and her teammates' visits"
    with scenarios, test_tabs {
  play(() => {
    village = started_village(sampled: 5, reserves: 2)
    (ann, bo) = (village.hire("ann"), village.hire("bo"))
    village.list_adults(bo, "S2", ["Ida"])
    village.record(bo, "S2", :nobody)
    village.interview(bo, "S3")
    village.wait_until(march(1, 11, 59))
    village.record(bo, "S1", :nobody)

    tab = ann.open_tab("/")
    tab.click("Ferry poll")
    expect tab.texts(css("#later h3")) == ["2 Ferry Road", "1 Ferry Road"]
    expect tab.texts(css("#later .advice"))
      == ["Return this afternoon", "Return this afternoon, from 2:00 PM"]
    expect tab.count(css("#due")) == 0

    village.record(bo, "S4", :refused)
    wait(70s)
    expect tab.texts(css(".village-clock strong")) == ["Afternoon"]
    expect tab.texts(css("#due h3")) == ["2 Ferry Road"]
      and tab.has_text(css("#due"), "Ask for Ida")
    expect tab.has_text(css("#due"), "1 of 3 attempts used")
    expect tab.texts(css("#unvisited h3")) == ["5 Ferry Road", "1 Weir Lane"]
    expect tab.is_visible("2 finished houses")

    tab.type("Find a house", "weir")
    expect tab.texts(css(".card h3")) == ["1 Weir Lane"]
    tab.click("1 Weir Lane")
    expect tab.is_visible("This reserve replaces 4 Ferry Road.")
    tab.click("4 Ferry Road")
    expect tab.is_visible("This house was replaced by 1 Weir Lane.")
  })
}

test "a house that was tried in the village's evening waits for tomorrow"
    with scenarios, test_tabs {
  play(() => {
    village = started_village(sampled: 1, reserves: 0, zone: "Asia/Dili")
    ann = village.hire("ann")
    for note in ["Dog", "At the market", ""] {
      _ = ann.send(village.recording("S1", Report { outcome: :nobody, note }))
    }

    tab = ann.open_tab("/polls/{village.id}")
    expect tab.texts(css(".village-clock")) == ["Evening in the village, 6:00 PM"]
    expect tab.texts(css(".advice")) == ["Return tomorrow morning"]
    expect tab.texts(css(".note")) == ["At the market"]
    tab.click("1 Ferry Road")
    expect tab.texts(css(".attempt")) == ["Evening", "", ""]
    expect tab.is_visible("The next attempt has to be in the morning or afternoon.")
  })
}

test "a closed poll sends nobody anywhere" with scenarios, test_tabs {
  play(() => {
    village = started_village(sampled: 2, reserves: 0)
    village.record(village.coordinator, "S1", :nobody)
    village.set_closed(true)
    tab = village.hire("ann").open_tab("/polls/{village.id}")
    expect tab.is_visible("This poll is closed, so there's nowhere left to go.")
    expect tab.count(css(".advice")) == 0 and tab.count(css("#unvisited")) == 0
  })
}

test "Find a house goes by directions, code or address, and only finds houses in play"
    with scenarios, test_tabs {
  play(() => {
    village = daytime_village()
    ann = village.hire("ann")
    directed = Location { address: "2 Ferry Road", directions: "blue door" }
    _ = village.coordinator.send(village.correcting("S2", directed))
    tab = ann.open_tab("/polls/{village.id}")
    for (search, address) in [("blue", "2 Ferry Road"), ("s3", "3 Ferry Road")] {
      tab.type("Find a house", search)
      expect tab.texts(css(".card h3")) == [address]
    }

    tab.type("Find a house", "Weir")
    expect tab.is_visible("No house in play matches that.") and tab.count(css(".card")) == 0
    village.record(ann, "S1", :refused)
    expect becomes_true(10s, () => tab.texts(css(".card h3")) == ["1 Weir Lane"])
  })
}

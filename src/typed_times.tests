// Scenes in which visits are entered later, with the times that they were made.
import calls { Seen }
import random
import test_tabs { css }
import server/scenarios { TestClient, wait }
import ../share/terms { Outcome }
import ./main { play }
import ./sample
import ./tallies { Rate }
import ./village {
  Village, before_draw, before_fieldwork, before_latest, before_opening, daytime_village,
  list_by_form, made_at, march, record_earlier_by_form, started_village, was_closed,
}
import ./visits { Receipt, Report }

with scenarios

test "an earlier visit goes by the village's clocks, and has to fit the house's history" {
  play(() => {
    // Fieldwork starts at 06:00 in Belém.
    village = started_village(sampled: 1, reserves: 0, attempts: 4, zone: "America/Belem")
    ann = village.hire("ann")
    village.wait_until(march(1, 18, 0))
    _ = ann.send(village.recording("S1", made_at(:nobody, 11, 0)))
    for (hour, reason) in [(5, "before fieldwork"), (10, "latest visit"), (19, "hasn't come yet")] {
      expect ann.send(village.recording("S1", made_at(:nobody, hour, 0))) fails e
        and e.message.contains(reason)
    }

    expect ann.send(village.recording("S1", made_at(:nobody, 12, 0))) == :unanswered(false)
    expect village.record(ann, "S1", :nobody) == :unanswered(true)
    expect village.house("S1").visits.map(it => (it.part, it.was_recorded_later))
      == [(:morning, true), (:afternoon, true), (:evening, false)]
  })
}

test "a typed time may be in the minute of the latest visit, or of its reserve's opening" {
  play(() => {
    village = daytime_village()
    ann = village.hire("ann")
    village.wait_until(march(1, 10, 0))
    wait(10s)
    village.list_adults(ann, "S2", ["Ida", "Joel"])
    wait(10s)
    for code in ["S1", "S2"] { village.record(ann, code, :nobody) }
    village.record(ann, "S3", :refused)
    village.wait_until(march(1, 11, 0))

    for (code, outcome, reason, receipt) in [
      ("S1", Outcome.refused, before_latest, Receipt.replaced("2 Weir Lane")),
      ("S2", Outcome.completed, before_draw, Receipt.completed),
      ("R1", Outcome.nobody, before_opening, Receipt.unanswered(true)),
    ] {
      expect ann.send(village.recording(code, made_at(outcome, 9, 59))) fails e
        and e.message == reason
      expect ann.send(village.recording(code, made_at(outcome, 10, 0))) == receipt
      expect village.house(code).visits.all(it => it.at == march(1, 10, 0))
    }

    expect village.house("S1").visits.map(it => it.outcome) == [:nobody, :refused]
    expect village.house("R1").summary.attempts == [:morning]
    expect village.response_rate() == Rate { completed: 1, houses: 5 }
  })
}

test "a typed time may be in the minute when fieldwork started" {
  play(() => {
    wait(40s)
    village = daytime_village()
    ann = village.hire("ann")
    village.wait_until(march(1, 10, 0))
    expect ann.send(village.recording("S1", made_at(:nobody, 8, 59))) fails e
      and e.message == before_fieldwork
    for is_attempt in [true, false] {
      expect ann.send(village.recording("S1", made_at(:nobody, 9, 0))) == :unanswered(is_attempt)
    }

    expect village.house("S1").summary.attempts == [:morning]
  })
}

// ## The draw

test "an interview from before the draw is refused, and the draw stands" with test_tabs {
  play(() => {
    village = started_village(sampled: 3, reserves: 2)
    village.wait_until(march(1, 18, 0))
    tab = village.open_house(village.hire("ann"), "S1")
    list_by_form(tab, ["Ida", "Joel", "Kit"])
    resident = village.house("S1").summary.resident else panic("nobody was drawn")
    record_earlier_by_form(tab, "Completed", "10:00")
    expect tab.is_visible(before_draw)

    tab.reload()
    expect tab.texts(css(".standing")) == ["Not visited"] and tab.count(css(".visits li")) == 0
    expect tab.texts(css(".resident")) == [resident]
    expect village.response_rate() == Rate { completed: 0, houses: 3 }
  })
}

test "an interview may be in the minute of the draw, but not the one before" {
  play(() => {
    village = started_village(sampled: 3, reserves: 2)
    ann = village.hire("ann")
    village.wait_until(march(1, 14, 0))
    wait(30s)
    village.list_adults(ann, "S1", ["Ida", "Joel", "Kit"])
    village.wait_until(march(1, 18, 0))
    expect ann.send(village.recording("S1", made_at(:completed, 13, 59))) fails e
      and e.message == before_draw
    expect ann.send(village.recording("S1", made_at(:completed, 14, 0))) == :completed
    expect village.response_rate() == Rate { completed: 1, houses: 3 }
  })
}

test "a refusal or an unanswered visit may be from before the draw" {
  play(() => {
    village = started_village(sampled: 3, reserves: 2)
    ann = village.hire("ann")
    village.wait_until(march(1, 14, 0))
    village.list_adults(ann, "S1", ["Ida", "Joel", "Kit"])
    village.wait_until(march(1, 18, 0))
    expect ann.send(village.recording("S1", made_at(:nobody, 10, 0))) == :unanswered(true)
    expect village.house("S1").summary.attempts == [:morning]
    expect ann.send(village.recording("S1", made_at(:refused, 11, 0))) == :replaced("1 Weir Lane")
    expect village.codes_in_play() == ["S1", "S2", "S3", "R1"]
  })
}

test "an interview has to follow the draw, whoever drew and whoever records it" {
  play(() => {
    village = started_village(sampled: 3, reserves: 2)
    (ann, bo) = (village.hire("ann"), village.hire("bo"))
    village.wait_until(march(1, 14, 0))
    village.list_adults(bo, "S1", ["Ida", "Joel", "Kit"])
    village.wait_until(march(1, 14, 30))
    expect village.record(ann, "S1", :completed) == :completed
    ann.send(village.taking_back("S1"))
    expect village.coordinator.send(village.recording("S1", made_at(:completed, 13, 0))) fails e
      and e.message == before_draw
  })
}

test "the minute of the draw will do, even if the reserve opened and was knocked at in it" {
  play(() => {
    village = started_village(sampled: 1, reserves: 1, zone: "America/Belem")
    ann = village.hire("ann")
    village.wait_until(march(1, 11, 0))
    wait(10s)
    village.record(ann, "S1", :refused)
    village.record(ann, "R1", :nobody)
    wait(20s)
    village.list_adults(ann, "R1", ["Ida", "Joel"])
    village.wait_until(march(1, 15, 0))

    // This is before the latest visit too, but taking that back wouldn't help.
    expect ann.send(village.recording("R1", made_at(:completed, 10, 59))) fails e
      and e.message == before_draw
    expect ann.send(village.recording("R1", made_at(:completed, 11, 0))) == :completed
  })
}

// ## A reserve's opening

test "a reserve can't have been visited before the house that it replaces was given up" {
  play(() => {
    village = started_village(sampled: 1, reserves: 1)
    ann = village.hire("ann")
    village.wait_until(march(1, 11, 30))
    village.record(ann, "S1", :refused)
    village.wait_until(march(1, 12, 30))
    expect ann.send(village.recording("R1", made_at(:nobody, 11, 0))) fails e
      and e.message == before_opening
    expect ann.send(village.recording("R1", made_at(:nobody, 12, 0))) == :unanswered(true)
  })
}

test "a reserve that's added late takes no visit from before it was added" {
  play(() => {
    village = started_village(sampled: 3, reserves: 0)
    ann = village.hire("ann")
    village.wait_until(march(1, 9, 30))
    village.record(ann, "S1", :refused)
    village.wait_until(march(1, 21, 0))
    village.coordinator.send(Server.sample.add(village.id, :reserve, "1 Weir Lane\n2 Weir Lane"))
    village.wait_until(march(1, 21, 30))
    for report in [made_at(:nobody, 10, 0), made_at(:nobody, 20, 59)] {
      expect ann.send(village.recording("R1", report)) fails e and e.message == before_opening
    }

    expect ann.send(village.recording("R1", made_at(:nobody, 21, 1))) == :unanswered(true)
    expect village.house("R1").summary.attempts == [:evening]
    expect village.codes_in_play() == ["S1", "S2", "S3", "R1"]
    expect village.response_rate() == Rate { completed: 0, houses: 4 }
  })
}

test "a reserve that's added before it's needed opens when a house is given up" {
  play(() => {
    village = started_village(sampled: 3, reserves: 0)
    ann = village.hire("ann")
    village.wait_until(march(1, 10, 0))
    village.coordinator.send(Server.sample.add(village.id, :reserve, "1 Weir Lane"))
    village.wait_until(march(1, 14, 0))
    village.record(ann, "S1", :refused)
    village.wait_until(march(1, 18, 0))
    expect ann.send(village.recording("R1", made_at(:nobody, 13, 0))) fails e
      and e.message == before_opening
    expect ann.send(village.recording("R1", made_at(:nobody, 14, 1))) == :unanswered(true)
    expect village.house("R1").summary.attempts == [:afternoon]
  })
}

test "a knock in the minute when its reserve was added rests from the second of that addition" {
  play(() => {
    village = daytime_village()
    ann = village.hire("ann")
    village.wait_until(march(1, 9, 30))
    for code in ["S1", "S2", "S3"] { village.record(ann, code, :refused) }
    village.wait_until(march(1, 10, 0))
    wait(30s)
    village.coordinator.send(Server.sample.add(village.id, :reserve, "3 Weir Lane"))
    village.wait_until(march(1, 13, 0))

    expect ann.send(village.recording("R3", made_at(:nobody, 9, 59))) fails e
      and e.message == before_opening
    expect ann.send(village.recording("R3", made_at(:nobody, 10, 0))) == :unanswered(true)
    expect ann.send(village.recording("R3", made_at(:nobody, 12, 0))) == :unanswered(false)
    expect ann.send(village.recording("R3", made_at(:nobody, 12, 1))) == :unanswered(true)
    expect village.house("R3").summary.attempts == [:morning, :afternoon]
  })
}

// ## Entering visits out of order

test "a knock from before the latest is refused, until they're entered in order" with test_tabs {
  play(() => {
    village = started_village(sampled: 3, reserves: 2)
    ann = village.hire("ann")
    village.wait_until(march(1, 14, 0))
    village.record(ann, "S2", :nobody)
    village.wait_until(march(1, 18, 0))
    tab = village.open_house(ann, "S2")
    record_earlier_by_form(tab, "Nobody available", "10:00")
    expect tab.is_visible(before_latest)
    expect village.house("S2").visits.size == 1 and tab.is_visible("1 of 3 attempts used")

    tab.click("Take back")
    tab.click("Take it back")
    record_earlier_by_form(tab, "Nobody available", "10:00")
    record_earlier_by_form(tab, "Nobody available", "14:00")
    expect tab.is_visible("2 of 3 attempts used") and tab.is_visible("Due now")
    expect tab.texts(css(".attempt.used")) == ["Morning", "Afternoon"]
    expect village.codes_in_play() == ["S1", "S2", "S3"]
  })
}

// Enters S2's knocks in the order given, and does as the app says whenever it turns one down.
fn enter_as_advised(village: Village, person: TestClient, hours: [Int]) {
  for i, hour in hours {
    _ = person.send(village.recording("S2", made_at(:nobody, hour, 0))) catch e {
      // If the advice changes, have her follow the new advice here.
      expect e.message == before_latest
      again = hours[..=i].filter(it => it >= hour).sorted()
      for _ in again[1..] { person.send(village.taking_back("S2")) }
      for it in again {
        _ = person.send(village.recording("S2", made_at(:nobody, it, 0)))
      }
    }
  }
}

test "whoever follows the app's advice ends up with the record that she'd have made at the door" {
  set_time_limit(2m)
  seed = each(1..=8)
  play(() => {
    var dice = random.new(u64(seed)), hours = List.filled_by(11, i => 10 + Int(i))
    dice.shuffle(edit hours)
    hours.truncate(2 + dice.below(4))

    // She knocks at two houses each time, but only has a signal at S1.
    village = started_village(sampled: 2, reserves: 2, attempts: 4)
    ann = village.hire("ann")
    for hour in 10..=21 {
      village.wait_until(march(1, hour, 0))
      if hours.has(hour) {
        _ = ann.send(village.recording("S1", made_at(:nobody, hour, 0)))
      }
    }

    enter_as_advised(village, ann, hours)
    expect village.house("S2").visits.map(it => (it.at, it.part, it.is_attempt))
      == village.house("S1").visits.map(it => (it.at, it.part, it.is_attempt))
  })
}

// ## Which refusal comes first

// What a typed hour should be told at 8:30 PM, at a reserve that opened at 11:30 AM.
fn expected_refusal(outcome: Outcome, hour: Int, drawn_hour: Int, latest_hour: Int) -> Str? {
  if outcome is :completed and hour < drawn_hour { return before_draw }
  match hour {
    0..=8 => before_fieldwork
    9..=11 => before_opening
    12..=20 => if hour < latest_hour { before_latest } else { none }
    else => "That time hasn't come yet in the village."
  }
}

test "a visit is saved at the time that's typed, or else is told why not and changes nothing" {
  set_time_limit(2m)
  (drawn_hour, latest_hour) = each((14, 17), (17, 14))
  play(() => {
    village = started_village(sampled: 1, reserves: 2, attempts: 2)
    ann = village.hire("ann")
    village.wait_until(march(1, 11, 30))
    village.record(ann, "S1", :refused)
    for hour in 12..=20 {
      village.wait_until(march(1, hour, 0))
      if hour == drawn_hour { village.list_adults(ann, "R1", ["Ida", "Joel"]) }
      if hour == latest_hour {
        _ = ann.send(village.recording("R1", made_at(:nobody, hour, 0)))
      }
    }

    village.wait_until(march(1, 20, 30))
    (before, house_id) = (village.house("R1"), village.id_of("R1"))
    for outcome in Outcome.all {
      for hour in [8, 11, 13, 14, 16, 17, 20, 21] {
        report = Report { ..made_at(outcome, hour, 0), agreed: march(2, 18, 0) }
        if expected_refusal(outcome, hour, drawn_hour, latest_hour) is some(reason) {
          expect ann.send(village.recording("R1", report)) fails e and e.message == reason
        } else {
          // She never agrees to give the house up, and takes back whatever is saved.
          call = Server.visits.record(village.id, house_id, Seen.of(before.visits), report, false)
          if ann.send(call) is not :unconfirmed {
            expect village.house("R1").visits.last()?.at == report.earlier
            ann.send(village.taking_back("R1"))
          }
        }

        expect village.house("R1") == before and village.codes_in_play() == ["S1", "R1"]
      }
    }
  })
}

test "a visit from a closed spell is first told of a missing draw, a later one or a later opening" {
  play(() => {
    village = daytime_village()
    ann = village.hire("ann")
    village.wait_until(march(1, 10, 0))
    village.set_closed(true)
    village.wait_until(march(1, 11, 0))
    village.set_closed(false)
    village.wait_until(march(1, 11, 30))
    village.list_adults(ann, "S1", ["Ida", "Joel"])
    village.record(ann, "S2", :refused)
    village.wait_until(march(1, 12, 0))

    not_listed = "List the adults first, so that the app can draw whom to interview."
    for (code, outcome, reason) in [
      ("S1", Outcome.completed, before_draw),
      ("R1", Outcome.nobody, before_opening),
      ("S1", Outcome.nobody, was_closed),
      ("S3", Outcome.completed, not_listed),
    ] {
      expect ann.send(village.recording(code, made_at(outcome, 10, 30))) fails e
        and e.message == reason
      expect village.house(code).visits.is_empty()
    }
  })
}

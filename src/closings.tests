// Scenes in which a poll is closed and reopened.
import test_tabs { css }
import server/scenarios { becomes_true, kill, start, wait }
import ../share/terms { Outcome }
import ./main { play }
import ./sample
import ./tallies { Rate }
import ./village { Village, made_at, march, started_village, was_closed }
import ./visits { Report }

with scenarios

const is_closed_now = "This poll is closed. Reopen it to add reserves."

test "no visit is from a closed spell, though the minutes of closing and reopening will do" {
  play(() => {
    village = started_village(sampled: 3, reserves: 0)
    ann = village.hire("ann")
    village.wait_until(march(1, 12, 0))
    wait(30s)
    village.set_closed(true)
    village.wait_until(march(1, 16, 0))
    village.set_closed(false)
    village.wait_until(march(1, 18, 0))
    for report in [made_at(:refused, 12, 1), made_at(:refused, 15, 59)] {
      expect ann.send(village.recording("S1", report)) fails e and e.message == was_closed
    }

    for (code, hour) in [("S1", 11), ("S2", 12), ("S3", 16)] {
      expect ann.send(village.recording(code, made_at(:nobody, hour, 0))) == :unanswered(true)
      house = village.house(code)
      expect house.visits.size == 1 and house.summary.attempts.size == 1
    }
  })
}

test "each closed spell is remembered after a restart" {
  play(() => {
    village = started_village(sampled: 3, reserves: 0)
    ann = village.hire("ann")
    village.wait_until(march(1, 9, 30))
    village.list_adults(ann, "S1", ["Ida", "Joel"])
    for hour in [10, 14] {
      village.wait_until(march(1, hour, 0))
      village.set_closed(true)
      village.wait_until(march(1, hour + 1, 0))
      village.set_closed(false)
    }

    kill()
    start([])
    village.wait_until(march(1, 18, 0))
    for hour in [10, 14] {
      expect ann.send(village.recording("S1", made_at(:completed, hour, 30))) fails e
        and e.message == was_closed
    }

    expect ann.send(village.recording("S1", made_at(:completed, 13, 0))) == :completed
    expect village.response_rate() == Rate { completed: 1, houses: 3 }
  })
}

test "closing or reopening a poll twice doesn't move its spell, in the village's time" {
  outcome: Outcome = each(Outcome.all)
  play(() => {
    // It's closed from 7 until 9 AM in Belém, and each button is pressed again an hour later.
    village = started_village(sampled: 1, reserves: 0, zone: "America/Belem")
    ann = village.hire("ann")
    village.list_adults(ann, "S1", ["Ida"])
    for (hour, is_closed) in [(7, true), (8, true), (9, false), (10, false)] {
      village.wait_until(march(1, hour, 0))
      village.set_closed(is_closed)
    }

    // She isn't told to take this knock back, which wouldn't help.
    village.record(ann, "S1", :nobody)
    expect ann.send(village.recording("S1", made_at(outcome, 7, 30))) fails e
      and e.message == was_closed
    ann.send(village.taking_back("S1"))
    report = Report { ..made_at(outcome, 9, 30), agreed: march(2, 18, 0) }
    expect ann.send(village.recording("S1", report)) succeeds
  })
}

// S1 is completed, and S2 has refused with no reserve to replace it.
fn village_short_of_a_reserve() -> Village {
  village = started_village(sampled: 3, reserves: 0)
  ann = village.hire("ann")
  village.interview(ann, "S1")
  village.record(ann, "S2", :refused)
  village
}

test "a closed poll takes no reserve, even from a screen that's out of date" with test_tabs {
  play(() => {
    village = village_short_of_a_reserve()
    tab = village.coordinator.open_tab("/polls/{village.id}/setup")
    tab.type("New reserves", "1 Weir Lane")
    village.set_closed(true)
    tab.click("Add reserves")
    expect village.response_rate() == Rate { completed: 1, houses: 3 }
    expect tab.is_visible(is_closed_now) and village.plan().reserves.is_empty()

    adding = Server.sample.add(village.id, :reserve, "1 Weir Lane")
    expect village.coordinator.send(adding) fails e and e.message == is_closed_now
    village.set_closed(false)
    village.coordinator.send(adding)
    expect village.codes_in_play() == ["S1", "S2", "S3", "R1"]
    expect village.response_rate() == Rate { completed: 1, houses: 4 }
  })
}

test "Progress and Setup only offer more reserves while the poll is open" with test_tabs {
  play(() => {
    village = village_short_of_a_reserve()
    progress = village.coordinator.open_tab("/polls/{village.id}/progress")
    setup = village.coordinator.open_tab("/polls/{village.id}/setup")
    for (button, is_open) in [("Close the poll", false), ("Reopen the poll", true)] {
      setup.click(button)
      expect becomes_true(10s, () => progress.is_visible("Add more reserves") == is_open)
      expect progress.has_text(css("main"), "1 house has no replacement.")
      expect progress.texts(css(".headline dd")) == ["33.3%", "1 of 3 in play"]
      expect setup.is_visible("Add reserves") == is_open
      expect setup.is_visible(is_closed_now) == not is_open
    }
  })
}

// Scenes at a house that has reached its 100 visits.
import calls { Seen }
import server/scenarios
import ../share/terms { Outcome }
import ./house { Remark }
import ./main { play }
import ./tallies { Rate }
import ./village {
  daytime_village, house_is_full, march, no_fourth, started_village, visits_changed,
}
import ./visits { Report }

with scenarios

test "a house with 100 visits takes no more idle knocks, but an attempt and an interview" {
  play(() => {
    village = started_village(sampled: 3, reserves: 0)
    ann = village.hire("ann")
    for knocks in 0..100 {
      expect village.record(ann, "S1", :nobody) == :unanswered(knocks == 0)
    }

    village.wait_until(march(1, 11, 0))
    expect village.record(ann, "S1", :nobody) fails e and e.message == house_is_full
    village.wait_until(march(1, 13, 0))
    expect village.record(ann, "S1", :nobody) == :unanswered(true)
    expect village.house("S1").summary.attempts == [:morning, :afternoon]
    village.interview(ann, "S1")
    expect village.house("S1").visits.size == 102
    expect village.response_rate() == Rate { completed: 1, houses: 3 }
  })
}

test "a house with 100 visits takes no appointment" {
  play(() => {
    village = daytime_village()
    ann = village.hire("ann")
    village.wait_until(march(1, 11, 0))
    for _ in 0..100 { village.record(ann, "S2", :nobody) }
    expect village.appoint(ann, "S2", march(2, 18, 0)) fails e and e.message == house_is_full
  })
}

test "an appointment is told of the 100 visits first, and then of the three appointments" {
  play(() => {
    village = daytime_village()
    ann = village.hire("ann")
    for _ in 0..3 { village.appoint(ann, "S1", march(2, 18, 0)) }
    for _ in 0..97 { village.record(ann, "S1", :nobody) }
    expect village.appoint(ann, "S1", none) fails e and e.message == house_is_full
    ann.send(village.taking_back("S1"))
    expect village.appoint(ann, "S1", none) fails e and e.message == no_fourth
  })
}

test "a house whose 100th visit made an appointment can still be given up" {
  play(() => {
    village = daytime_village()
    ann = village.hire("ann")
    for _ in 0..99 { village.record(ann, "S1", :nobody) }
    village.appoint(ann, "S1", march(1, 10, 0))

    // Its morning has been tried, so this would only end the appointment.
    village.wait_until(march(1, 11, 30))
    expect village.record(ann, "S1", :nobody) fails e and e.message == house_is_full
    expect village.agreed_at("S1") == march(1, 10, 0)
    village.wait_until(march(1, 12, 0))
    expect village.record(ann, "S1", :nobody) == :unanswered(true)
    village.wait_until(march(1, 17, 0))
    expect village.record(ann, "S1", :nobody) == :replaced("1 Weir Lane")
  })
}

// ## The largest requests

// JSON writes this character in six bytes.
const widest_note: Remark = "\u{1}".repeat(300)

test "the fullest house, with the longest notes, can be finished in each way" {
  set_time_limit(2m)
  ending: Outcome = each(:completed, :refused, :nobody)
  play(() => {
    village = started_village(sampled: 1, reserves: 0, attempts: 6)
    (ann, knock) = (village.hire("ann"), Report { outcome: :nobody, note: widest_note })
    village.list_adults(ann, "S1", ["Ida"])
    for _ in 0..100 { _ = ann.send(village.recording("S1", knock)) }
    for (day, hour) in [(1, 14), (1, 19), (2, 9), (2, 14)] {
      village.wait_until(march(day, hour, 0))
      expect ann.send(village.recording("S1", knock)) == :unanswered(true)
      expect ann.send(village.recording("S1", knock)) fails e and e.message == house_is_full
    }

    village.wait_until(march(2, 19, 0))
    _ = ann.send(village.recording("S1", Report { ..knock, outcome: ending }))
    house = village.house("S1")
    expect house.visits.size == 105 and not house.takes_visits
  })
}

// The first release saved visits until the list that's sent back with each was too large to send.
test "the visits of a house that the first release let jam can still be sent" {
  play(() => {
    village = started_village(sampled: 1, reserves: 0)
    (ann, id) = (village.hire("ann"), village.id_of("S1"))
    _ = ann.send(village.recording("S1", Report { outcome: :nobody, note: widest_note }))
    seen = Seen.of(List.filled(1_100, village.house("S1").visits[0]))
    expect ann.send(
      Server.visits.record(village.id, id, seen, Report { outcome: :refused }, true)
    ) fails e and e.message == visits_changed
    expect ann.send(Server.visits.take_back(village.id, id, seen)) fails e
      and e.message == visits_changed
    expect village.coordinator.send(Server.visits.start_over(village.id, id, seen)) fails e
      and e.message == visits_changed
  })
}

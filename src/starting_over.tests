// Scenes in which a coordinator starts a house over.
import server/scenarios { kill, start }
import ./draws
import ./main { play }
import ./sample
import ./tallies { Rate }
import ./village {
  before_opening, cannot_start_over, daytime_village, made_at, march, started_village,
  visits_changed,
}
import ./visits { Report }

with scenarios

test "a reserve that's started over still replaces its house, and keeps the time that it opened" {
  play(() => {
    village = daytime_village()
    ann = village.hire("ann")
    village.wait_until(march(1, 10, 0))
    village.record(ann, "S3", :refused)
    village.wait_until(march(1, 10, 30))
    village.record(ann, "R1", :nobody)
    village.wait_until(march(1, 11, 0))
    village.start_over("R1")

    reserve = village.house("R1")
    expect reserve.summary.standing == :unvisited and reserve.replaces?.address == "3 Ferry Road"
    expect village.codes_in_play() == ["S1", "S2", "S3", "R1"]
    expect village.response_rate() == Rate { completed: 0, houses: 4 }
    expect ann.send(village.recording("R1", made_at(:nobody, 9, 30))) fails e
      and e.message == before_opening
  })
}

test "a reserve that was added late keeps that time too, with its code, address and directions" {
  play(() => {
    village = started_village(sampled: 1, reserves: 0)
    ann = village.hire("ann")
    village.record(ann, "S1", :refused)
    village.wait_until(march(1, 10, 0))
    village.coordinator.send(Server.sample.add(village.id, :reserve, "Mill; past the weir"))
    untouched = village.house("R1")
    village.record(ann, "R1", :nobody)
    village.start_over("R1")
    expect village.house("R1") == untouched
    expect untouched.summary.location.directions == "past the weir"
    expect ann.send(village.recording("R1", made_at(:nobody, 9, 30))) fails e
      and e.message == before_opening
  })
}

test "a house with 100 visits is started over, and has room again after a restart" {
  play(() => {
    village = daytime_village()
    ann = village.hire("ann")
    for _ in 0..100 { village.record(ann, "S1", :nobody) }
    village.wait_until(march(1, 13, 0))
    village.start_over("S1")
    kill()
    start([])
    expect village.house("S1").visits.is_empty()
    expect village.appoint(ann, "S1", march(2, 18, 0)) == :appointed
  })
}

test "a completed house is started over with the same resident, and the same time of the draw" {
  play(() => {
    village = daytime_village()
    ann = village.hire("ann")
    village.wait_until(march(1, 10, 0))
    village.interview(ann, "S1")
    drawn = village.house("S1").household
    village.start_over("S1")
    expect village.house("S1").summary.standing == :unvisited
    expect village.response_rate() == Rate { completed: 0, houses: 3 }

    expect ann.send(Server.draws.list_adults(village.id, village.id_of("S1"), ["Kit"]))
      == :already_listed("ann")
    expect village.house("S1").household == drawn
    expect ann.send(village.recording("S1", made_at(:completed, 9, 30))) fails e
      and e.message.starts_with("That's before this house's resident was drawn.")
    expect village.record(ann, "S1", :completed) == :completed
  })
}

test "a house that's given up isn't started over, whether or not it got a reserve" {
  (report, reserves) = (Report { outcome: each(:refused, :nobody) }, each(0, 1))
  play(() => {
    village = started_village(sampled: 1, reserves: reserves, attempts: 1)
    _ = village.hire("ann").send(village.recording("S1", report))
    lost = village.house("S1")
    expect village.start_over("S1") fails e and e.message == cannot_start_over
    expect village.house("S1") == lost and village.codes_in_play().size == 1 + reserves
  })
}

test "starting over is refused to an interviewer, for unseen visits, with none, and once closed" {
  play(() => {
    village = daytime_village()
    ann = village.hire("ann")
    expect village.start_over("S1") fails e and e.message == "This house has no visits to remove."
    village.record(ann, "S1", :nobody)
    request = village.starting_over("S1")
    expect ann.send(request) fails e and e.message == "You don't have permission to do that."
    village.record(ann, "S1", :nobody)
    expect village.coordinator.send(request) fails e and e.message == visits_changed
    village.set_closed(true)
    expect village.start_over("S1") fails e and e.message == "This poll has been closed."
    expect village.house("S1").visits.size == 2
  })
}

test "a house loses all of its visits or none, even if the server crashes or its disk fails" {
  play(() => {
    village = daytime_village()
    ann = village.hire("ann")
    for code in ["S1", "S2", "S1", "S1"] { village.record(ann, code, :nobody) }
    (request, next_door) = (village.starting_over("S1"), village.house("S2").visits)
    same_call = village.coordinator.with_header("idempotency-key", "start-over")
    _ = simulate(() => same_call.post_call(request))
    expect village.house("S1").visits.size is 0 | 3

    // Sending it again doesn't remove a visit that has been made since.
    same_call.send(request)
    village.record(ann, "S1", :nobody)
    same_call.send(request)
    expect village.house("S1").visits.size == 1 and village.house("S2").visits == next_door
  })
}

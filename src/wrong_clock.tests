// Scenes in which the server's clock is set back.
import server/scenarios { move_clock, wait }
import ../share/terms { Outcome }
import ./main { play }
import ./village {
  before_draw, before_fieldwork, before_latest, before_opening, march, started_village, was_closed,
}

with scenarios

test "setting the server's clock back doesn't date an interview before its draw" {
  play(() => {
    village = started_village(sampled: 1, reserves: 0)
    ann = village.hire("ann")
    village.wait_until(march(1, 10, 0))
    village.list_adults(ann, "S1", ["Ida", "Joel"])
    move_clock(-10m)
    expect village.record(ann, "S1", :completed) fails e and e.message == before_draw
    wait(11m)
    expect village.record(ann, "S1", :completed) == :completed
  })
}

test "setting the server's clock back doesn't put a visit out of order" {
  (code, reason) = each(("S1", before_latest), ("S3", before_fieldwork), ("R1", before_opening))
  outcome: Outcome = each(:nobody, :refused)
  play(() => {
    village = started_village(sampled: 3, reserves: 1)
    office = village.coordinator
    village.wait_until(march(1, 10, 0))
    village.record(office, "S1", :nobody)
    village.record(office, "S2", :refused)
    move_clock(if code == "S3" { -70m } else { -10m })
    expect village.record(office, code, outcome) fails e and e.message == reason
    wait(11m)
    expect village.record(office, code, outcome) succeeds
  })
}

test "setting the server's clock back doesn't date a visit in a closed spell" {
  play(() => {
    village = started_village(sampled: 1, reserves: 0)
    village.set_closed(true)
    village.wait_until(march(1, 10, 0))
    village.set_closed(false)
    move_clock(-10m)
    expect village.record(village.coordinator, "S1", :nobody) fails e and e.message == was_closed
    wait(11m)
    expect village.record(village.coordinator, "S1", :nobody) succeeds
  })
}

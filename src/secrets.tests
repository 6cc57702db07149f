// Each of these plays a scene twice, changing only a secret, and fails if any route then sends an
// outsider something different.
import calls { Edit, Seen }
import server/scenarios { TestClient, anonymous }
import server/two_worlds
import ./account { joined }
import ./draws
import ./main { play }
import ./people
import ./polls
import ./sample
import ./stages
import ./village { Village, started_village }
import ./visits { Report }

with scenarios

test "an interviewer can't tell which house is waiting in reserve" {
  set_time_limit(5m)
  two_worlds.run(play, worlds => {
    village = started_village(sampled: 1, reserves: 0)
    (office, ann) = (village.coordinator, village.hire("ann"))

    // With nothing left to give up, she has no way to open the reserve.
    village.interview(office, "S1")
    _ = worlds.secretly_either(
      owner: office,
      outsiders: [ann],
      () => office.post_call(Server.sample.add(village.id, :reserve, "Mill")),
      () => office.post_call(Server.sample.add(village.id, :reserve, "Lock")),
    )
    try_exact_calls(village, ann)
  })
}

test "nobody outside the team can tell who lives in a house" {
  set_time_limit(5m)
  two_worlds.run(play, worlds => {
    village = started_village(sampled: 1, reserves: 0)
    (ann, mal, house_id) = (village.hire("ann"), joined("mal"), village.id_of("S1"))
    _ = worlds.secretly_either(
      owner: ann,
      outsiders: [mal, anonymous()],
      () => ann.post_call(Server.draws.list_adults(village.id, house_id, ["Ida"])),
      () => ann.post_call(Server.draws.list_adults(village.id, house_id, ["Kit"])),
    )
    try_exact_calls(village, mal)
  })
}

test "only a coordinator can tell what someone's email address is" {
  set_time_limit(5m)
  two_worlds.run(play, worlds => {
    village = started_village(sampled: 1, reserves: 0)
    (office, bo) = (village.coordinator, village.hire("bo"))
    _ = worlds.secretly_either(
      owner: office,
      outsiders: [bo, anonymous()],
      () => office.post_call(Server.people.invite("Ann", "ann@example.com", :interviewer)),
      () => office.post_call(Server.people.invite("Ann", "amy@example.com", :interviewer)),
    )
    try_exact_calls(village, bo)
  })
}

// The arguments of these calls have to agree with each other, so two_worlds can't make them up.
fn try_exact_calls(village: Village, outsider: TestClient) {
  settings = village.settings()
  seen = Seen.of(village.house("S1").visits)
  _ = outsider.post_call(Server.polls.create(settings))
  _ = outsider.post_call(Server.polls.change_settings(village.id, Edit.of(settings, settings)))
  _ = outsider.post_call(Server.sample.move_reserve(village.id, village.id_of("S1"), none))
  _ = outsider.post_call(Server.stages.discard(village.id, Seen.of(village.plan())))
  _ = outsider.post_call(Server.stages.start(village.id, Seen.of(village.plan())))
  _ = outsider.post_call(Server.visits.take_back(village.id, village.id_of("S1"), seen))
  _ = outsider.post_call(village.starting_over("S1"))
  _ = outsider.post_call(village.recording("S1", Report { outcome: :nobody }))
}

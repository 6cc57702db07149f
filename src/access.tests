import calls { Seen }
import server/access_test { Customer }
import server/scenarios { TestClient, wait }
import ./account { joined, signed_in }
import ./main { play }
import ./people { invited }
import ./poll { Settings }
import ./polls
import ./team
import ./village { march }
import ./village_time { VillageTime }
import ./visits { Report }
import ./sample
import ./stages
import ./draws
import ./doors

// This fails if a user can see or change what's another's, or use what's only for staff. It finds
// each export by itself, and here each user is an interviewer with a poll of her own.
test "each route keeps users apart" with scenarios {
  set_time_limit(5m)
  access_test.run(play, set_up_users, [
    :shared("/_calls/account/join"),
    :shared("/_calls/reset/*"),
  ])
}

const only_for_coordinators: List<Text> = [
  "/_calls/people/*",
  "/_calls/polls/change_settings",
  "/_calls/polls/create",
  "/_calls/polls/time_zones",
  "/_calls/progress/*",
  "/_calls/results/*",
  "/_calls/sample/*",
  "/_calls/stages/*",
  "/_calls/team/*",
  "/_calls/visits/start_over",
]

// List what a lower role may use after `except`, so that a route that's added later is refused too.
const only_for_admins = """
  /_calls/people/* except /_calls/people/list /_calls/people/invite /_calls/people/withdraw
  /_calls/people/set_disabled
  """

// This is called for each of two users, on one server. If the test can't make an export work, it
// prints a line to add here, and a release waits for that.
fn set_up_users(name: Str) -> Customer {
  ((user, user_id), signed_out, admin) = (invited(name), joined("old-{name}"), signed_in("admin"))
  expect signed_out.post("/_calls/sign_out", "").status() == 204
  ((clerk, _), (leaver, leaver_id)) =
    (invited("clerk-{name}", :coordinator), invited("left-{name}", :coordinator))
  _ = plan_poll(admin, "{name} draft", [user_id, leaver_id])
  poll_id = plan_poll(admin, name, [user_id, leaver_id])
  plan = admin.send(Server.sample.plan(poll_id))
  admin.send(Server.stages.start(poll_id, Seen.of(plan)))
  knock = Report { outcome: :nobody }
  _ = user.send(Server.visits.record(poll_id, plan.sample[0].id, Seen.of([]), knock, false))
  seen = Seen.of(user.send(Server.doors.one(poll_id, plan.sample[0].id)).visits)
  admin.send(Server.visits.start_over(poll_id, plan.sample[0].id, seen))
  work_at(user, name, poll_id, plan.sample[0].id)
  refusal = Report { outcome: :refused, earlier: minutes_later(user, poll_id) }
  _ = user.send(Server.visits.record(poll_id, plan.sample[1].id, Seen.of([]), refusal, true))
  Customer {
    people: [user],
    staff: [copy admin, copy clerk],  // They may see every user's data.
    staff_only: only_for_coordinators,
    refused: [(signed_out, "/_calls/account/my_name"), (clerk, only_for_admins)],
    leavers: [(leaver, admin.new_call(Server.people.set_disabled(leaver_id, true)))],
  }
}

fn minutes_later(user: TestClient, poll_id: Text) -> VillageTime {
  wait(2m)
  user.send(Server.doors.round(poll_id)).now
}

fn plan_poll(admin: TestClient, name: Str, teammates: List<Text>) -> Text {
  settings = Settings { name: "{name} poll", zone: "UTC", required_attempts: 3 }
  id = admin.send(Server.polls.create(settings))
  admin.send(Server.team.change(id, teammates, []))
  admin.send(Server.sample.add(id, :sampled, "1 {name} Road\n2 {name} Road"))
  admin.send(Server.sample.add(id, :reserve, "1 {name} Lane\n2 {name} Lane"))
  reserves = admin.send(Server.sample.plan(id)).reserves
  admin.send(Server.sample.move_reserve(id, reserves[1].id, reserves[0].id))
  id
}

fn work_at(user: TestClient, name: Str, poll_id: Text, house_id: Text) {
  _ = user.send(Server.draws.list_adults(poll_id, house_id, ["Ida {name}"]))
  report = Report { outcome: :nobody, note: "{name} has a dog" }
  knock = Server.visits.record(poll_id, house_id, Seen.of([]), report, false)
  _ = user.send(knock)
  seen = Seen.of(user.send(Server.doors.one(poll_id, house_id)).visits)
  user.send(Server.visits.take_back(poll_id, house_id, seen))
  _ = user.send(knock)
  appointment = Report { outcome: :appointment, agreed: march(2, 18, 0) }
  latest = Seen.of(user.send(Server.doors.one(poll_id, house_id)).visits)
  _ = user.send(Server.visits.record(poll_id, house_id, latest, appointment, false))
}

// What the scenes share: a poll, and the people who work on it.
import calls { Seen }
import server/scenarios { TestClient }
import ./account { signed_in }
import ./people { invited }
import ./poll { AttemptCount, Settings }
import ./polls
import ./sample { Plan }
import ./stages
import ./team

pub data Village { id: Text, coordinator: TestClient }

pub fn new_village(attempts: AttemptCount = 3, zone: Str = "UTC") -> Village {
  coordinator = signed_in("admin")
  settings = Settings { name: "Ferry poll", zone, required_attempts: attempts }
  Village { id: coordinator.send(Server.polls.create(settings)), coordinator }
}

// The sample is 1 Ferry Road and so on, and the reserves are 1 Weir Lane and so on.
pub fn started_village(
  sampled: Size,
  reserves: Size,
  attempts: AttemptCount = 3,
  zone: Str = "UTC",
) -> Village {
  village = new_village(attempts: attempts, zone: zone)
  (office, id) = (village.coordinator, village.id)
  for n in 1..=sampled {
    office.send(Server.sample.add(id, :sampled, "{n} Ferry Road"))
  }

  for n in 1..=reserves {
    office.send(Server.sample.add(id, :reserve, "{n} Weir Lane"))
  }

  office.send(Server.stages.start(id, Seen.of(village.plan())))
  village
}

pub fn Village.plan(self) -> Plan { @coordinator.send(Server.sample.plan(@id)) }

// Invites an interviewer, and puts her on the team.
pub fn Village.hire(self, name: Str) -> TestClient {
  (interviewer, id) = invited(name)
  @coordinator.send(Server.team.change(@id, [id], []))
  interviewer
}

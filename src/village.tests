// What the scenes share: a poll, and the people who work on it.
import server/scenarios { TestClient }
import ./account { signed_in }
import ./people { invited }
import ./poll { AttemptCount, Settings }
import ./polls
import ./team

pub data Village { id: Text, coordinator: TestClient }

pub fn new_village(attempts: AttemptCount = 3, zone: Str = "UTC") -> Village {
  coordinator = signed_in("admin")
  settings = Settings { name: "Ferry poll", zone, required_attempts: attempts }
  Village { id: coordinator.send(Server.polls.create(settings)), coordinator }
}

// Invites an interviewer, and puts her on the team.
pub fn Village.hire(self, name: Str) -> TestClient {
  (interviewer, id) = invited(name)
  @coordinator.send(Server.team.change(@id, [id], []))
  interviewer
}

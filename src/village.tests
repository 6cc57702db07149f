// What the scenes share: a poll, and the people who work on it.
import calls { Edit, ExportCall, Seen }
import test_tabs { BrowserTab }
import time
import server/scenarios { TestClient, wait }
import ../share/calling_hours { CallingHours, whole_day }
import ../share/terms { Outcome }
import ./account { signed_in }
import ./doors { HouseDetail }
import ./draws
import ./house { Location }
import ./people { invited }
import ./poll { AttemptCount, Settings }
import ./polls
import ./progress
import ./sample { Plan }
import ./stages
import ./tallies { Rate }
import ./team
import ./village_time { VillageTime }
import ./visits { Receipt, Report }

pub data Village { id: Text, coordinator: TestClient }

pub fn new_village(
  attempts: AttemptCount = 3,
  zone: Str = "UTC",
  hours: CallingHours = whole_day,
) -> Village {
  coordinator = signed_in("admin")
  settings = Settings { name: "Ferry poll", zone, required_attempts: attempts, hours }
  Village { id: coordinator.send(Server.polls.create(settings)), coordinator }
}

// The sample is 1 Ferry Road and so on, and the reserves are 1 Weir Lane and so on.
pub fn started_village(
  sampled: Size,
  reserves: Size,
  attempts: AttemptCount = 3,
  zone: Str = "UTC",
  hours: CallingHours = whole_day,
) -> Village {
  village = new_village(attempts: attempts, zone: zone, hours: hours)
  (office, id) = (village.coordinator, village.id)
  for n in 1..=sampled {
    office.send(Server.sample.add(id, :sampled, "{n} Ferry Road"))
  }

  for n in 1..=reserves {
    office.send(Server.sample.add(id, :reserve, "{n} Weir Lane"))
  }

  office.send(Server.stages.start(id, Seen.of(village.plan())))
  village
}

// Three sampled houses, two reserves and three attempts, from 9 AM to 9 PM in UTC.
pub fn daytime_village() -> Village {
  started_village(sampled: 3, reserves: 2, hours: CallingHours { start: 9, end: 21 })
}

pub fn Village.settings(self) -> Settings { @coordinator.send(Server.polls.one(@id)).settings }

pub fn Village.plan(self) -> Plan { @coordinator.send(Server.sample.plan(@id)) }

// Invites an interviewer, and puts her on the team.
pub fn Village.hire(self, name: Str) -> TestClient {
  (interviewer, id) = invited(name)
  @coordinator.send(Server.team.change(@id, [id], []))
  interviewer
}

pub fn Village.set_closed(self, is_closed: Bool) {
  @coordinator.send(Server.stages.set_closed(@id, is_closed))
}

// A code is such as S1 or R2.
pub fn Village.id_of(self, code: Str) -> Text {
  plan = @plan()
  number = code[1..].to_int() else panic("that isn't a code")
  if code.starts_with("S") { plan.sample[number - 1].id } else { plan.reserves[number - 1].id }
}

pub fn Village.correcting(self, code: Str, location: Location) -> ExportCall<Location> {
  (plan, id) = (@plan(), @id_of(code))
  listed = (plan.sample + plan.reserves).first_where(it => it.id == id) else panic("no such house")
  Server.sample.correct(@id, id, Edit.of(listed.location, location))
}

pub fn Village.house(self, code: Str) -> HouseDetail {
  @coordinator.send(Server.doors.one(@id, @id_of(code)))
}

pub fn Village.open_house(self, person: TestClient, code: Str) -> BrowserTab {
  person.open_tab("/polls/{@id}/houses/{@id_of(code)}")
}

pub fn Village.codes_in_play(self) -> List<Text> {
  @coordinator.send(Server.doors.round(@id)).houses.map(it => it.code)
}

pub fn Village.response_rate(self) -> Rate {
  @coordinator.send(Server.progress.overview(@id)).tally.overall
}

pub fn Village.list_adults(self, person: TestClient, code: Str, names: List<Text>) {
  reply = person.send(Server.draws.list_adults(@id, @id_of(code), names))
  expect reply == :drawn
}

// A scene starts on March 1, just after 09:00 UTC.
pub fn march(day: Int, hour: Int, minute: Int) -> VillageTime {
  date = time.Date.of(2027, 3, day) else panic("no such day")
  VillageTime { date, time: time.TimeOfDay.of(hour, minute, 0) else panic("no such time") }
}

// Lets time pass until the village's clocks show this minute. They mustn't change on the way.
pub fn Village.wait_until(self, then: VillageTime) {
  now = @coordinator.send(Server.doors.round(@id)).now
  wait(then.date.at(then.time) - now.date.at(now.time), jumps: 1)
}

// Reports a visit that was made earlier on the first day.
pub fn made_at(outcome: Outcome, hour: Int, minute: Int) -> Report {
  Report { outcome, earlier: march(1, hour, minute) }
}

// Returns the call that a screen would send if it had been opened just now.
pub fn Village.recording(self, code: Str, report: Report) -> ExportCall<Receipt> {
  Server.visits.record(@id, @id_of(code), Seen.of(@house(code).visits), report, true)
}

pub fn Village.record(self, person: TestClient, code: Str, outcome: Outcome) -> ignorable Receipt {
  person.send(@recording(code, Report { outcome }))
}

pub fn Village.appoint(
  self,
  person: TestClient,
  code: Str,
  agreed: VillageTime?,
) -> ignorable Receipt {
  person.send(@recording(code, Report { outcome: :appointment, agreed }))
}

// Returns the time of the appointment that stands.
pub fn Village.agreed_at(self, code: Str) -> VillageTime? {
  @house(code).summary.appointment?.agreed
}

pub fn Village.taking_back(self, code: Str) -> ExportCall<()> {
  Server.visits.take_back(@id, @id_of(code), Seen.of(@house(code).visits))
}

pub fn Village.starting_over(self, code: Str) -> ExportCall<()> {
  Server.visits.start_over(@id, @id_of(code), Seen.of(@house(code).visits))
}

pub fn Village.start_over(self, code: Str) { @coordinator.send(@starting_over(code)) }

pub fn Village.interview(self, person: TestClient, code: Str) {
  @list_adults(person, code, ["Ida", "Joel"])
  expect @record(person, code, :completed) == :completed
}

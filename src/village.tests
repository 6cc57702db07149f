// What the scenes share: a poll, and the people who work on it.
import calls { Edit, ExportCall, Seen }
import test_tabs { BrowserTab }
import time
import server/scenarios { TestClient, wait }
import ../share/calling_hours { CallingHours, whole_day }
import ../share/terms { Outcome }
import ./account { signed_in }
import ./doors { HouseDetail }
import ./draws
import ./house { Location }
import ./people { invited }
import ./poll { AttemptCount, Settings }
import ./polls
import ./progress
import ./sample { Plan }
import ./stages
import ./tallies { Rate }
import ./team
import ./village_time { VillageTime }
import ./visits { Receipt, Report }

// ## Polls to start from

pub data Village { id: Text, coordinator: TestClient }

pub fn new_village(
  attempts: AttemptCount = 3,
  zone: Str = "UTC",
  hours: CallingHours = whole_day,
) -> Village {
  coordinator = signed_in("admin")
  settings = Settings { name: "Ferry poll", zone, required_attempts: attempts, hours }
  Village { id: coordinator.send(Server.polls.create(settings)), coordinator }
}

// The sample is 1 Ferry Road and so on, and the reserves are 1 Weir Lane and so on.
pub fn started_village(
  sampled: Size,
  reserves: Size,
  attempts: AttemptCount = 3,
  zone: Str = "UTC",
  hours: CallingHours = whole_day,
) -> Village {
  village = new_village(attempts: attempts, zone: zone, hours: hours)
  (office, id) = (village.coordinator, village.id)
  for n in 1..=sampled {
    office.send(Server.sample.add(id, :sampled, "{n} Ferry Road"))
  }

  for n in 1..=reserves {
    office.send(Server.sample.add(id, :reserve, "{n} Weir Lane"))
  }

  office.send(Server.stages.start(id, Seen.of(village.plan())))
  village
}

// Three sampled houses, two reserves and three attempts, from 9 AM to 9 PM in UTC.
pub fn daytime_village() -> Village {
  started_village(sampled: 3, reserves: 2, hours: CallingHours { start: 9, end: 21 })
}

// Ann knocks at each of these at 9:10 AM and 12:10 PM. It's then 5:10 PM.
pub fn village_tried_twice(codes: [Str]) -> (Village, TestClient) {
  village = daytime_village()
  ann = village.hire("ann")
  for hour in [9, 12] {
    village.wait_until(march(1, hour, 10))
    for code in codes {
      expect village.record(ann, code, :nobody) == :unanswered(true)
    }
  }

  village.wait_until(march(1, 17, 10))
  (village, ann)
}

// S1 and S2 are completed. S3 refused, and so did its reserve R1, whose own reserve R2 is
// completed. S4 was never reached, and nobody has been to its reserve R3. S5 is to revisit, and R4
// waits.
pub fn busy_village() -> Village {
  village = started_village(sampled: 5, reserves: 4, attempts: 2)
  (ann, bo) = (village.hire("ann"), village.hire("bo"))
  village.interview(bo, "S1")
  for code in ["S3", "R1"] { village.record(ann, code, :refused) }
  for code in ["S4", "S5", "S5"] { village.record(ann, code, :nobody) }
  village.wait_until(march(1, 13, 0))
  village.interview(ann, "S2")
  village.interview(bo, "R2")
  village.record(bo, "S4", :nobody)
  village
}

// ## In the office

pub fn Village.settings(self) -> Settings { @coordinator.send(Server.polls.one(@id)).settings }

pub fn Village.plan(self) -> Plan { @coordinator.send(Server.sample.plan(@id)) }

// Invites an interviewer, and puts her on the team.
pub fn Village.hire(self, name: Str) -> TestClient {
  (interviewer, id) = invited(name)
  @coordinator.send(Server.team.change(@id, [id], []))
  interviewer
}

pub fn Village.set_closed(self, is_closed: Bool) {
  @coordinator.send(Server.stages.set_closed(@id, is_closed))
}

pub fn Village.correct_zone(self, zone: Str) {
  was = @settings()
  _ = @coordinator.send(Server.polls.change_settings(@id, Edit.of(was, Settings { ..was, zone })))
}

// A code is such as S1 or R2.
pub fn Village.id_of(self, code: Str) -> Text {
  plan = @plan()
  number = code[1..].to_int() else panic("that isn't a code")
  if code.starts_with("S") { plan.sample[number - 1].id } else { plan.reserves[number - 1].id }
}

pub fn Village.correcting(self, code: Str, location: Location) -> ExportCall<Location> {
  (plan, id) = (@plan(), @id_of(code))
  listed = (plan.sample + plan.reserves).first_where(it => it.id == id) else panic("no such house")
  Server.sample.correct(@id, id, Edit.of(listed.location, location))
}

pub fn Village.house(self, code: Str) -> HouseDetail {
  @coordinator.send(Server.doors.one(@id, @id_of(code)))
}

pub fn Village.codes_in_play(self) -> List<Text> {
  @coordinator.send(Server.doors.round(@id)).houses.map(it => it.code)
}

pub fn Village.response_rate(self) -> Rate {
  @coordinator.send(Server.progress.overview(@id)).tally.overall
}

// ## Time

// A scene starts on March 1, just after 09:00 UTC.
pub fn march(day: Int, hour: Int, minute: Int) -> VillageTime {
  date = time.Date.of(2027, 3, day) else panic("no such day")
  VillageTime { date, time: time.TimeOfDay.of(hour, minute, 0) else panic("no such time") }
}

// Lets whole minutes pass until the village's clocks show this one. They mustn't change on the way.
pub fn Village.wait_until(self, then: VillageTime) {
  now = @coordinator.send(Server.doors.round(@id)).now
  wait(then.date.at(then.time) - now.date.at(now.time), jumps: 1)
}

// ## At the door, by calls

pub fn Village.list_adults(self, person: TestClient, code: Str, names: List<Text>) {
  reply = person.send(Server.draws.list_adults(@id, @id_of(code), names))
  expect reply == :drawn
}

// Reports a visit that was made earlier on the first day.
pub fn made_at(outcome: Outcome, hour: Int, minute: Int) -> Report {
  Report { outcome, earlier: march(1, hour, minute) }
}

// Returns the call that a screen would send if it had been opened just now.
pub fn Village.recording(self, code: Str, report: Report) -> ExportCall<Receipt> {
  Server.visits.record(@id, @id_of(code), Seen.of(@house(code).visits), report, true)
}

pub fn Village.record(self, person: TestClient, code: Str, outcome: Outcome) -> ignorable Receipt {
  person.send(@recording(code, Report { outcome }))
}

pub fn Village.appoint(
  self,
  person: TestClient,
  code: Str,
  agreed: VillageTime?,
) -> ignorable Receipt {
  person.send(@recording(code, Report { outcome: :appointment, agreed }))
}

// Returns the time of the appointment that stands.
pub fn Village.agreed_at(self, code: Str) -> VillageTime? {
  @house(code).summary.appointment?.agreed
}

pub fn Village.taking_back(self, code: Str) -> ExportCall<()> {
  Server.visits.take_back(@id, @id_of(code), Seen.of(@house(code).visits))
}

pub fn Village.starting_over(self, code: Str) -> ExportCall<()> {
  Server.visits.start_over(@id, @id_of(code), Seen.of(@house(code).visits))
}

pub fn Village.start_over(self, code: Str) { @coordinator.send(@starting_over(code)) }

pub fn Village.interview(self, person: TestClient, code: Str) {
  @list_adults(person, code, ["Ida", "Joel"])
  expect @record(person, code, :completed) == :completed
}

// ## At the door, through the page

pub fn Village.open_house(self, person: TestClient, code: Str) -> BrowserTab {
  person.open_tab("/polls/{@id}/houses/{@id_of(code)}")
}

pub const earlier_box = "I made this visit earlier"

pub fn list_by_form(tab: BrowserTab, names: [Str]) {
  for i, name in names { tab.type("Adult {i + 1}", name) }
  tab.click("Draw one at random")
  tab.click("Draw")
}

pub fn record_by_form(tab: BrowserTab, outcome: Str) {
  tab.click(outcome)
  tab.click("Record visit")
}

pub fn record_earlier_by_form(tab: BrowserTab, outcome: Str, typed_time: Str) {
  if not tab.is_checked(earlier_box) { tab.click(earlier_box) }
  tab.type("Village time", typed_time)
  record_by_form(tab, outcome)
}

pub fn appoint_by_form(tab: BrowserTab, day: Str, typed_time: Str) {
  tab.click("Appointment made")
  tab.type("Agreed day", day)
  tab.type("Agreed village time", typed_time)
  tab.click("Record visit")
}

// ## Races

// Returns every order in which this many calls can start.
pub fn orders_of(count: Size) -> List<List<Size>> {
  if count == 0 { return [[]] }
  orders_of(count - 1).flat_map(order => {
    List.filled_by(count, at => order[..at] + [count - 1] + order[at..])
  })
}

// ## Refusals that several files expect
// These are written out again, so that a change to the server's wording is noticed.

pub const visits_changed =
  "Someone has just changed this house's visits. Check them, and try again."

pub const before_draw =
  "That's before this house's resident was drawn. Only an interview made after the draw counts."

pub const before_fieldwork = "That's before fieldwork started."
pub const before_opening = "That's before this reserve opened."
pub const was_closed = "The poll was closed at that time."

pub const before_latest = "That's before this house's latest visit. Leave it out, or have the later visits taken back and enter them all in order."

pub const house_is_full =
  "This house already has 100 visits. Only an attempt, an interview or a refusal can be added."

pub const no_fourth = "This house has had three appointments. Record Nobody available or Refused."
pub const cannot_start_over = "This house has been given up, so it can't be started over."

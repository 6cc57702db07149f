// These tests break each rule on purpose. The mutations never do, so nothing else would notice if a
// rule were weakened or removed.
import ../share/calling_hours { CallingHours }
import ../share/terms { DayPart, Outcome, Stage }
import ./house { Visit, knock, new_house }
import ./listing { Draw }
import ./poll { ClosedSpell, Settings }
import ./village_time { VillageClock, VillageTime }

const settings = Settings { name: "Ferry poll", zone: "UTC", required_attempts: 2 }
const started_at = Moment.epoch() + 8h
const drawn_at = Moment.epoch() + 9h + 30m + 30s
const now = Moment.epoch() + 20h

// Ann and Bo are the team. Ann has listed s1 and used one of its two attempts. Nobody has been to
// s2. s3 refused at 9, and r1 opened when that was recorded, at 11.
fn village() -> State {
  var db = State {}
  db.polls.insert("poll", Poll {
    settings,
    stage: :fieldwork,
    started_at,
    team: ["ann", "bo"],
    sample: ["s1", "s2", "s3"],
    reserves: ["r1", "r2"],
  })

  for id in ["s1", "s2", "s3", "r1", "r2"] { db.houses.insert(("poll", id), new_house()) }
  list_adults(edit db, "s1", chosen: 0, listed_at: drawn_at)
  visit(edit db, "s1", 9, :nobody)
  lose(edit db, "s3", 9, :refused)
  edit_latest(edit db, "s3", it => { it.recorded_at = Moment.epoch() + 11h })
  db
}

fn list_adults(edit db: State, house_id: Text, chosen: Int, listed_at: Moment = now) {
  draw = Draw { adults: ["Ida", "Joel"], chosen }
  listed = Listing { draw, lister_id: "ann", listed_at }
  db.listings.put(("poll", house_id), Private("poll", listed))
}

fn edit_poll(edit db: State, change: fn(edit Poll)) { expect db.polls.update("poll", change) }

fn edit_house(edit db: State, id: Text, change: fn(edit House)) {
  expect db.houses.update(("poll", id), change)
}

fn edit_latest(edit db: State, id: Text, change: fn(edit Visit)) {
  edit_house(edit db, id, home => change(edit home.visits[home.visits.size - 1]))
}

fn visit(edit db: State, id: Text, hour: Size, outcome: Outcome) {
  edit_house(edit db, id, home => knock(edit home, hour, outcome))
  edit_latest(edit db, id, it => { it.recorded_at = now })
}

// Records a visit and opens a reserve, whether or not the visit calls for one.
fn lose(edit db: State, id: Text, hour: Size, outcome: Outcome) {
  visit(edit db, id, hour, outcome)
  edit_poll(edit db, it => it.give_up(id))
}

fn take_back(edit db: State, id: Text) {
  edit_house(edit db, id, home => { _ = home.visits.pop() })
}

// Returns the name of the rule that stops this edit of `village()`, if any does. Cora coordinates.
fn broken_rule(user_id: Str, make_edit: fn(edit State)) -> Text? {
  broken_rule_in(village(), user_id, make_edit)
}

fn broken_rule_in(before: State, user_id: Str, make_edit: fn(edit State)) -> Text? {
  role: Role = if user_id == "cora" { :coordinator } else { :interviewer }
  var after = copy before, tx = saved_state.fake_tx(user_id, now, role.rank())
  make_edit(edit after)
  saved_state.run_rules(before, after, edit tx)
  tx.broken_rule.map(rule => "{rule.text()}")
}

test "only a coordinator sets someone else's name" {
  expect broken_rule(each("ann", "cora"), db => db.names.put("ann", "Ann")) is none
  expect broken_rule("bo", db => db.names.put("ann", "Ann"))
    == "only a coordinator sets someone else's name"
}

test "only a coordinator plans a poll" {
  expect broken_rule("cora", db => edit_poll(edit db, it => it.team.push("cy"))) is none
  expect broken_rule("ann", db => edit_poll(edit db, it => it.team.push("cy")))
    == "only a coordinator plans a poll"
  expect broken_rule("ann", db => db.houses.put(("poll", "new"), new_house()))
    == "only a coordinator plans a poll"
}

test "fieldwork fixes the plan" {
  rule = "fieldwork fixes the plan"
  expect broken_rule("cora", db => edit_poll(edit db, it => it.reserves.push("r3"))) is none
  expect broken_rule("cora", db => edit_poll(edit db, it => it.reserves.reverse())) == rule
  expect broken_rule("cora", db => edit_poll(edit db, it => it.sample.push("s3"))) == rule
  expect broken_rule("cora", db => edit_poll(edit db, it => { it.stage = :planning })) == rule
  expect broken_rule("cora", db => edit_poll(edit db, it => { it.settings.required_attempts = 5 }))
    == rule
  expect broken_rule("cora", db => edit_poll(edit db, it => { it.settings.hours.start = 1 }))
    == rule
  expect broken_rule("cora", db => edit_poll(edit db, it => { it.settings.hours.end = 23 })) == rule
  expect broken_rule("cora", db => db.houses.remove(("poll", "s2"))) == rule
  expect broken_rule("cora", db => db.polls.remove("poll")) == rule
}

test "fieldwork fixes each house's address, but not its directions" {
  stage: Stage = each(:planning, :fieldwork, :closed)
  id = each("s1", "s2", "s3", "r1", "r2")
  var before = village()
  edit_poll(edit before, it => { it.stage = stage })
  moved = broken_rule_in(before, "cora", db => {
    edit_house(edit db, id, it => { it.location.address = "MILL" })
  })

  directed = broken_rule_in(before, "cora", db => {
    edit_house(edit db, id, it => { it.location.directions = "past the weir" })
  })

  expect moved == if stage is :planning { none } else { some("fieldwork fixes the plan") }
  expect directed is none
}

fn name_invisibly(edit db: State, what: Str) {
  match what {
    "house" => edit_house(edit db, "s1", it => { it.location.address = "\u{200e}" })
    "poll" => edit_poll(edit db, it => { it.settings.name = "\u{200e}" })
    else => db.names.put("ann", "\u{200e}")
  }
}

test "a new name or address can be seen, and one that's already saved may stay" {
  what = each("house", "poll", "person")
  var before = village()
  edit_poll(edit before, it => { it.stage = :planning })
  expect broken_rule_in(before, "cora", db => name_invisibly(edit db, what))
    == "a new name or address can be seen"

  name_invisibly(edit before, what)
  other_change = broken_rule_in(before, "cora", db => {
    edit_poll(edit db, it => it.team.push("cy"))
    edit_house(edit db, "s1", it => { it.location.directions = "past the weir" })
  })

  expect other_change is none
}

test "a closed poll's results don't change" {
  rule = "a closed poll's results don't change"
  var closed = village()
  close(edit closed, now)
  expect broken_rule_in(closed, "cora", db => edit_poll(edit db, it => it.team.push("cy"))) is none
  expect broken_rule_in(closed, "cora", db => edit_poll(edit db, it => it.reserves.push("r3")))
    == rule
  expect broken_rule_in(closed, "cora", db => edit_poll(edit db, it => it.give_up("s2"))) == rule
  expect broken_rule_in(closed, "ann", db => visit(edit db, "s1", 10, :completed)) == rule
  expect broken_rule_in(closed, "ann", db => take_back(edit db, "s1")) == rule
}

test "fieldwork is dated when it starts" {
  rule = "fieldwork is dated when it starts"
  var draft = State {}
  draft.polls.insert("poll", Poll { settings })
  id = each("poll", "new")
  date: Moment? = each(none, started_at, now)
  started = Poll { settings, stage: :fieldwork, started_at: date }
  expect broken_rule_in(draft, "cora", db => db.polls.put(id, started))
    == if date == now { none } else { some(rule) }
  expect broken_rule("cora", db => edit_poll(edit db, it => { it.started_at = date }))
    == if date == started_at { none } else { some(rule) }
}

const closings_rule = "a closed spell is dated as it happens"
const lunch = ClosedSpell { closed_at: Moment.epoch() + 12h, reopened_at: Moment.epoch() + 13h }

test "a closing is dated when it's saved, and stays so" {
  date: Moment? = each(none, started_at, now)
  expect broken_rule("cora", db => close(edit db, date))
    == if date == now { none } else { some(closings_rule) }

  var closed = village()
  close(edit closed, started_at)
  expect broken_rule_in(closed, "cora", db => edit_poll(edit db, it => { it.closed_at = date }))
    == if date == started_at { none } else { some(closings_rule) }
}

fn close(edit db: State, at: Moment?) {
  edit_poll(edit db, it => {
    it.stage = :closed
    it.closed_at = at
  })
}

test "a reopening adds its spell to the others, if the time of closing was kept" {
  at_six = Moment.epoch() + 18h
  evening = ClosedSpell { closed_at: at_six, reopened_at: now }
  closed_at: Moment? = each(none, at_six)
  spells: List<ClosedSpell> = each(
    [],
    [lunch],
    [evening],
    [lunch, evening],
    [lunch, ClosedSpell { ..evening, closed_at: at_six + 1ms }],
    [lunch, ClosedSpell { ..evening, reopened_at: now - 1ms }],
  )
  var closed = village()
  edit_poll(edit closed, it => it.closed_spells.push(lunch))
  close(edit closed, closed_at)
  reopening = broken_rule_in(closed, "cora", db => edit_poll(edit db, it => {
    it = Poll { ..it, stage: :fieldwork, closed_at: none, closed_spells: spells }
  }))

  is_true = spells == if closed_at is none { [lunch] } else { [lunch, evening] }
  expect reopening == if is_true { none } else { some(closings_rule) }
}

test "a late reserve is dated when it's added" {
  rule = "a late reserve is dated when it's added"
  added_at: Moment? = each(none, started_at, now)
  added = House { ..new_house(), added_at }
  expect broken_rule("cora", db => db.houses.put(("poll", "r3"), added))
    == if added_at == now { none } else { some(rule) }
  expect broken_rule("cora", db => db.houses.put(("poll", "r2"), added))
    == if added_at is none { none } else { some(rule) }
}

test "a resident is never redrawn" {
  (rule, user_id) = ("a resident is never redrawn", each("ann", "cora"))
  expect broken_rule(user_id, db => list_adults(edit db, "s2", chosen: 1)) is none
  expect broken_rule(user_id, db => list_adults(edit db, "s1", chosen: 1)) == rule
  expect broken_rule(user_id, db => db.listings.remove(("poll", "s1"))) == rule
}

test "only its team lists an open house" {
  rule = "only its team lists an open house"
  expect broken_rule("bo", db => list_adults(edit db, "r1", chosen: 0)) is none
  expect broken_rule("mal", db => list_adults(edit db, "s2", chosen: 0)) == rule
  expect broken_rule("ann", db => list_adults(edit db, each("s3", "r2"), chosen: 0)) == rule
}

test "a draw is dated when it's saved" {
  listed_at = now + each(-1ms, 1ms)
  expect broken_rule("ann", db => list_adults(edit db, "s2", chosen: 0, listed_at: listed_at))
    == "a draw is dated when it's saved"
}

const visits_rule = "visits are only added, taken back or started over"
const attempts_rule = "an attempt is used exactly when one is due"
const times_rule = "a visit's time fits the record"

test "a visit is added by its recorder, at an open house, and not ahead of time" {
  expect broken_rule("ann", db => visit(edit db, "s1", 10, :completed)) is none
  expect broken_rule("bo", db => visit(edit db, "s1", 10, :completed)) == visits_rule
  expect broken_rule("ann", db => visit(edit db, "s1", 21, :completed)) == times_rule
  expect broken_rule("ann", db => visit(edit db, "s2", 10, :completed)) == times_rule
  expect broken_rule("ann", db => visit(edit db, each("s3", "r2"), 10, :nobody)) == visits_rule
}

fn interview_at(edit db: State, at: Moment) {
  visit(edit db, "s1", 10, :completed)
  edit_latest(edit db, "s1", it => { it.at = at })
}

test "an interview isn't dated before the minute of its draw" {
  expect broken_rule("ann", db => interview_at(edit db, drawn_at - each(0s, 30s))) is none
  expect broken_rule("ann", db => interview_at(edit db, drawn_at - each(30_001ms, 20m)))
    == times_rule
}

test "a visit that isn't due can't be passed off as an attempt" {
  refusal = broken_rule("ann", db => {
    lose(edit db, "s1", 11, :nobody)
    edit_house(edit db, "s1", home => { home.visits[1].is_attempt = true })
  })

  expect refusal == attempts_rule
}

test "no attempt is used outside the calling hours, by the village's clocks" {
  // Dili is nine hours ahead, so these hours end at 09:00 UTC and start again at 16:00.
  var before = village()
  edit_poll(edit before, it => {
    it.settings.zone = "Asia/Dili"
    it.settings.hours = CallingHours { start: 1, end: 18 }
  })

  (hour, part, is_in_hours) = each(
    (8, DayPart.evening, true),
    (9, DayPart.evening, false),
    (15, DayPart.morning, false),
    (16, DayPart.morning, true),
  )
  is_attempt = each(false, true)
  refusal = broken_rule_in(before, "ann", db => {
    visit(edit db, "s2", hour, :nobody)
    edit_latest(edit db, "s2", it => { it = Visit { ..it, part, is_attempt } })
  })

  if is_attempt == is_in_hours {
    expect refusal is none
  } else {
    expect refusal
      == if is_attempt { "no attempt is used outside the calling hours" } else { attempts_rule }
  }
}

const appointments_rule = "appointments follow from visits"

// Counts from the first midnight.
fn utc_time(elapsed: Duration) -> VillageTime {
  VillageClock("UTC").time_at(Moment.epoch() + elapsed)
}

fn appoint(edit db: State, id: Text, agreed: VillageTime?) {
  visit(edit db, id, 10, :appointment)
  edit_latest(edit db, id, it => { it.appointment = agreed })
}

test "an appointment is for after its visit and within 14 days, and a house has three" {
  expect broken_rule("ann", db => appoint(edit db, "s1", utc_time(each(10h + 1m, 24h * 15 - 1m))))
    is none
  agreed = each(none, some(utc_time(10h)), some(utc_time(24h * 15)))
  expect broken_rule("ann", db => appoint(edit db, "s1", agreed)) == appointments_rule

  var before = village()
  for made in 0..4 {
    expect broken_rule_in(before, "ann", db => appoint(edit db, "s1", utc_time(15h)))
      == if made < 3 { none } else { some(appointments_rule) }
    appoint(edit before, "s1", utc_time(15h))
  }
}

test "making an appointment uses no attempt and opens no reserve" {
  as_attempt = broken_rule("ann", db => {
    appoint(edit db, "s2", utc_time(15h))
    edit_latest(edit db, "s2", it => { it.is_attempt = true })
  })

  as_loss = broken_rule("ann", db => {
    appoint(edit db, "s2", utc_time(15h))
    edit_poll(edit db, it => it.give_up("s2"))
  })

  expect as_attempt == attempts_rule and as_loss == "one reserve opens for each house given up"
}

test "no attempt is used before an appointment" {
  var before = village()
  appoint(edit before, "s2", utc_time(15h))
  early_by = each(0ms, 1ms)
  refusal = broken_rule_in(before, "ann", db => {
    visit(edit db, "s2", 15, :nobody)
    edit_latest(edit db, "s2", it => { it.at -= early_by })
  })

  expect refusal
    == if early_by == 0ms { none } else { some("no attempt is used before an appointment") }
}

test "an appointment outlasts an early knock, and no other visit" {
  var before = village()
  appoint(edit before, "s1", utc_time(11h))
  hour = each(10, 11)
  outcome: Outcome = each(:nobody, :completed)
  left = each(none, some(utc_time(11h)), some(utc_time(12h)))
  refusal = broken_rule_in(before, "ann", db => {
    visit(edit db, "s1", hour, outcome)
    edit_latest(edit db, "s1", it => { it.appointment = left })
  })

  is_right = left == if hour == 10 and outcome is :nobody { some(utc_time(11h)) } else { none }
  expect refusal == if is_right { none } else { some(appointments_rule) }
}

test "after 100 visits, a house only takes an attempt, an interview or a refusal" {
  (rule, count) = ("a house with 100 visits takes no idle one", each(99, 100, 101))
  var before = village()
  for _ in 1..count { visit(edit before, "s1", 9, :nobody) }
  expect broken_rule_in(before, "ann", db => visit(edit db, "s1", 10, :nobody))
    == if count < 100 { none } else { some(rule) }
  expect broken_rule_in(before, "ann", db => appoint(edit db, "s1", utc_time(15h)))
    == if count < 100 { none } else { some(rule) }
  expect broken_rule_in(before, "ann", db => visit(edit db, "s1", 10, :completed)) is none
  expect broken_rule_in(before, "ann", db => lose(edit db, "s1", 10, :refused)) is none
  expect broken_rule_in(before, "ann", db => lose(edit db, "s1", 14, :nobody)) is none
}

test "a visit is never edited, and one that gave a house up is never taken back" {
  expect broken_rule(each("ann", "cora"), db => take_back(edit db, "s1")) is none
  expect broken_rule("bo", db => take_back(edit db, "s1")) == visits_rule
  expect broken_rule("cora", db => take_back(edit db, "s3")) == visits_rule
  expect broken_rule("ann", db => edit_house(edit db, "s1", it => { it.visits[0].note = "Dog" }))
    == visits_rule
}

fn start_over(edit db: State, id: Text) { edit_house(edit db, id, home => home.visits.clear()) }

test "only a coordinator starts a house over, during fieldwork, and it loses every visit" {
  var before = village()
  for _ in 0..2 { visit(edit before, "s1", 10, :nobody) }
  expect broken_rule_in(before, "cora", db => start_over(edit db, "s1")) is none
  expect broken_rule_in(before, each("ann", "bo"), db => start_over(edit db, "s1")) == visits_rule

  kept = each(0..3)
  all_but_one = broken_rule_in(before, "cora", db => {
    edit_house(edit db, "s1", home => { home.visits = [home.visits[kept]] })
  })

  expect all_but_one == visits_rule

  close(edit before, now)
  expect broken_rule_in(before, "cora", db => start_over(edit db, "s1"))
    == "a closed poll's results don't change"
}

test "a house that's given up is never started over, even along with its reserve" {
  var before = village()
  lose(edit before, "s1", 14, :nobody)
  (id, closes_reserve) = (each("s1", "s3"), each(false, true))
  refusal = broken_rule_in(before, "cora", db => {
    start_over(edit db, id)
    if closes_reserve {
      edit_poll(edit db, it => it.given_up.retain(lost => lost != id))
    }
  })

  expect refusal == visits_rule
}

test "a visit follows the house's latest, the start of fieldwork and its reserve's opening" {
  (id, earliest_hour) = each(("s1", 9), ("s2", 8), ("r1", 11))
  expect broken_rule("ann", db => visit(edit db, id, earliest_hour, :nobody)) is none
  too_early = broken_rule("ann", db => {
    visit(edit db, id, earliest_hour, :nobody)
    edit_latest(edit db, id, it => { it.at -= 1ms })
  })

  expect too_early == times_rule
}

test "a late reserve opens when it's added or when it's needed, whichever is later" {
  (added_hour, opened_hour) = each((10, 11), (13, 13))
  var before = village()
  edit_house(edit before, "r1", it => { it.added_at = Moment.epoch() + 1h * added_hour })
  early_by = each(0ms, 1ms)
  refusal = broken_rule_in(before, "ann", db => {
    visit(edit db, "r1", opened_hour, :nobody)
    edit_latest(edit db, "r1", it => { it.at -= early_by })
  })

  expect refusal == if early_by == 0ms { none } else { some(times_rule) }
}

test "no visit is dated in a minute throughout which its poll was closed" {
  var before = village()
  later = 3h + 30s
  tea = ClosedSpell { closed_at: lunch.closed_at + later, reopened_at: lunch.reopened_at + later }
  edit_poll(edit before, it => { it.closed_spells = [lunch, tea] })
  hour = each(12, 15)
  (past, is_open) = each((0ms, true), (59_999ms, true), (1m, false), (1h - 1ms, false), (1h, true))
  refusal = broken_rule_in(before, "ann", db => {
    visit(edit db, "s1", hour, :completed)
    edit_latest(edit db, "s1", it => { it.at += past })
  })

  expect refusal == if is_open { none } else { some(times_rule) }
}

test "a visit can't use an attempt by giving another time of day" {
  // Both knocks are in the morning, though they're two hours apart.
  refusal = broken_rule("ann", db => {
    lose(edit db, "s1", 11, :nobody)
    edit_latest(edit db, "s1", it => {
      it.part = each(:afternoon, :evening)
      it.is_attempt = true
    })
  })

  expect refusal == times_rule
}

test "a visit's time of day is the village's" {
  // 10:00 UTC is 7 PM in Dili.
  var in_dili = village()
  edit_poll(edit in_dili, it => { it.settings.zone = "Asia/Dili" })
  part: DayPart = each(:morning, :afternoon, :evening)
  refusal = broken_rule_in(in_dili, "ann", db => {
    visit(edit db, "s2", 10, :nobody)
    edit_latest(edit db, "s2", it => { it.part = part })
  })

  expect refusal == if part is :evening { none } else { some(times_rule) }
}

test "a refusal can't date its reserve's opening by giving another time of recording" {
  refusal = broken_rule("ann", db => {
    lose(edit db, "s2", 10, :refused)
    edit_latest(edit db, "s2", it => { it.recorded_at += each(-1ms, 1ms) })
  })

  expect refusal == times_rule
}

test "one reserve opens for each house given up" {
  rule = "one reserve opens for each house given up"
  outcome: Outcome = each(:refused, :nobody)
  expect broken_rule("ann", db => lose(edit db, "s1", 14, outcome)) is none
  expect broken_rule("ann", db => visit(edit db, "s1", 14, outcome)) == rule
  expect broken_rule("ann", db => lose(edit db, "s2", 14, :nobody)) == rule
  expect broken_rule("cora", db => edit_poll(edit db, it => it.give_up("s3"))) == rule
  expect broken_rule("cora", db => edit_poll(edit db, it => it.given_up.clear())) == rule
}

// Plays random fieldwork against the server, and compares it with a poll that's kept by hand.
import calls { ExportCall, Seen }
import random { Rng }
import time
import server/scenarios { TestClient, wait }
import ../share/calling_hours { CallingHours, daytime, whole_day }
import ../share/terms { Outcome }
import ./doors { Appointment }
import ./draws
import ./index_cards { Card, CardBox, Place, day, hour }
import ./main { play }
import ./poll { AttemptCount }
import ./progress
import ./sample
import ./village { Village, started_village }
import ./village_time { VillageTime }
import ./visits { Receipt, Report }

with scenarios

type Step =
  | list
  | visit(outcome: Outcome, typed: Int?)
  | appoint(typed: Int?, agreed: Int?)
  | take_back
  | start_over
  | add_reserve
  | close_or_reopen
  | correct_zone(Place)

data Person { name: Text, client: TestClient }

test "every house matches its index card, after each of many steps" {
  set_time_limit(5m)
  (attempts, place) = (each(1..=6), each(Place.all))
  play(() => {
    box = play_fieldwork(u64(attempts * 3 + Int(place)), attempts, place)

    // Otherwise the run was too short to reach the last attempt.
    expect box.cards[0].standing() == :unreached
  })
}

test "every house matches its index card in a poll with calling hours" {
  set_time_limit(5m)
  (hours, place) = (each(daytime, CallingHours { start: 11, end: 18 }), each(Place.all))
  play(() => {
    box = play_fieldwork(u64(hours.start * 3 + Int(place)), 3, place, hours: hours)
    expect box.cards[0].standing() == :unreached
  })
}

test "every house matches its index card when appointments are made too" {
  set_time_limit(5m)
  (hours, knocks) = each((whole_day, 0), (daytime, 0), (daytime, 97))
  place = each(Place.all)
  play(() => {
    seed = u64(knocks + hours.start + Int(place))
    box = play_fieldwork(seed, 3, place, knocks: knocks, hours: hours, has_appointments: true)
    expect box.cards.any(card => card.entries.any(it => it.is_early))
  })
}

test "a house with nearly 100 visits matches its index card too, and is still finished" {
  set_time_limit(5m)
  place = each(Place.all)
  play(() => {
    crowded = play_fieldwork(u64(Int(place)), 6, place, knocks: 99).cards[0]
    expect crowded.standing() == :unreached and 100 < crowded.entries.size <= 106
  })
}

test "every house matches its index card when houses are started over too" {
  set_time_limit(5m)
  (attempts, place) = (each(2, 4), each(Place.all))
  play(() => {
    seed = u64(attempts * 3 + Int(place))
    box = play_fieldwork(
      seed,
      attempts,
      place,
      hours: daytime,
      has_appointments: true,
      has_fresh_starts: true,
    )
    expect box.fresh_starts > 0
  })
}

// S1 is knocked at `knocks` times before the random steps begin.
fn play_fieldwork(
  seed: u64,
  attempts: AttemptCount,
  place: Place,
  knocks: Size = 0,
  hours: CallingHours = whole_day,
  has_appointments: Bool = false,
  has_fresh_starts: Bool = false,
) -> CardBox {
  village =
    started_village(sampled: 3, reserves: 2, attempts: attempts, zone: place.zone, hours: hours)
  var people = ["ann", "bo"].map(name => Person { name, client: village.hire(name) })
  people.push(Person { name: "Admin", client: village.coordinator })
  cards = ["S1", "S2", "S3"].map(code => Card { code, opened_at: 30 })
  var box = CardBox {
    place,
    required_attempts: attempts,
    cards,
    calling_hours: (hours.start, hours.end),
  }

  for _ in 0..2 { expect box.add_reserve() }
  for _ in 0..knocks {
    take_step(village, edit box, people[0], 0, :visit(:nobody, none))
  }

  // The work then runs through the night when New York's clocks change.
  if place is :new_york { let_pass(edit box, 11 * day) }
  var dice = random.new(seed)
  for _ in 0..40 + 15 * attempts {
    minutes = choose_wait(box, edit dice)
    let_pass(edit box, 60 * minutes)
    position = choose_house(box, edit dice)
    odds = if box.cards[position].appointment() is none { 3 } else { 8 }
    step = if has_fresh_starts and dice.below(5) == 0 {
      Step.start_over
    } else if has_appointments and dice.below(odds) == 0 {
      choose_appointment(box, box.cards[position], edit dice)
    } else {
      choose_step(box, position, edit dice)
    }

    take_step(village, edit box, people[dice.below(3)], position, step)
    expect_same_progress(village, box)
    if box.cards[position].opened_at is not none { expect_same_house(village, box, position) }
  }

  box
}

fn let_pass(edit box: CardBox, seconds: Int) {
  wait(1s * seconds, jumps: 1)
  box.now += seconds
}

// Returns some minutes. A few waits end where the calling hours next start or end, or just before.
// Those are long, and a run has to be over before its sessions expire.
fn choose_wait(box: CardBox, edit dice: Rng) -> Int {
  (start, end) = box.calling_hours
  if end - start == 24 or dice.below(4) > 0 {
    return [1, 60, 119, 120, 300, 1 + dice.below(900)][dice.below(6)]
  }

  minute = box.clock_at(box.now) / 60 + dice.below(2)
  1 + min((start * 60 - minute - 1).floor_mod(24 * 60), (end * 60 - minute - 1).floor_mod(24 * 60))
}

// Most steps are at the first open house, so that it gets through all of its attempts, or at one
// that has an appointment, so that some come before its time.
fn choose_house(box: CardBox, edit dice: Rng) -> Size {
  appointed = box.cards.find_last_where(it => it.standing() is :appointment)
  if appointed is some(position) and dice.below(2) == 0 { return position }
  any_house = dice.below(box.cards.size)
  first_open = box.cards.find_where(it => it.is_unfinished())
  if dice.below(3) == 0 { any_house } else { first_open else any_house }
}

fn choose_step(box: CardBox, position: Size, edit dice: Rng) -> Step {
  if box.is_closed and dice.below(2) == 0 { return :close_or_reopen }
  if box.is_closed and dice.below(4) == 0 { return :add_reserve }
  if box.tally().to_visit == 0 and box.tally().unreplaced > 0 { return :add_reserve }
  typed = if dice.below(3) == 0 { choose_time(box, box.cards[position], edit dice) } else { none }
  match dice.below(40) {
    0..=3 => :list
    4..=7 if position == 0 => :visit(:nobody, typed)  // Nobody is ever home at S1.
    4..=6 => :visit(:completed, typed)
    7 => :visit(:refused, typed)
    8..=12 => :take_back
    13 => :add_reserve
    14 => :close_or_reopen
    15 => :correct_zone(Place.all[dice.below(3)])
    else => :visit(:nobody, typed)
  }
}

// Most agreed times are within 36 hours, and the rest are on or beside a limit.
fn choose_appointment(box: CardBox, card: Card, edit dice: Rng) -> Step {
  typed = if dice.below(3) == 0 { choose_time(box, card, edit dice) } else { none }
  shown = box.clock_at(typed else box.now) / 60 * 60
  agreed = match dice.below(8) {
    0 => none
    1 => shown + 60 * dice.below(2)
    2 => (shown / day + 15) * day - 60 * dice.below(2)
    else => shown + hour * (1 + dice.below(36))
  }

  :appoint(typed, agreed)
}

// Returns a whole minute that's on or beside one of the limits on a typed time.
fn choose_time(box: CardBox, card: Card, edit dice: Rng) -> Int {
  var limits: List<Int?> = [
    box.now,
    box.now - dice.below(day / 4),
    box.sign_turned_at.last(),
    box.sign_turned_at.get(box.sign_turned_at.size - 2),
    card.opened_at,
    card.drawn_at,
    card.entries.last()?.at,
    card.attempts().last().map(it => it.at + 7200),
  ]

  if card.appointment() is some(agreed) { limits += List.filled(4, some(box.when_shown(agreed))) }
  60 * ((limits[dice.below(limits.size)] else box.now).floor_div(60) + dice.below(3) - 1)
}

fn shown_at(place: Place, at: Int) -> VillageTime {
  on_the_clock(9 * hour + at - at.floor_mod(60) + place.offset_at(at))
}

fn on_the_clock(shown: Int) -> VillageTime {
  local = (time.parse("2027-03-01T00:00:00Z") else panic("that's a time")) + 1s * shown
  VillageTime { date: time.date(local), time: time.time_of_day(local) }
}

// Returns none if the call is turned down. A server error doesn't count as that.
fn Person.ask<T: Owned>(self, call: ExportCall<T>) -> T? {
  @client.send(call) catch refusal {
    expect refusal.kind is :invalid | :forbidden | :not_found
    return none
  }
}

fn take_step(village: Village, edit box: CardBox, person: Person, position: Size, step: Step) {
  (office, card) = (village.coordinator, copy box.cards[position])
  house_id = village.id_of(card.code)
  seen = Seen.of(if card.entries.is_empty() { [] } else { village.house(card.code).visits })
  match step {
    :list => {
      reply = person.ask(Server.draws.list_adults(village.id, house_id, ["Ida", "Joel"]))
      expect (reply == :drawn) == box.draw(position)
    }
    :visit(outcome, typed) => {
      report = Report { outcome, earlier: typed.map(at => shown_at(box.place, at)) }
      receipt = person.ask(Server.visits.record(village.id, house_id, seen, report, true))
      is_accepted = box.visit(position, person.name, outcome, typed)
      expect receipt == if is_accepted { some(receipt_for(box.cards[position])) } else { none }
    }
    :appoint(typed, agreed) => {
      earlier = typed.map(at => shown_at(box.place, at))
      report = Report { outcome: :appointment, earlier, agreed: agreed.map(on_the_clock) }
      receipt = person.ask(Server.visits.record(village.id, house_id, seen, report, false))
      is_accepted = box.visit(position, person.name, :appointment, typed, agreed: agreed)
      expect receipt == if is_accepted { some(Receipt.appointed) } else { none }
    }
    :take_back => {
      reply = person.ask(Server.visits.take_back(village.id, house_id, seen))
      expect (reply is not none) == box.take_back(position, person.name)
    }
    :start_over => {
      reply = person.ask(Server.visits.start_over(village.id, house_id, seen))
      expect (reply is not none) == box.start_over(position, person.name)
    }
    :add_reserve => {
      adding = Server.sample.add(village.id, :reserve, "{box.cards.size - 2} Weir Lane")
      expect (Person { name: "Admin", client: office }.ask(adding) is not none) == box.add_reserve()
    }
    :close_or_reopen => {
      box.close_or_reopen()
      village.set_closed(box.is_closed)
    }
    :correct_zone(place) => {
      village.correct_zone(place.zone)
      box.place = place
    }
  }
}

fn receipt_for(card: Card) -> Receipt {
  if card.replaced_by is some(code) { return :replaced("{code[1..]} Weir Lane") }
  if card.given_up_at is not none { return :not_replaced }
  if card.standing() is :completed { return :completed }
  :unanswered(card.entries.last()?.is_attempt == true)
}

fn expect_same_progress(village: Village, box: CardBox) {
  shown = village.coordinator.send(Server.progress.overview(village.id))
  expect shown.tally == box.tally()
  expect shown.houses.map(it => (it.code, it.standing, it.attempts, it.replaced_by))
    == box.cards.map(it => (it.code, it.standing(), Int(it.attempts().size), it.replaced_by))
}

fn expect_same_house(village: Village, box: CardBox, position: Size) {
  card = box.cards[position]
  shown = village.house(card.code)
  expect shown.visits.map(it => (it.at, it.part, it.outcome, it.is_attempt, it.recorder))
    == card.entries.map(
      it => (shown_at(box.place, it.at), it.part, it.outcome, it.is_attempt, it.recorder)
    )
  expect (shown.household is none) == (card.drawn_at is none)
  expect shown.visits.map(it => it.agreed) == card.entries.map(it => it.agreed.map(on_the_clock))
  expect shown.summary.appointment == card.appointment().map(agreed => Appointment {
    agreed: on_the_clock(agreed),
    is_overdue: not box.is_closed and box.now >= box.when_shown(agreed) + hour,
  })

  is_due_now = shown.summary.advice.map(it => it.wait_for is none)
  needs_advice = card.standing() is :revisit and not box.is_closed
  expect is_due_now == if needs_advice { some(box.is_due(position, box.now)) } else { none }
}

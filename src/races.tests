// Five calls are made from screens that were all opened at the same moment. The store makes one
// change at a time, so however they overlap, the ending has to be that of some order.
import calls { Seen }
import tasks
import server/scenarios { TestClient }
import ../share/terms { Outcome, Standing }
import ./draws
import ./index_cards { Card, CardBox, day, hour }
import ./main { play }
import ./progress
import ./sample
import ./stages
import ./village { Village, march, orders_of, started_village }
import ./visit_rows { VisitRow }
import ./visits { Report }

with scenarios

// Each person lists only her own name, so the resident shows whose list stood. A position is 0 for
// S1, and 1 for S2. Every appointment is for 6 PM on March 2.
type Move =
  | list(person: Text)
  | visit(person: Text, position: Size, outcome: Outcome)
  | take_back(person: Text, position: Size)
  | start_over(position: Size)
  | add_reserve
  | set_closed(Bool)

const for_the_draw: List<Move> = [
  :list("ann"), :list("bo"), :list("Admin"), :visit("ann", 0, :completed),
  :visit("bo", 0, :refused),
]

const for_the_reserve: List<Move> = [
  :visit("ann", 0, :refused), :visit("bo", 0, :refused), :visit("bo", 1, :nobody),
  :take_back("ann", 1), :add_reserve,
]

const for_the_closing: List<Move> = [
  :visit("ann", 0, :refused), :visit("bo", 1, :nobody), :add_reserve, :set_closed(true),
  :set_closed(false),
]

const for_the_appointment: List<Move> = [
  :visit("ann", 1, :appointment), :visit("bo", 1, :appointment), :visit("bo", 1, :nobody),
  :take_back("ann", 1), :set_closed(true),
]

const for_the_fresh_start: List<Move> = [
  :start_over(1), :visit("bo", 1, :nobody), :visit("ann", 1, :appointment), :take_back("ann", 1),
  :set_closed(true),
]

const every_race: List<List<Move>> = [
  for_the_draw,
  for_the_reserve,
  for_the_closing,
  for_the_appointment,
  for_the_fresh_start,
]

data Ending {
  took_effect: List<Bool>,          // for each move
  resident: Text?,                  // at S1
  houses: List<(Standing, Text?)>,  // each one's standing, and the reserve that replaces it
}

test "five calls from the same moment end as the index cards do, in each of their 120 orders" {
  set_time_limit(5m)
  (moves, order) = (each(every_race), each(orders_of(5)))
  play(() => {
    race = line_up()
    var took_effect = List.filled(moves.size, false)
    for i in order { took_effect[i] = race.make(moves[i]) }
    expect race.ending(took_effect) == ending_by_hand(moves, order)
  })
}

test "five calls that overlap end as one of those orders does" {
  set_time_limit(5m)
  (moves, first) = (each(every_race), each(0..5))
  play(() => {
    race = line_up()
    started = simulate(only: [], () => tasks.map_index(5, i => race.make(moves[(first + i) % 5])))
    ending = race.ending(List.filled_by(5, i => started[(5 + i - first) % 5]))
    expect orders_of(5).any(order => ending == ending_by_hand(moves, order))
  })
}

// ## On the server

data Race {
  village: Village,
  ann: TestClient,
  bo: TestClient,
  house_ids: List<Text>,
  screens: List<List<VisitRow>>,
}

// Nobody has been to S1, S2 is due for its last attempt, and there's one reserve.
fn line_up() -> Race {
  village = started_village(sampled: 2, reserves: 1, attempts: 2)
  (ann, bo) = (village.hire("ann"), village.hire("bo"))
  village.record(ann, "S2", :nobody)
  village.wait_until(march(1, 13, 0))
  house_ids = village.plan().sample.map(it => it.id)
  Race { village, ann, bo, house_ids, screens: [[], village.house("S2").visits] }
}

fn Race.client(self, person: Str) -> TestClient {
  match person {
    "ann" => @ann
    "bo" => @bo
    else => @village.coordinator
  }
}

// Returns whether the move took effect.
fn Race.make(self, move: Move) -> Bool {
  poll_id = @village.id
  reply = match move {
    :list(person) =>
      @client(person).post_call(Server.draws.list_adults(poll_id, @house_ids[0], [person]))
    :visit(person, at, outcome) => {
      (seen, report) = (Seen.of(@screens[at]), Report { outcome, agreed: march(2, 18, 0) })
      @client(person).post_call(Server.visits.record(poll_id, @house_ids[at], seen, report, true))
    }
    :take_back(person, at) => @client(person)
      .post_call(Server.visits.take_back(poll_id, @house_ids[at], Seen.of(@screens[at])))
    :start_over(at) => @village.coordinator.post_call(
      Server.visits.start_over(poll_id, @house_ids[at], Seen.of(@screens[at]))
    )
    :add_reserve => @village.coordinator.post_call(Server.sample.add(poll_id, :reserve, "Mill"))
    :set_closed(is_closed) =>
      @village.coordinator.post_call(Server.stages.set_closed(poll_id, is_closed))
  }

  expect reply.status() < 500
  reply.status() < 300 and not reply.contains("already_listed")
}

fn Race.ending(self, took_effect: List<Bool>) -> Ending {
  houses = @village.coordinator.send(Server.progress.overview(@village.id)).houses
  Ending {
    took_effect,
    resident: @village.house("S1").summary.resident,
    houses: houses.map(it => (it.standing, it.replaced_by)),
  }
}

// ## By hand

fn ending_by_hand(moves: [Move], order: [Size]) -> Ending {
  cards = ["S1", "S2"].map(code => Card { code, opened_at: 30 })
  var box = CardBox { place: :greenwich, required_attempts: 2, cards }
  expect box.add_reserve()
  expect box.visit(1, "ann", :nobody, none)
  box.now += 4 * hour

  screens = box.cards.map(card => card.entries)
  var took_effect = List.filled(moves.size, false), resident: Text? = none
  for i in order {
    took_effect[i] = match moves[i] {
      :list(_) => box.draw(0)
      :visit(person, at, outcome) => {
        agreed = if outcome is :appointment { some(day + 18 * hour) } else { none }
        box.cards[at].entries == screens[at]
          and box.visit(at, person, outcome, none, agreed: agreed)
      }
      :take_back(person, at) => box.cards[at].entries == screens[at] and box.take_back(at, person)
      :start_over(at) => box.cards[at].entries == screens[at] and box.start_over(at, "Admin")
      :add_reserve => box.add_reserve()
      :set_closed(is_closed) => {
        if is_closed != box.is_closed { box.close_or_reopen() }
        true
      }
    }

    if took_effect[i] and moves[i] is :list(person) { resident = copy person }
  }

  Ending { took_effect, resident, houses: box.cards.map(it => (it.standing(), it.replaced_by)) }
}

// Plays random fieldwork against the server, and compares it with a tally kept by hand.
import random
import server/scenarios { wait }
import ../share/terms { Outcome, Standing }
import ./main { play }
import ./progress
import ./village { started_village }

const codes: List<Text> = ["S1", "S2", "S3", "S4", "R1", "R2", "R3"]

// An index card for each house. This models a poll that requires three attempts.
data Card { standing: Standing, hours_tried: List<Int> = [] }

fn time_of_day(hour: Int) -> Int { [12, 17].count(start => hour % 24 >= start) }

fn note_visit(edit cards: List<Card>, position: Size, outcome: Outcome, hour: Int) {
  edit card = cards[position]
  if card.hours_tried.all(tried => time_of_day(tried) != time_of_day(hour) and hour >= tried + 2) {
    card.hours_tried.push(hour)
  }

  card.standing = match outcome {
    :completed => :completed
    :refused => :refused
    :nobody => if card.hours_tried.size == 3 { :unreached } else { :revisit }
  }

  if card.standing is :refused | :unreached
      and cards.find_where(it => it.standing is :waiting) is some(next) {
    cards[next].standing = :unvisited
  }
}

test "every house's standing matches its index card, after each of many visits" with scenarios {
  set_time_limit(5m)
  seed = each(1..=8)
  play(() => {
    village = started_village(sampled: 4, reserves: 3)
    office = village.coordinator
    var cards = codes.map(code => Card {
      standing: if code.starts_with("S") { :unvisited } else { :waiting },
    })

    var dice = random.new(u64(seed)), hour = 9
    for _ in 0..50 {
      (position, hours) = (dice.below(codes.size), dice.below(3))
      outcome: Outcome = match dice.below(12) {
        0 => :completed
        1 => :refused
        else => :nobody
      }

      wait(1h * hours)
      hour += hours

      is_open = cards[position].standing is :unvisited | :revisit
      if is_open and outcome is :completed { village.list_adults(office, codes[position], ["Ida"]) }
      expect is_open != (village.record(office, codes[position], outcome) fails _)
      if is_open { note_visit(edit cards, position, outcome, hour) }
      expect office.send(Server.progress.overview(village.id)).houses.map(it => it.standing)
        == cards.map(it => it.standing)
    }
  })
}

// A poll that's kept by hand, on index cards. It's written from NOTES.md, and calls none of the
// server's logic. Its times are in seconds since fieldwork's first minute, which is 09:00 UTC.
import ../share/terms { DayPart, Outcome, Standing }
import ./tallies { Rate, Tally }

pub table Place | zone: Str {
  greenwich     | "UTC"
  kathmandu     | "Asia/Kathmandu"
  new_york      | "America/New_York"
}

pub const hour = 3600
pub const day = 24 * hour

// New York's clocks go forward on March 14, at 07:00 UTC.
pub fn Place.offset_at(self, at: Int) -> Int {
  match self {
    :greenwich => 0
    :kathmandu => 5 * hour + 45 * 60
    :new_york => if at < 13 * day - 2 * hour { -5 * hour } else { -4 * hour }
  }
}

// An agreed time is what the village's clocks will show, in seconds since the first day's midnight.
pub data Entry {
  at: Int,
  part: DayPart,
  outcome: Outcome,
  is_attempt: Bool,
  recorder: Text,
  agreed: Int?,
  is_early: Bool,  // for a knock before the time that had been agreed
}

pub data Card {
  code: Text,
  opened_at: Int?,  // none while it waits in reserve
  drawn_at: Int? = none,
  entries: List<Entry> = [],
  given_up_at: Int? = none,
  replaced_by: Text? = none,
}

pub data CardBox {
  place: Place,
  required_attempts: Int,
  cards: List<Card>,
  calling_hours: (Int, Int) = (0, 24),
  now: Int = 30,  // The server's clock is always some way into a minute, and a typed time isn't.
  is_closed: Bool = false,
  sign_turned_at: List<Int> = [],  // each closing, followed by its reopening
  unreplaced: List<Size> = [],     // the positions of the cards that are owed a reserve
  fresh_starts: Int = 0,
}

pub fn Card.attempts(self) -> List<Entry> { @entries.filter(it => it.is_attempt) }

pub fn Card.appointment(self) -> Int? { @entries.last_where(it => not it.is_early)?.agreed }

pub fn Card.standing(self) -> Standing {
  if @opened_at is none { return :waiting }
  if @entries.any(it => it.outcome is :completed) { return :completed }
  if @entries.any(it => it.outcome is :refused) { return :refused }
  if @given_up_at is not none { return :unreached }
  if @appointment() is not none { return :appointment }
  if @entries.is_empty() { :unvisited } else { :revisit }
}

pub fn Card.is_unfinished(self) -> Bool { @standing() is :unvisited | :revisit | :appointment }

// Returns what the village's clocks show, in seconds since the first day's midnight.
pub fn CardBox.clock_at(self, at: Int) -> Int { 9 * hour + at + @place.offset_at(at) }

// Returns when the clocks show this. An hour that they skip moves forward.
pub fn CardBox.when_shown(self, shown: Int) -> Int {
  by_summer_time = shown - 9 * hour - @place.offset_at(100 * day)
  shown - 9 * hour - @place.offset_at(by_summer_time)
}

pub fn CardBox.part_at(self, at: Int) -> DayPart {
  of_day = @clock_at(at).floor_mod(day)
  if of_day < 12 * hour { :morning } else if of_day < 17 * hour { :afternoon } else { :evening }
}

pub fn CardBox.is_due(self, position: Size, at: Int) -> Bool {
  (of_day, (start, end)) = (@clock_at(at).floor_mod(day), @calling_hours)
  if of_day < start * hour or of_day >= end * hour { return false }

  (attempts, part) = (@cards[position].attempts(), @part_at(at))
  var this_round = List<DayPart>()
  for attempt in attempts {
    this_round.push(attempt.part)
    if this_round.size == 3 { this_round.clear() }
  }

  last = attempts.last() else return true
  at >= last.at + 2 * hour and part != last.part and not this_round.has(part)
}

pub fn CardBox.is_open(self, position: Size) -> Bool {
  not @is_closed and @cards[position].is_unfinished()
}

pub fn CardBox.close_or_reopen(edit self) {
  @is_closed = not @is_closed
  @sign_turned_at.push(@now)
}

fn CardBox.was_closed_all_minute(self, at: Int) -> Bool {
  minutes = @sign_turned_at.map(it => it / 60)
  not minutes.has(at / 60) and minutes.count(it => it < at / 60) % 2 == 1
}

// Each of these returns false, and changes nothing, if the app should turn it down.

pub fn CardBox.draw(edit self, position: Size) -> Bool {
  if not @is_open(position) or @cards[position].drawn_at is not none { return false }
  @cards[position].drawn_at = @now
  true
}

pub fn CardBox.visit(
  edit self,
  position: Size,
  recorder: Str,
  outcome: Outcome,
  typed: Int?,
  agreed: Int? = none,
) -> Bool {
  card = copy @cards[position]
  var at = typed else @now
  if outcome is :completed {
    drawn_at = card.drawn_at else return false
    if at.floor_div(60) < drawn_at / 60 { return false }
    at = max(at, drawn_at)
  }

  earliest = card.entries.last()?.at else (card.opened_at else 0)
  if at.floor_div(60) < earliest / 60 { return false }
  at = max(at, earliest)
  if not @is_open(position) or at > @now { return false }
  if @was_closed_all_minute(at) { return false }

  if outcome is :appointment and not @may_agree(card, at, agreed) { return false }

  is_early = outcome is :nobody and card.appointment() is some(shown) and at < @when_shown(shown)
  is_attempt = outcome is :nobody and not is_early and @is_due(position, at)
  if card.entries.size >= 100 and outcome is :nobody and not is_attempt { return false }

  @cards[position].entries.push(Entry {
    at,
    part: @part_at(at),
    outcome,
    is_attempt,
    recorder,
    agreed,
    is_early,
  })

  if outcome is :refused or @cards[position].attempts().size == @required_attempts {
    @cards[position].given_up_at = @now
    @unreplaced.push(position)
    @open_reserve()
  }

  true
}

fn CardBox.may_agree(self, card: Card, at: Int, agreed: Int?) -> Bool {
  shown = agreed else return false
  card.entries.size < 100
    and card.entries.count(it => it.agreed is not none) < 3
    and at < @when_shown(shown)
    and shown < (@clock_at(at) / day + 15) * day
}

pub fn CardBox.take_back(edit self, position: Size, person: Str) -> Bool {
  latest = copy (@cards[position].entries.last() else return false)
  if @is_closed or @cards[position].given_up_at is not none { return false }
  if person != latest.recorder and person != "Admin" { return false }
  _ = @cards[position].entries.pop()
  true
}

pub fn CardBox.start_over(edit self, position: Size, person: Str) -> Bool {
  if person != "Admin" or @is_closed or @cards[position].entries.is_empty() { return false }
  if @cards[position].given_up_at is not none { return false }
  @cards[position].entries.clear()
  @fresh_starts += 1
  true
}

pub fn CardBox.add_reserve(edit self) -> Bool {
  if @is_closed { return false }
  number = @cards.count(it => it.code.starts_with("R")) + 1
  @cards.push(Card { code: "R{number}", opened_at: none })
  @open_reserve()
  true
}

fn CardBox.open_reserve(edit self) {
  next = @cards.find_where(it => it.opened_at is none) else return
  if @unreplaced.is_empty() { return }
  lost = @unreplaced.remove(0)
  @cards[next].opened_at = @now
  @cards[lost].replaced_by = copy @cards[next].code
}

pub fn CardBox.tally(self) -> Tally {
  Tally {
    overall: rate_of(@cards.filter(it => it.opened_at is not none)),
    of_sample: rate_of(@cards.filter(it => it.code.starts_with("S"))),
    to_visit: @cards.count(it => it.is_unfinished()),
    reserves_left: @cards.count(it => it.opened_at is none),
    unreplaced: @unreplaced.size,
  }
}

fn rate_of(cards: [Card]) -> Rate {
  Rate { completed: cards.count(it => it.standing() is :completed), houses: cards.size }
}

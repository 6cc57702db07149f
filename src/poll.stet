// A poll as it's saved, and which of its reserves have opened.
import ../share/calling_hours { CallingHours }
import ../share/terms { DayPart, Outcome, Stage, Standing }
import ./attempts
import ./house { House }
import ./village_time { VillageClock, VillageTime }

// A new one has to be a `NewPollName` too, since this admits old ones in which nothing can be seen.
pub type PollName = Text
  where not it.is_blank() and it.char_count() <= 80, "Enter a name of up to 80 characters."

// A form shows the message that follows a `where`.
pub type AttemptCount = Int where 1 <= it <= 6, "Choose from 1 to 6 attempts."

// `zone` names the village's time zone, which decides the time of day of each visit.
pub data Settings {
  name: PollName,
  zone: Text,
  required_attempts: AttemptCount,
  hours: CallingHours = calling_hours.whole_day,  // for polls that were saved without any
}

pub data ClosedSpell { closed_at: Moment, reopened_at: Moment }

pub data Poll {
  settings: Settings,
  stage: Stage = :planning,
  started_at: Moment? = none,
  team: List<Text> = [],      // the interviewers' ids
  sample: List<Text> = [],    // the sampled houses' ids
  reserves: List<Text> = [],  // the reserves' ids, in the order that they open

  // The ids of the houses that have been given up, earliest first. The reserve at the same position
  // replaces each, so there's no flag on a reserve that could fall out of step.
  given_up: List<Text> = [],

  // When it was closed, if it still is, and the spells that have ended. The first release didn't
  // keep these, so a closed poll may have no time.
  closed_at: Moment? = none,
  closed_spells: List<ClosedSpell> = [],
}

pub fn Poll.clock(self) -> VillageClock { VillageClock(@settings.zone) }

// A typed time has no seconds, so the minutes of closing and of reopening count as open.
pub fn Poll.was_closed_at(self, at: Moment) -> Bool {
  // The rules call this too. It's true just when a spell takes in the whole of that minute.
  spec start = at.ms() - at.ms().floor_mod(60_000)
  claim result == any spell in @closed_spells {
    spell.closed_at.ms() < start and start + 60_000 <= spell.reopened_at.ms()
  }

  @closed_spells.any(it => minute_of(it.closed_at) < minute_of(at) < minute_of(it.reopened_at))
}

fn minute_of(at: Moment) -> Int { at.ms().floor_div(60_000) }

pub fn Poll.open_reserves(self) -> [Text] {
  claim result.size == min(@given_up.size, @reserves.size) and @reserves.starts_with(result)

  @reserves[..min(@given_up.size, @reserves.size)]
}

pub fn Poll.give_up(edit self, house_id: Str) {
  // Exactly the next reserve opens, if one is left.
  spec opened = (old self).open_reserves()
  claim if opened.size < @reserves.size {
    @open_reserves() == opened + [@reserves[opened.size]]
  } else {
    @open_reserves() == opened
  }

  // No house loses the reserve that it was given.
  claim every id in old @given_up { @reserve_for(id) == (old self).reserve_for(id) }

  @given_up.push(house_id)
}

pub fn Poll.houses_in_play(self) -> List<Text> { @sample + @open_reserves() }

// Returns a code such as S4 or R2, for a position in `houses_in_play`.
pub fn Poll.code_at(self, position: Size) -> Text {
  if position < @sample.size { "S{position + 1}" } else { "R{position - @sample.size + 1}" }
}

pub fn Poll.standing_of(self, home: House) -> Standing {
  // The rules call this too, so it says in full which houses are given up.
  spec outcome = home.visits.last()?.outcome
  spec has_used_all = home.visits.count(visit => visit.is_attempt) >= @settings.required_attempts
  spec is_undecided = outcome == :nobody or outcome == :appointment
  claim result.is_given_up() == (outcome == :refused or (is_undecided and has_used_all))
  claim result.takes_visits() == (outcome != :completed and not result.is_given_up())

  home.standing(@settings.required_attempts)
}

// Returns the house's appointment, if it's for later than this.
pub fn Poll.appointment_after(self, home: House, at: Moment) -> VillageTime? {
  agreed = try home.appointment()
  if at < @clock().moment_of(agreed) { agreed } else { none }
}

pub fn Poll.would_use_attempt(
  self,
  home: House,
  outcome: Outcome,
  at: Moment,
  part: DayPart,
) -> Bool {
  // The rules call this too, so only its own claim would notice a mistake in it.
  spec made = home.attempts_made()
  spec has_rested = if made.last() is some(latest) { at >= latest.at + 2h }
  spec is_in_hours = @settings.hours.start <= @clock().hour_at(at) < @settings.hours.end
  spec is_early =
    home.visits.last()?.appointment is some(agreed) and at < @clock().moment_of(agreed)
  spec is_due = is_in_hours and has_rested and attempts.is_left_to_try(made, part)
  claim result == (outcome is :nobody and is_due and not is_early)

  outcome is :nobody
    and @appointment_after(home, at) is none
    and @settings.hours.include(@clock().hour_at(at))
    and attempts.is_due(home.attempts_made(), at, part)
}

pub fn Poll.is_in_play(self, house_id: Str) -> Bool {
  // The rules call this too.
  spec is_open_reserve = any i, id in @reserves { id == house_id and i < @given_up.size }
  claim result == (@sample.has(house_id) or is_open_reserve)

  @sample.has(house_id) or @open_reserves().has(house_id)
}

// Returns the reserve that replaces this house.
pub fn Poll.reserve_for(self, house_id: Str) -> Text? {
  @reserves.get(try @given_up.find(house_id))
}

pub fn Poll.reserve_code_for(self, house_id: Str) -> Text? {
  position = try @reserves.find(try @reserve_for(house_id))
  @code_at(@sample.size + position)
}

// Returns the house that this reserve replaces.
pub fn Poll.opened_for(self, reserve_id: Str) -> Text? {
  @given_up.get(try @reserves.find(reserve_id))
}

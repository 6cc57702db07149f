// A house and its visits, as they're saved. Its standing follows from those.
import ../share/terms { DayPart, Outcome, Standing }
import ./attempts { Attempt }
import ./village_time { VillageTime }

// A new one has to be a `NewAddress` too, since this admits old ones in which nothing can be seen.
pub type Address = Text
  where not it.is_blank() and it.char_count() <= 100, "Enter an address of up to 100 characters."

pub type Remark = Text where it.char_count() <= 300, "Keep this to 300 characters."

// Many village houses have no number, so `directions` says how to find one.
pub data Location { address: Address, directions: Remark }

// `part` is saved, so that correcting a poll's time zone can't change a house's standing.
pub data Visit {
  at: Moment,
  part: DayPart,
  outcome: Outcome,
  is_attempt: Bool,
  note: Remark,
  recorder_id: Text,
  recorded_at: Moment,

  // The appointment that stands after this visit, as it was typed. So taking the visit back
  // restores the one before, and correcting the time zone can't revive one that has ended.
  appointment: VillageTime? = none,
}

pub data House {
  location: Location,
  visits: List<Visit> = [],

  // Only for a reserve that was added during fieldwork. The first release didn't keep this.
  added_at: Moment? = none,
}

pub fn House.attempts_made(self) -> List<Attempt> {
  spec counted = @visits.filter(visit => visit.is_attempt)
  claim result.size == counted.size
  claim every i, attempt in result {
    attempt.at == counted[i].at and attempt.part == counted[i].part
  }

  @visits.filter(visit => visit.is_attempt).map(visit => Attempt { at: visit.at, part: visit.part })
}

pub fn House.appointment(self) -> VillageTime? { @visits.last()?.appointment }

// This is for a house that's in play, which only its poll can tell.
pub fn House.standing(self, required_attempts: Int) -> Standing {
  spec outcome = @visits.last()?.outcome
  spec is_undecided = outcome == :nobody or outcome == :appointment
  spec has_used_all = @attempts_made().size >= required_attempts
  claim (result is :completed) == (outcome == :completed)
  claim (result is :refused | :unreached)
    == (outcome == :refused or (is_undecided and has_used_all))
  claim (result is :appointment)
    == (is_undecided and not has_used_all and @visits.last()?.appointment is not none)

  latest = @visits.last() else return :unvisited
  match latest.outcome {
    :completed => :completed
    :refused => :refused
    _ if @visits.count(visit => visit.is_attempt) >= required_attempts => :unreached
    :nobody | :appointment => if latest.appointment is none { :revisit } else { :appointment }
  }
}

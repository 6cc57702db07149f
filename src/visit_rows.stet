// A house's visits as its screen lists them. A call that changes them sends that list back.
import calls { Seen }
import ../share/terms { DayPart, Outcome }
import ./account
import ./house { House }
import ./poll { Poll }
import ./state { State }
import ./village_time { VillageTime }

pub data VisitRow {
  at: VillageTime,
  part: DayPart,
  outcome: Outcome,
  is_attempt: Bool,
  note: Text,
  recorder: Text,
  was_recorded_later: Bool,
  agreed: VillageTime?,
}

pub fn history(db: State, saved: Poll, home: House) -> List<VisitRow> {
  clock = saved.clock()
  home.visits.map(visit => VisitRow {
    at: clock.time_at(visit.at),
    part: visit.part,
    outcome: visit.outcome,
    is_attempt: visit.is_attempt,
    note: visit.note,
    recorder: account.name_of(db, visit.recorder_id),
    was_recorded_later: visit.recorded_at > visit.at,
    agreed: if visit.outcome is :appointment { visit.appointment } else { none },
  })
}

pub fn check_up_to_date(seen: Seen<List<VisitRow>>, db: State, saved: Poll, home: House) {
  seen.check_unchanged(
    history(db, saved, home),
    message: "Someone has just changed this house's visits. Check them, and try again.",
  )
}

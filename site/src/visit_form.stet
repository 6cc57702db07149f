// The form in which an interviewer says what happened at a door.
import calls
import time
import ../../share/terms { Outcome }
import ../../src/doors { HouseDetail }
import ../../src/house { Remark }
import ../../src/village_time { VillageTime }
import ../../src/visits { Report }
import ./earlier_time { EarlierTimeFields, TimeQuestion }
import ./layout { Field }
import ./visit_sending { UnsentVisit }

pub view VisitForm(poll_id: Text, detail: HouseDetail) {
  live decision = calls.deciding_on(detail.visits)
  var is_appointment = false
  var question = TimeQuestion {}

  fn record(report: Report) -> Bool {
    visit = UnsentVisit { poll_id, house: detail.summary, seen: @decision.seen, report }
    pressed_on = @question.day_at(Clock.now())
    await visit.record(() => @question.ask(pressed_on))
  }

  // allow(unchecked-edit): This only adds a visit, and suggests a day for it.
  <form
    class="card"
    data-never-store=""
    on.submit={
      earlier = if @question.is_asked { some(typed_time(form)) } else { none }
      if await record(report_of(earlier, form)) {
        form.reset()
        @question.is_asked = false
        @is_appointment = false
      }
    }
  >
    <h2>"How did this visit go?"</h2>
    <OutcomeChoice
      is_listed={detail.household is not none}
      on.choose={@is_appointment = value is :appointment}
    />

    // These are removed and not hidden. They're read with every report, so a half-typed one would
    // otherwise stop a visit that isn't an appointment.
    if @is_appointment {
      <div class="pair agreed">
        <Field label="Agreed day" name="agreed_day" type="date"/>
        <Field label="Agreed village time" name="agreed_time" type="time"/>
      </div>
    }
    <Field
      label="Note for the team"
      name="note"
      placeholder="Optional, such as when they're home"
      autocomplete="off"
    />
    <EarlierTimeFields now={detail.now} zone={detail.zone} question={edit @question}/>
    <button class.primary={detail.household is not none}>"Record visit"</button>
  </form>
}

view OutcomeChoice(is_listed: Bool, on.choose: Outcome) {
  <fieldset class="outcomes" aria-label="Outcome">
    for outcome in Outcome.all {
      <label>
        <input
          type="radio"
          name="outcome"
          value={outcome.name}
          disabled={outcome is :completed and not is_listed}
          required
          on.change={on.choose(outcome)}
        />
        {outcome.label}
      </label>
    }
  </fieldset>
  if not is_listed {
    <small class="muted">"To complete an interview, list the adults first."</small>
  }
}

// ## Reading the fields

fn report_of(
  earlier: VillageTime?,
  outcome: Outcome,
  note: Remark,
  agreed_day: time.Date?,
  agreed_time: time.TimeOfDay?,
) -> Report {
  Report { outcome, note, earlier, agreed: village_time_of(agreed_day, agreed_time) }
}

fn typed_time(day: time.Date?, time_of_day: time.TimeOfDay?) -> VillageTime {
  village_time_of(day, time_of_day) else fail calls.invalid("Enter the day and time of the visit.")
}

fn village_time_of(day: time.Date?, time_of_day: time.TimeOfDay?) -> VillageTime? {
  VillageTime { date: try day, time: try time_of_day }
}

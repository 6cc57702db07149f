// Records what happened at a door.
import calls { CallError, Seen }
import time
import widgets/dialog
import widgets/toasts
import ../../share/terms { Outcome }
import ../../src/doors { HouseDetail }
import ../../src/house { Remark }
import ../../src/village_time { VillageTime }
import ../../src/visit_rows { VisitRow }
import ../../src/visits { Receipt, Report }
import ./layout { Field }
import ./village_day { ClockReading }

const longest_delay = 5m
const too_late = "That was a while ago, so nothing was recorded. Enter the time of this visit."

const no_connection = "The server can't be reached, so nothing was recorded. Enter the time of this visit, and try again when you have a signal."

pub view VisitForm(poll_id: Text, detail: HouseDetail) {
  live decision = calls.deciding_on(detail.visits)
  var is_earlier = false
  var is_appointment = false
  var reading: ClockReading? = none
  var offered_day: time.Date? = none  // Day shows this until she types in it.

  task read_village_clock {
    restart on detail.now, detail.zone

    @reading = ClockReading { shown: detail.now, zone: detail.zone, read_at: Clock.now() }
  }

  fn today() -> time.Date? { @reading?.day_at(Clock.now()) }

  // Once the box is ticked, only she changes the day.
  fn ask_for_time(day: time.Date?) {
    if not @is_earlier { @offered_day = day }
    @is_earlier = true
  }

  // If the visit doesn't get through, her next press may be hours away, so it can't count as now.
  fn send(
    seen: Seen<List<VisitRow>>,
    report: Report,
    may_give_up: Bool,
    pressed_on: time.Date?,
  ) -> Receipt {
    await Server.visits.record(poll_id, detail.summary.id, seen, report, may_give_up) catch error {
      if error.kind is not :invalid { ask_for_time(pressed_on) }
      if error.kind is :unreachable { fail CallError { ..error, message: no_connection } }
      fail error
    }
  }

  // Returns false if the interviewer thinks better of giving the house up.
  fn record(
    earlier: VillageTime?,
    outcome: Outcome,
    note: Remark,
    agreed_day: time.Date?,
    agreed_hour: time.TimeOfDay?,
  ) -> Bool {
    report = Report { outcome, note, earlier, agreed: village_time_of(agreed_day, agreed_hour) }

    (seen, pressed_at, pressed_on) = (@decision.seen, Clock.now(), today())
    var receipt = await send(seen, report, false, pressed_on)
    if receipt is :unconfirmed {
      if not await confirm_giving_up(detail.summary.location.address, outcome) { return false }

      // A weak signal can hold the question up for hours, and so can a phone that's put away.
      if report.earlier is none and Clock.now() - pressed_at > longest_delay {
        ask_for_time(pressed_on)
        fail calls.invalid(too_late)
      }

      receipt = await send(seen, report, true, pressed_on)
    }

    toasts.show(describe(receipt), kind: :success)
    true
  }

  // allow(unchecked-edit): This only adds a visit, and suggests a day for it.
  <form
    class="card"
    data-never-store=""
    on.submit={
      // A field that's read has to fit, even if it's hidden.
      earlier = if @is_earlier { some(typed_time(form)) } else { none }
      if await record(earlier, form) {
        form.reset()
        @is_earlier = false
        @is_appointment = false
      }
    }
  >
    <h2>"How did this visit go?"</h2>
    <OutcomeChoice
      is_listed={detail.household is not none}
      on.choose={@is_appointment = value is :appointment}
    />
    if @is_appointment {
      <div class="pair agreed">
        <Field label="Agreed day" name="agreed_day" type="date"/>
        <Field label="Agreed village time" name="agreed_hour" type="time"/>
      </div>
    }
    <Field
      label="Note for the team"
      name="note"
      placeholder="Optional, such as when they're home"
      autocomplete="off"
    />
    <label>
      <input
        type="checkbox"
        checked={@is_earlier}
        on.change={if checked { ask_for_time(today()) } else { @is_earlier = false }}
      />
      "I made this visit earlier"
    </label>
    <div class="pair" hidden={not @is_earlier}>
      <Field label="Day" name="day" type="date" value={@offered_day}/>
      <Field label="Village time" name="hour" type="time"/>
    </div>
    <button class.primary={detail.household is not none}>"Record visit"</button>
  </form>
}

view OutcomeChoice(is_listed: Bool, on.choose: Outcome) {
  <fieldset class="outcomes" aria-label="Outcome">
    for outcome in Outcome.all {
      <label>
        <input
          type="radio"
          name="outcome"
          value={outcome.name}
          disabled={outcome is :completed and not is_listed}
          required
          on.change={on.choose(outcome)}
        />
        {outcome.label}
      </label>
    }
  </fieldset>
  if not is_listed {
    <small class="muted">"To complete an interview, list the adults first."</small>
  }
}

fn typed_time(day: time.Date?, hour: time.TimeOfDay?) -> VillageTime {
  village_time_of(day, hour) else fail calls.invalid("Enter the day and time of the visit.")
}

fn village_time_of(day: time.Date?, hour: time.TimeOfDay?) -> VillageTime? {
  VillageTime { date: try day, time: try hour }
}

fn confirm_giving_up(address: Text, outcome: Outcome) -> Bool {
  reason = if outcome is :refused { "A refusal" } else { "This is its last attempt, which" }
  detail =
    "{reason} closes the house and opens the next reserve, if one is left. It can't be undone."
  await dialog.confirm(
    "Give up {address}?",
    detail: detail,
    accept: "Give it up",
    is_destructive: true,
  )
}

fn describe(receipt: Receipt) -> Text {
  match receipt {
    :unconfirmed => "Nothing was recorded."
    :completed => "The interview is recorded."
    :appointed => "The appointment is recorded."
    :unanswered(true) => "Recorded as an attempt."
    :unanswered(false) => "Recorded. The house wasn't due, so no attempt was used."
    :replaced(address) => "Recorded. The reserve at {address} is now open."
    :not_replaced => "Recorded. There's no reserve left to open."
  }
}

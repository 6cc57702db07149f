// Sends a visit to the server, and asks first if it would give its house up.
import calls { CallError, Seen }
import widgets/dialog
import widgets/toasts
import ../../share/terms { Outcome }
import ../../src/doors { HouseSummary }
import ../../src/visit_rows { VisitRow }
import ../../src/visits { Receipt, Report }

const longest_delay = 5m
const too_late = "That was a while ago, so nothing was recorded. Enter the time of this visit."

const no_connection = "The server can't be reached, so nothing was recorded. Enter the time of this visit, and try again when you have a signal."

pub data UnsentVisit {
  poll_id: Text,
  house: HouseSummary,
  seen: Seen<List<VisitRow>>,
  report: Report,
}

// Returns false if the interviewer thinks better of giving the house up. If the visit can no longer
// count as made now, this calls `ask_for_time` before it fails.
pub fn UnsentVisit.record(self, ask_for_time: fn()) -> Bool {
  pressed_at = Clock.now()
  var receipt = await @send(false, ask_for_time)
  if receipt is :unconfirmed {
    if not await confirm_giving_up(@house.location.address, @report.outcome) { return false }

    // A weak signal can hold the question up for hours, and so can a phone that's put away.
    if @report.earlier is none and Clock.now() - pressed_at > longest_delay {
      ask_for_time()
      fail calls.invalid(too_late)
    }

    receipt = await @send(true, ask_for_time)
  }

  toasts.show(describe(receipt), kind: :success)
  true
}

// If the visit doesn't get through, her next press may be hours away, so it can't count as now.
fn UnsentVisit.send(self, may_give_up: Bool, ask_for_time: fn()) -> Receipt {
  await Server.visits.record(@poll_id, @house.id, @seen, @report, may_give_up) catch error {
    if error.kind is not :invalid { ask_for_time() }
    if error.kind is :unreachable { fail CallError { ..error, message: no_connection } }
    fail error
  }
}

fn confirm_giving_up(address: Text, outcome: Outcome) -> Bool {
  reason = if outcome is :refused { "A refusal" } else { "This is its last attempt, which" }
  detail =
    "{reason} closes the house and opens the next reserve, if one is left. It can't be undone."
  await dialog.confirm(
    "Give up {address}?",
    detail: detail,
    accept: "Give it up",
    is_destructive: true,
  )
}

fn describe(receipt: Receipt) -> Text {
  match receipt {
    :unconfirmed => "Nothing was recorded."
    :completed => "The interview is recorded."
    :appointed => "The appointment is recorded."
    :unanswered(true) => "Recorded as an attempt."
    :unanswered(false) => "Recorded. The house wasn't due, so no attempt was used."
    :replaced(address) => "Recorded. The reserve at {address} is now open."
    :not_replaced => "Recorded. There's no reserve left to open."
  }
}

// A house's visits, newest first.
import calls
import widgets/dialog
import ../../src/doors { HouseDetail }
import ../../src/visit_rows { VisitRow }
import ../../src/visits
import ./badges { DayPartIcon, day_and_time }

pub view VisitHistory(poll_id: Text, detail: HouseDetail, on.start_over) {
  live decision = calls.deciding_on(detail.visits)

  action take_back() {
    skip if running

    explanation =
      "Do this if it was recorded by mistake. Any resident who was drawn stays the same."
    if await dialog.confirm(
      "Take back the latest visit?",
      detail: explanation,
      accept: "Take it back",
    ) {
      await Server.visits.take_back(poll_id, detail.summary.id, @decision.seen)
    }
  }

  <section>
    <header>
      <h2>"Visits"</h2>
      if detail.start_over is some(offer) {
        <button class="small" disabled={offer.refusal is not none} on.click={on.start_over()}>
          "Start this house over"
        </button>
      }
    </header>
    if detail.start_over?.refusal is some(reason) { <p class="muted">{reason}</p> }
    <ol class="list visits">
      for i, visit in detail.visits.reversed() key i {
        <li>
          <VisitLine visit={visit}/>
          if i == 0 and detail.may_take_back {
            <button class="small" on.click={take_back()}>"Take back"</button>
          }
        </li>
      }
    </ol>
  </section>
}

view VisitLine(visit: VisitRow) {
  <DayPartIcon part={visit.part}/>
  <div>
    <strong>
      {visit.outcome.label}
      if visit.agreed is some(agreed) { " for {day_and_time(agreed)}" }
    </strong>
    <small>
      "{day_and_time(visit.at)} · {visit.recorder}"
      if visit.was_recorded_later { " · recorded later" }
      if visit.outcome is :nobody and not visit.is_attempt { " · not an attempt" }
    </small>
    if not visit.note.is_blank() { <p class="note">{visit.note}</p> }
  </div>
}

// A house's visits, newest first.
import locale
import ../../src/doors { HouseDetail }
import ../../src/visits { VisitRow }
import ./badges { DayPartIcon }

pub view VisitHistory(detail: HouseDetail) {
  <section class="stack">
    <h2>"Visits"</h2>
    <ol class="list visits">
      for i, visit in detail.visits.reversed() key i { <li><VisitLine visit={visit}/></li> }
    </ol>
  </section>
}

view VisitLine(visit: VisitRow) {
  <DayPartIcon part={visit.part}/>
  <div>
    <strong>{visit.outcome.label}</strong>
    <small>
      "{locale.date(visit.at.date, :month_and_day)}, {locale.time(visit.at.time)} · {visit.recorder}"
      if visit.was_recorded_later { " · recorded later" }
      if visit.outcome is :nobody and not visit.is_attempt { " · not an attempt" }
    </small>
    if not visit.note.is_blank() { <p class="note">{visit.note}</p> }
  </div>
}

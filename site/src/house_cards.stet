// What an interviewer needs to know about a house before she walks to it.
import locale
import ../../src/advice { Advice }
import ../../src/doors { Appointment, HouseSummary }
import ./badges { DayPartIcon, StandingBadge, day_and_time }

pub view HouseCards(poll_id: Text, houses: List<HouseSummary>) {
  <ul class="cards">
    for house in houses { <HouseCard poll_id={poll_id} house={house}/> }
  </ul>
}

view HouseCard(poll_id: Text, house: HouseSummary) {
  <li class="card stack house-card is-{house.standing.name}">
    <div class="house-row">
      <div>
        <h3>
          <a class="covers" href="/polls/{poll_id}/houses/{house.id}">{house.location.address}</a>
        </h3>
        <small>{house.location.directions}</small>
      </div>
      <span class="code">{house.code}</span>
    </div>
    if house.standing.takes_visits() {
      if house.resident is some(name) { <p>"Ask for "<strong>{name}</strong></p> }
      if house.latest_note is some(note) { <p class="note">{note}</p> }
    } else {
      <div class="row"><StandingBadge standing={house.standing}/></div>
    }
    if house.advice is some(advice) { <ReturnAdvice house={house} advice={advice}/> }
    if house.appointment is some(appointment) {
      <AgreedTime house={house} appointment={appointment}/>
    }
  </li>
}

pub view ReturnAdvice(house: HouseSummary, advice: Advice) {
  <p class="advice">{when_to_return(advice)}</p>
  <AttemptsUsed house={house}/>
}

pub view AgreedTime(house: HouseSummary, appointment: Appointment) {
  <p class="row advice">
    <span>"Appointment on {day_and_time(appointment.agreed)}"</span>
    if appointment.is_overdue { <span class="badge danger">"Overdue"</span> }
  </p>
  <AttemptsUsed house={house}/>
}

view AttemptsUsed(house: HouseSummary) {
  <div class="row attempts">
    for i in 0..house.required_attempts {
      <span class="attempt" class.used={i < house.attempts.size}>
        if house.attempts.get(i) is some(part) {
          <DayPartIcon part={part}/><span class="sr-only">{part.label}</span>
        }
      </span>
    }
    <small class="muted">"{house.attempts.size} of {house.required_attempts} attempts used"</small>
  </div>
}

fn when_to_return(advice: Advice) -> Text {
  opening = advice.wait_for else return "Due now"
  day = if opening.is_tomorrow { "tomorrow" } else { "this" }
  hour = opening.not_before.map(it => ", from {locale.time(it)}") else ""
  "Return {day} {opening.part.name}{hour}"
}

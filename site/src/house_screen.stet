// One house, as an interviewer sees it at the door.
import icons { Icon }
import locale
import ../../share/terms { DayPart }
import ../../src/doors { HouseDetail }
import ./badges { StandingBadge }
import ./house_cards { AgreedTime, ReturnAdvice }
import ./household { ChosenResident, ListingForm }
import ./layout { Shell }
import ./start_over { StartOverQuestion }
import ./visit_form { VisitForm }
import ./visit_history { VisitHistory }

view HouseScreen(poll_id: Text, house_id: Text) at "/polls/{poll_id}/houses/{house_id}" in Shell {
  live detail = await Server.doors.one(poll_id, house_id)
  live house = @detail.summary
  var starting_over: HouseDetail? = none  // the house as it was when the question was asked

  <title>{@house.location.address}</title>
  <article class="doorstep stack">
    <a href="/polls/{poll_id}"><Icon name={icons.arrow_left}/>" Where to next"</a>
    <div class="stack doorplate">
      <div class="row">
        <span class="code">{@house.code}</span>
        <StandingBadge standing={@house.standing}/>
      </div>
      <hgroup><h1>{@house.location.address}</h1><p>{@house.location.directions}</p></hgroup>
    </div>
    <Situation poll_id={poll_id} detail={@detail}/>
    if @house.advice is some(advice) {
      <div class="card stack house-card is-revisit">
        <ReturnAdvice house={@house} advice={advice}/>
        if advice.parts.size < DayPart.all.size {
          <small class="muted">
            "The next attempt has to be in the {locale.list(advice.parts.map(it => Text(it.name)), :disjunction)}."
          </small>
        }
      </div>
    }
    if @house.appointment is some(appointment) {
      <div class="card stack house-card is-appointment">
        <AgreedTime house={@house} appointment={appointment}/>
      </div>
    }
    if @detail.household is some(household) {
      <ChosenResident household={household} is_wanted={@detail.takes_visits}/>
    } else if @detail.takes_visits {
      <ListingForm poll_id={poll_id} house_id={house_id}/>
    }
    if @detail.takes_visits { <VisitForm poll_id={poll_id} detail={@detail}/> }
    if not @detail.visits.is_empty() {
      <VisitHistory poll_id={poll_id} detail={@detail} on.start_over={@starting_over = @detail}/>
    }
  </article>
  if @starting_over is some(asked) {
    <StartOverQuestion poll_id={poll_id} detail={asked} on.close={@starting_over = none}/>
  }
}

// Says how the house came into play, and why it's out of play if it is.
view Situation(poll_id: Text, detail: HouseDetail) {
  if detail.stage is :planning { <p class="alert">"Fieldwork hasn't started yet."</p> }
  if detail.stage is :closed { <p class="alert">"This poll is closed."</p> }
  if detail.replaces is some(lost) {
    <p>"This reserve replaces "<a href="/polls/{poll_id}/houses/{lost.id}">{lost.address}</a>"."</p>
  }
  if detail.replaced_by is some(reserve) {
    <div class="alert">
      <p>
        "This house was replaced by "
        <a href="/polls/{poll_id}/houses/{reserve.id}">{reserve.address}</a>"."
      </p>
    </div>
  } else if detail.summary.standing.is_given_up() {
    <p class="alert warning">"No reserve is left to replace this house."</p>
  }
}

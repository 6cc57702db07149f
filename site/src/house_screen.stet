// One house, as an interviewer sees it at the door.
import icons { Icon }
import ../../src/doors
import ./badges { StandingBadge }
import ./household { ChosenResident, ListingForm }
import ./layout { Shell }
import ./visit_form { VisitForm }
import ./visit_history { VisitHistory }

view HouseScreen(poll_id: Text, house_id: Text) at "/polls/{poll_id}/houses/{house_id}" in Shell {
  live detail = await Server.doors.one(poll_id, house_id)
  live house = @detail.summary

  <title>{@house.location.address}</title>
  <article class="doorstep stack">
    <a href="/polls/{poll_id}"><Icon name={icons.arrow_left}/>" Where to next"</a>
    <header class="stack">
      <div class="row">
        <span class="code">{@house.code}</span>
        <StandingBadge standing={@house.standing}/>
      </div>
      <hgroup><h1>{@house.location.address}</h1><p>{@house.location.directions}</p></hgroup>
    </header>
    if @detail.household is some(household) {
      <ChosenResident household={household} is_wanted={@detail.takes_visits}/>
    } else if @detail.takes_visits {
      <ListingForm poll_id={poll_id} house_id={house_id}/>
    }
    if @detail.takes_visits { <VisitForm poll_id={poll_id} detail={@detail}/> }
    if not @detail.visits.is_empty() { <VisitHistory poll_id={poll_id} detail={@detail}/> }
  </article>
}

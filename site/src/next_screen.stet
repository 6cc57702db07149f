// Tells an interviewer which houses to go to.
import ../../src/doors { HouseSummary }
import ./badges { StandingBadge }
import ./poll_layout { PollLayout }

view NextScreen(poll_id: Text) at "/polls/{poll_id}" in PollLayout {
  live houses = await Server.doors.list(poll_id)

  <ul class="cards">
    for house in @houses { <HouseCard poll_id={poll_id} house={house}/> }
  </ul>
}

view HouseCard(poll_id: Text, house: HouseSummary) {
  <li class="card stack">
    <h3>
      <a class="covers" href="/polls/{poll_id}/houses/{house.id}">{house.location.address}</a>
    </h3>
    <div class="row"><StandingBadge standing={house.standing}/></div>
  </li>
}

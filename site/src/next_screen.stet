// Tells an interviewer which houses to go to now, and which to leave for later.
import locale
import text_search
import ../../share/calling_hours
import ../../src/doors { HouseSummary }
import ./badges { DayPartIcon }
import ./house_cards { HouseCards }
import ./poll_layout { PollLayout }

view NextScreen(poll_id: Text, edit search: Text = "") at "/polls/{poll_id}" in PollLayout {
  live round = await Server.doors.round(poll_id)
  live found = @round.houses.filter(house => matches(house, @search))

  <div class="row round-bar">
    <p class="village-clock">
      <DayPartIcon part={@round.part}/>
      <span>
        <strong>{@round.part.label}</strong>" in the village, {locale.time(@round.now.time)}"
        if @round.hours != calling_hours.whole_day {
          <small class="calling-hours muted">"Calling hours: {@round.hours.label()}"</small>
        }
      </span>
    </p>
    <input type="search" aria-label="Find a house" placeholder="Find a house" value={edit @search}/>
  </div>
  match @round.stage {
    :planning => <p class="empty">"Fieldwork hasn't started yet."</p>
    _ if @found.is_empty() => <p class="empty">"No house in play matches that."</p>
    :fieldwork => <Worklist poll_id={poll_id} houses={@found}/>
    :closed => {
      <p class="alert">"This poll is closed, so there's nowhere left to go."</p>
      <HouseCards poll_id={poll_id} houses={@found}/>
    }
  }
}

fn matches(house: HouseSummary, search: Str) -> Bool {
  text_search.contains(
    "{house.code} {house.location.address} {house.location.directions}",
    search.trim(),
  )
}

view Worklist(poll_id: Text, houses: List<HouseSummary>) {
  live appointed = houses.filter(house => house.appointment is not none).sorted_by(earliest_first)
  live due = houses.filter(house => house.advice is some(advice) and advice.wait_for is none)
  live unvisited = houses.filter(house => house.standing is :unvisited)
  live later = houses.filter(house => house.advice?.wait_for is not none).sorted_by(soonest_first)
  live finished = houses.filter(house => not house.standing.takes_visits())

  if @finished.size == houses.size { <p class="empty">"There's nothing left to visit here."</p> }
  <Group id="appointments" heading="Appointments" poll_id={poll_id} houses={@appointed}/>
  <Group id="due" heading="Revisit now" poll_id={poll_id} houses={@due}/>
  <Group id="unvisited" heading="Not visited yet" poll_id={poll_id} houses={@unvisited}/>
  <Group id="later" heading="Come back later" poll_id={poll_id} houses={@later}/>
  if not @finished.is_empty() {
    <details>
      <summary>{@finished.size.with_noun("finished house", "finished houses")}</summary>
      <HouseCards poll_id={poll_id} houses={@finished}/>
    </details>
  }
}

fn earliest_first(house: HouseSummary) -> (Int, Int) {
  agreed = house.appointment?.agreed else return (0, 0)
  (agreed.date.day_number(), agreed.time.ms_since_midnight())
}

fn soonest_first(house: HouseSummary) -> (Bool, Int, Int) {
  opening = house.advice?.wait_for else return (false, 0, 0)
  (opening.is_tomorrow, Int(opening.part), opening.not_before?.ms_since_midnight() else 0)
}

view Group(heading: Str, poll_id: Text, houses: List<HouseSummary>, ...section) {
  if houses.is_empty() { return }
  <section ...>
    <h2>{heading} <span class="muted">" · {houses.size}"</span></h2>
    <HouseCards poll_id={poll_id} houses={houses}/>
  </section>
}

// The whole poll at a glance. The sample stands along one bank of a river, and each reserve that
// has opened stands across the water from the house that it replaces.
import icons { Icon }
import widgets/tooltips
import ../../share/terms { Standing }
import ../../src/progress { HouseStanding }

pub view Riverbank(poll_id: Text, houses: List<HouseStanding>, sample_size: Int) {
  live by_code = Map.of(houses, house => (house.code, house))

  <ol class="riverbank">
    for house in houses[..sample_size] {
      <li>
        <Hut poll_id={poll_id} house={house}/>
        <span class="water"></span>
        for reserve in replacements(house, @by_code) { <Hut poll_id={poll_id} house={reserve}/> }
      </li>
    }
  </ol>
  <ul class="row legend">
    for standing in Standing.all if standing is not :waiting {
      <li>
        <Roof standing={standing}/>"{standing.label}: {houses.count(it => it.standing == standing)}"
      </li>
    }
  </ul>
  <tooltips.Tooltips/>
}

// Returns the house's reserve, then that one's reserve, and so on.
fn replacements(house: HouseStanding, by_code: Map<Text, HouseStanding>) -> List<HouseStanding> {
  var chain = List<HouseStanding>(), next = house.replaced_by
  while next is some(code) and by_code.get(code) is some(reserve) {
    chain.push(reserve)
    next = reserve.replaced_by
  }

  chain
}

view Hut(poll_id: Text, house: HouseStanding) {
  live description = "{house.address}: {house.standing.label}"

  <a
    class="hut"
    href="/polls/{poll_id}/houses/{house.id}"
    aria-label="{house.code}, {@description}"
    data-tip={@description}
  >
    <Roof standing={house.standing}/>
    {house.code}
  </a>
}

// Each standing has a mark as well as a color, for those who can't tell the colors apart.
view Roof(standing: Standing) {
  <span class="roof is-{standing.name}">
    match standing {
      :completed => <Icon name={icons.check}/>
      :appointment => <Icon name={icons.calendar}/>
      :revisit => <Icon name={icons.clock}/>
      :refused => <Icon name={icons.x}/>
      :unreached => <Icon name={icons.minus}/>
      :unvisited | :waiting => {}
    }
  </span>
}

// The sampled houses and the reserves, as a coordinator edits them.
import calls
import icons { Icon }
import extra/sortable { Sortable }
import ../../share/ordering
import ../../share/terms { Stage }
import ../../src/sample { ListedHouse }
import ./house_forms { AddHousesForm, LocationDialog }

pub view SampleList(poll_id: Text, houses: List<ListedHouse>, is_fixed: Bool) {
  <section id="sample">
    <hgroup>
      <h2>{houses.size.with_noun("sampled house", "sampled houses")}</h2>
      <p>"The poll aims for one interview for each of these."</p>
    </hgroup>
    <HouseList poll_id={poll_id} letter="S" houses={houses} is_fixed={is_fixed}/>
    if not is_fixed {
      <AddHousesForm poll_id={poll_id} kind={:sampled} noun="sampled houses"/>
    }
  </section>
}

pub view ReserveList(poll_id: Text, houses: List<ListedHouse>, stage: Stage) {
  <section id="reserves">
    <hgroup>
      <h2>{houses.size.with_noun("reserve", "reserves")}</h2>
      <p>"One opens, in this order, for each house that's given up."</p>
    </hgroup>
    if stage is not :planning {
      <HouseList poll_id={poll_id} letter="R" houses={houses} is_fixed={true}/>
    } else {
      <MovableReserves poll_id={poll_id} houses={houses}/>
    }
    if stage is :closed {
      <p class="muted">{terms.closed_to_reserves}</p>
    } else {
      <AddHousesForm poll_id={poll_id} kind={:reserve} noun="reserves"/>
    }
  </section>
}

view HouseList(poll_id: Text, letter: Str, houses: List<ListedHouse>, is_fixed: Bool) {
  <ul class="house-list">
    for i, house in houses {
      <li>
        <HouseRow poll_id={poll_id} code="{letter}{i + 1}" house={house} is_fixed={is_fixed}/>
      </li>
    }
  </ul>
}

view MovableReserves(poll_id: Text, houses: List<ListedHouse>) {
  // A row stays where it was dropped while its move is being saved.
  fn order_after_moves() -> List<Text> {
    var ids = houses.map(house => house.id)
    for call in Server.sample.move_reserve.pending {
      ids = ordering.moved(ids, call.args.house_id, call.args.ahead_of) else continue
    }

    ids
  }

  live order = order_after_moves()

  <Sortable
    class="house-list"
    items={houses.sorted_by(house => @order.find(house.id) else 0)}
    id={house => house.id}
    name={house => house.location.address}
    label="Reserves"
    by_handle_only={true}
    on.move={Server.sample.move_reserve(poll_id, value.id, value.before)}
  >
    view row(house) {
      position = @order.find(house.id) else return
      <HouseRow poll_id={poll_id} code="R{position + 1}" house={house} is_fixed={false}/>
    }
  </Sortable>
}

view HouseRow(poll_id: Text, code: Str, house: ListedHouse, is_fixed: Bool) {
  live address = house.location.address
  live decision = calls.deciding_on(house)
  var is_editing = false

  <div class="house-row">
    <span class="code">{code}</span>
    <div><span class="address">{@address}</span><small>{house.location.directions}</small></div>
    <button class="ghost icon" aria-label="Correct {@address}" on.click={@is_editing = true}>
      <Icon name={icons.pencil}/>
    </button>
    if not is_fixed {
      <button
        class="ghost icon"
        aria-label="Remove {@address}"
        on.click={await Server.sample.remove(poll_id, @decision.seen)}
      >
        <Icon name={icons.x}/>
      </button>
    }
  </div>
  if @is_editing {
    <LocationDialog
      poll_id={poll_id}
      house={house}
      is_fixed={is_fixed}
      on.close={@is_editing = false}
    />
  }
}

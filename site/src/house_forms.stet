// The forms that add houses to a poll, and correct one.
import editing { Draft }
import widgets/dialog
import ../../src/sample { HouseKind, ListedHouse }
import ./layout { Field }

pub view AddHousesForm(poll_id: Text, kind: HouseKind, noun: Str) {
  <form
    id="add-{kind.name}"
    on.submit={
      await Server.sample.add(poll_id, kind, form)
      form.reset()
    }
  >
    <label>
      "New {noun}"
      <textarea
        name="lines"
        aria-label="New {noun}"
        aria-describedby="hint-{kind.name}"
        placeholder="4 Ferry Road; blue door, past the well"
        required
      ></textarea>
      <small id="hint-{kind.name}">
        "One on each line, with any directions after a semicolon."
      </small>
    </label>
    <button>"Add {noun}"</button>
  </form>
}

pub view LocationDialog(poll_id: Text, house: ListedHouse, is_fixed: Bool, on.close) {
  var draft = Draft.of(house.location)

  // Someone may start fieldwork while the address is being typed.
  task restore_address {
    restart on is_fixed

    if is_fixed { @draft.address.set(house.location.address) }
  }

  <dialog.Dialog aria-label="Correct a house" on.close={on.close()}>
    <h2>"Correct a house"</h2>
    <form
      edits={edit @draft}
      key={house.id}
      on.submit={
        await Server.sample.correct(poll_id, house.id, form)
        await on.close()
      }
    >
      <Field label="Address" value={edit @draft.address} disabled={is_fixed} required/>
      <Field label="Directions" value={edit @draft.directions}/>
      <footer>
        <button type="button" on.click={on.close()}>"Cancel"</button>
        <button class="primary">"Save"</button>
      </footer>
    </form>
  </dialog.Dialog>
}

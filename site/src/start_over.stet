// Asks before a house is started over. `dialog.confirm` would withdraw the question if a change
// took its button away, as closing the poll does. This one stays, and the server says why not.
import calls { Seen }
import widgets/dialog
import ../../src/doors { HouseDetail }
import ../../src/visits

pub view StartOverQuestion(poll_id: Text, detail: HouseDetail, on.close) {
  live question = "Start {detail.summary.location.address} over?"

  action agree() {
    skip if running

    on.close()

    // allow(unchecked-edit): `detail` is a copy from when the question was asked, so no refresh
    // changes it.
    await Server.visits.start_over(poll_id, detail.summary.id, Seen.of(detail.visits))
  }

  <dialog.AlertDialog class="confirm" aria-label={@question} on.close={on.close()}>
    <h2>{@question}</h2>
    <p>
      "Its {detail.visits.size.with_noun("visit", "visits")} will be removed."
      if detail.household is not none { " Its adults and its chosen resident stay the same." }
    </p>
    <div class="confirm-buttons">
      <button type="button" on.click={on.close()}>"Cancel"</button>
      <button type="button" class="danger" on.click={agree()}>"Start over"</button>
    </div>
  </dialog.AlertDialog>
}

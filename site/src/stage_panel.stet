// Says what stage a poll is at, and moves it on to the next.
import calls
import form_state
import router
import widgets/dialog
import ../../share/terms { Stage }
import ../../src/sample { Plan }
import ../../src/stages

pub view StagePanel(poll_id: Text, stage: Stage, plan: Plan) {
  <div class="card spread">
    match stage {
      :planning => {
        <p>"List the houses and choose a team. Nobody can record a visit until you start."</p>
        <PlanButtons poll_id={poll_id} plan={plan}/>
      }
      :fieldwork => {
        <p>
          "The sample, the addresses and the reserves' order are fixed. You can still add reserves at the end."
        </p>
        <button on.click={await Server.stages.set_closed(poll_id, true)}>"Close the poll"</button>
      }
      :closed => {
        <p>"This poll is closed, so nobody can record a visit."</p>
        <button on.click={await Server.stages.set_closed(poll_id, false)}>"Reopen the poll"</button>
      }
    }
  </div>
}

view PlanButtons(poll_id: Text, plan: Plan) {
  live decision = calls.deciding_on(plan)

  action start() {
    skip if running

    // Starting fixes what's saved, which has to be what the screen shows.
    if form_state.is_dirty("settings") { fail calls.invalid("Save the settings first.") }
    if form_state.is_dirty("add-sampled") or form_state.is_dirty("add-reserve") {
      fail calls.invalid("Add the houses that you've typed first, or clear them.")
    }

    detail = "The sample, the addresses, the order of the reserves, the number of attempts and the calling hours will then be fixed."
    if await dialog.confirm("Start fieldwork?", detail: detail, accept: "Start") {
      await Server.stages.start(poll_id, @decision.seen)
    }
  }

  action discard() {
    skip if running

    detail = "Its houses will be deleted too."
    if await dialog.confirm(
      "Discard this poll?",
      detail: detail,
      accept: "Discard",
      is_destructive: true,
    ) {
      await Server.stages.discard(poll_id, @decision.seen)
      router.replace("/")
    }
  }

  <div class="row">
    <button class="ghost" on.click={discard()}>"Discard poll"</button>
    <button class="primary" on.click={start()}>"Start fieldwork"</button>
  </div>
}

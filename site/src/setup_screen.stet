// Where a coordinator prepares a poll.
import ../../src/people
import ../../src/polls
import ../../src/sample
import ../../src/team
import ./house_lists { ReserveList, SampleList }
import ./poll_layout { PollLayout }
import ./settings_forms { SettingsForm }
import ./stage_panel { StagePanel }
import ./team_picker { TeamPicker }

view SetupScreen(poll_id: Text) at "/polls/{poll_id}/setup" in PollLayout {
  live summary = await Server.polls.one(poll_id)
  live plan = await Server.sample.plan(poll_id)
  live teammates = await Server.team.list(poll_id)
  live everyone = await Server.people.list()
  live is_fixed = @summary.stage is not :planning

  <StagePanel poll_id={poll_id} stage={@summary.stage} plan={@plan}/>
  <div class="columns">
    <SampleList poll_id={poll_id} houses={@plan.sample} is_fixed={@is_fixed}/>
    <ReserveList poll_id={poll_id} houses={@plan.reserves} stage={@summary.stage}/>
  </div>
  <div class="columns">
    <section><h2>"Settings"</h2><SettingsForm summary={@summary}/></section>
    <section>
      <h2>"Team"</h2>
      <TeamPicker poll_id={poll_id} teammates={@teammates} everyone={@everyone}/>
    </section>
  </div>
}

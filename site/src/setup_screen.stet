// Where a coordinator prepares a poll.
import ../../src/people
import ../../src/polls
import ../../src/sample
import ../../src/team
import ./house_lists { ReserveList, SampleList }
import ./poll_layout { PollLayout }
import ./settings_forms { SettingsForm }
import ./team_picker { TeamPicker }

view SetupScreen(poll_id: Text) at "/polls/{poll_id}/setup" in PollLayout {
  live summary = await Server.polls.one(poll_id)
  live lists = await Server.sample.lists(poll_id)
  live teammates = await Server.team.list(poll_id)
  live everyone = await Server.people.list()

  <div class="columns">
    <SampleList poll_id={poll_id} houses={@lists.sample}/>
    <ReserveList poll_id={poll_id} houses={@lists.reserves}/>
  </div>
  <div class="columns">
    <section><h2>"Settings"</h2><SettingsForm summary={@summary}/></section>
    <section>
      <h2>"Team"</h2>
      <TeamPicker poll_id={poll_id} teammates={@teammates} everyone={@everyone}/>
    </section>
  </div>
}

// Goes around the screens of one poll.
import ../../src/polls
import ./badges { StageBadge }
import ./layout { Shell }

pub view PollLayout(poll_id: Text, children: view()) at "/polls/{poll_id}" in Shell {
  live summary = await Server.polls.one(poll_id)

  <title>{@summary.settings.name}</title>
  <header>
    <div class="row"><h1>{@summary.settings.name}</h1><StageBadge stage={@summary.stage}/></div>
  </header>
  children()
}

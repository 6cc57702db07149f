// Goes around the screens of one poll.
import ../../src/polls
import ./layout { Shell }

pub view PollLayout(poll_id: Text, children: view()) at "/polls/{poll_id}" in Shell {
  live summary = await Server.polls.one(poll_id)

  <title>{@summary.settings.name}</title>
  <header><h1>{@summary.settings.name}</h1></header>
  children()
}

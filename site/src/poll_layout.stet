// Goes around the screens of one poll.
import router
import ../../src/account
import ../../src/polls
import ./badges { StageBadge }
import ./layout { Shell }

pub view PollLayout(poll_id: Text, children: view()) at "/polls/{poll_id}" in Shell {
  live summary = await Server.polls.one(poll_id)
  live is_coordinator = await Server.account.is_staff()
  live screen = router.segments().get(2) else "next"

  <title>{@summary.settings.name}</title>
  <header class="spread">
    <div class="row"><h1>{@summary.settings.name}</h1><StageBadge stage={@summary.stage}/></div>
    if @is_coordinator {
      <nav class="poll-nav" aria-label="This poll">
        <a href="/polls/{poll_id}/progress" aria-current={if @screen == "progress" { "page" }}>
          "Progress"
        </a>
        <a href="/polls/{poll_id}" aria-current={if @screen == "next" { "page" }}>
          "Where to next"
        </a>
        <a href="/polls/{poll_id}/setup" aria-current={if @screen == "setup" { "page" }}>
          "Setup"
        </a>
      </nav>
    }
  </header>
  children()
}

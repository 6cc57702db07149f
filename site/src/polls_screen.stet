// The first screen lists the polls that this person works on.
import icons { Icon }
import ../../src/account
import ../../src/polls { PollSummary }
import ./badges { StageBadge }
import ./layout { Shell }
import ./settings_forms { NewPollDialog }

view PollsScreen() at "/" in Shell {
  live my_polls = await Server.polls.list()
  live is_coordinator = await Server.account.is_staff()
  var is_adding = false

  <title>"Your polls"</title>
  <header>
    <h1>"Your polls"</h1>
    if @is_coordinator {
      <button class="primary" on.click={@is_adding = true}>
        <Icon name={icons.plus}/>"New poll"
      </button>
    }
  </header>
  if @my_polls.is_empty() {
    <p class="empty">
      if @is_coordinator {
        "There are no polls yet. Start one, and list its houses."
      } else {
        "Your polls will be here once a coordinator puts you on a team."
      }
    </p>
  }
  <ul class="cards">
    for summary in @my_polls {
      <PollCard summary={summary} is_coordinator={@is_coordinator}/>
    }
  </ul>
  if @is_adding { <NewPollDialog on.close={@is_adding = false}/> }
}

view PollCard(summary: PollSummary, is_coordinator: Bool) {
  <li class="card stack">
    <h2>
      <a class="covers" href={first_screen(summary, is_coordinator)}>{summary.settings.name}</a>
    </h2>
    <div class="row">
      <StageBadge stage={summary.stage}/>
      <span class="muted">{summary.sample_size.with_noun("sampled house", "sampled houses")}</span>
    </div>
  </li>
}

fn first_screen(summary: PollSummary, is_coordinator: Bool) -> Href {
  if not is_coordinator { return "/polls/{summary.id}" }
  if summary.stage is :planning { return "/polls/{summary.id}/setup" }
  "/polls/{summary.id}/progress"
}

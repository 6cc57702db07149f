// How a poll is going, for its coordinator.
import locale
import ../../src/progress
import ../../src/tallies { Effort, Rate, Tally }
import ./poll_layout { PollLayout }
import ./riverbank { Riverbank }
import ./standings_table { StandingsTable }

view ProgressScreen(poll_id: Text) at "/polls/{poll_id}/progress" in PollLayout {
  live overview = await Server.progress.overview(poll_id)
  live sample_size = @overview.tally.of_sample.houses

  <Figures tally={@overview.tally}/>
  if @overview.tally.unreplaced > 0 {
    <div class="alert warning">
      <p>
        "The reserves have run out, and {@overview.tally.unreplaced.with_noun("house has", "houses have")} no replacement. "
        if @overview.stage is not :closed {
          <a href="/polls/{poll_id}/setup">"Add more reserves"</a>
        }
      </p>
    </div>
  }
  if @sample_size > 0 {
    <section>
      <hgroup>
        <h2>"The village at a glance"</h2>
        <p>"Each reserve is drawn across the water from the house that it replaces."</p>
      </hgroup>
      <Riverbank poll_id={poll_id} houses={@overview.houses} sample_size={@sample_size}/>
    </section>
  }
  <div class="columns">
    <Efforts id="times" heading="By time of day" efforts={@overview.by_time_of_day}/>
    <Efforts id="interviewers" heading="By interviewer" efforts={@overview.by_interviewer}/>
  </div>
  <section>
    <h2>"Every house"</h2>
    <StandingsTable poll_id={poll_id} houses={@overview.houses}/>
  </section>
}

view Figures(tally: Tally) {
  live overall = tally.overall
  live of_sample = tally.of_sample

  <dl class="stats">
    <div class="headline">
      <dt>"Response rate"</dt>
      <dd>{percent(@overall)}</dd>
      <dd>"{@overall.completed} of {@overall.houses} in play"</dd>
    </div>
    <div>
      <dt>"Without reserves"</dt>
      <dd>{percent(@of_sample)}</dd>
      <dd>"{@of_sample.completed} of {@of_sample.houses} sampled"</dd>
    </div>
    <div>
      <dt>"Interviews"</dt>
      <dd>"{@overall.completed} of {@of_sample.houses}"</dd>
      <dd>"{tally.to_visit} still to get"</dd>
    </div>
    <div>
      <dt>"Reserves left"</dt>
      <dd>"{tally.reserves_left}"</dd>
      <dd>"{@overall.houses - @of_sample.houses} opened"</dd>
    </div>
  </dl>
}

fn percent(rate: Rate) -> Text {
  if rate.houses == 0 { return "–" }
  locale.percent(F64(rate.completed) / F64(rate.houses), max_decimals: 1)
}

view Efforts(heading: Str, efforts: List<Effort>, ...section) {
  <section ...>
    <h2>{heading}</h2>
    if efforts.all(effort => effort.visits == 0) {
      <p class="empty">"No visits have been recorded yet."</p>
    } else {
      <ul class="efforts">
        for i, effort in efforts key i {
          <li>
            <span>{effort.label}</span>
            <progress
              aria-label="{effort.label}: visits that got an interview"
              value={effort.interviews}
              max={max(effort.visits, 1)}
            ></progress>
            <small>
              "{effort.interviews.with_noun("interview", "interviews")} in {effort.visits.with_noun("visit", "visits")}"
            </small>
          </li>
        }
      </ul>
    }
  </section>
}

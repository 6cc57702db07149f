// Chooses the interviewers who work on a poll. Each choice is saved at once.
import text_search
import widgets/combobox { Option }
import ../../src/people { Person }
import ../../src/team { Teammate }

pub view TeamPicker(poll_id: Text, teammates: List<Teammate>, everyone: List<Person>) {
  var search = ""
  live chosen = teammates.map(it => Option { value: it.id, label: it.name })
  live offered = everyone
    .filter(it => it.role is :interviewer and not it.is_disabled)
    .filter(it => text_search.contains(it.name, @search))
    .map(it => Option { value: it.id, label: it.name })

  fn choose(options: List<Option>) {
    (shown, wanted) = (teammates.map(it => it.id), options.map(it => it.value))
    joining = wanted.filter(id => not shown.has(id))
    Server.team.change(poll_id, joining, shown.filter(id => not wanted.has(id)))
  }

  <div class="picker">
    <label for="team">"Interviewers"</label>
    <combobox.MultiSelect
      id="team"
      chosen={@chosen}
      options={@offered}
      no_options="No other interviewer has that name."
      on.search={@search = value}
      on.change={choose(value)}
    />
  </div>
  <p class="muted">
    "Only they and the coordinators can open this poll. To add someone new, "
    <a href="/people">"invite them"</a>
    " first."
  </p>
}

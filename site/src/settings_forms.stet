// The forms for a poll's name, time zone, required attempts and calling hours.
import editing { Draft }
import locale
import router
import widgets/combobox
import widgets/dialog
import widgets/toasts
import ../../share/calling_hours
import ../../src/poll { Settings }
import ../../src/polls { PollSummary }
import ./layout { Field }

pub view NewPollDialog(on.close) {
  var draft = Draft<Settings>.blank().preset((edit new) => {
    new.zone.set(locale.zone_name() else "UTC")
    new.required_attempts.set(3)
    new.hours.set(calling_hours.daytime)
  })

  <dialog.Dialog aria-label="A new poll" on.close={on.close()}>
    <h2>"A new poll"</h2>
    <form
      edits={edit @draft}
      key={1}
      on.submit={
        id = await Server.polls.create(form)
        router.push("/polls/{id}/setup")
      }
    >
      <SettingsFields settings={edit @draft} has_started={false}/>
      <footer>
        <button type="button" on.click={on.close()}>"Cancel"</button>
        <button class="primary">"Create poll"</button>
      </footer>
    </form>
  </dialog.Dialog>
}

pub view SettingsForm(summary: PollSummary) {
  var draft = Draft.of(summary.settings)

  <form
    id="settings"
    edits={edit @draft}
    key={(summary.id, summary.stage)}
    on.submit={
      await Server.polls.change_settings(summary.id, form)
      toasts.show("The settings are saved.", kind: :success)
    }
  >
    <SettingsFields settings={edit @draft} has_started={summary.stage is not :planning}/>
    <footer><button>"Save settings"</button></footer>
  </form>
}

view SettingsFields(edit settings: Draft<Settings>, has_started: Bool) {
  live zones = Server.polls.time_zones(@settings.zone.text())

  <Field label="Name" value={edit @settings.name} required/>
  <div class="picker">
    <label for="zone">"The village's time zone"</label>
    <combobox.Combobox
      id="zone"
      form-part={edit @settings.zone}
      text={@settings.zone.text()}
      options={@zones else []}
      on.input={@settings.zone.set(value)}
      on.pick={@settings.zone.set(value)}
    >
      view row(zone) { {zone} }
    </combobox.Combobox>
  </div>
  <Field
    label="Attempts before a house is given up"
    type="number"
    value={edit @settings.required_attempts}
    disabled={has_started}
    required
  />
  <div class="pair">
    <HourChoice
      label="Calling hours start"
      first={0}
      value={edit @settings.hours.start}
      disabled={has_started}
    />
    <HourChoice
      label="Calling hours end"
      first={1}
      value={edit @settings.hours.end}
      disabled={has_started}
    />
  </div>
}

// Midnight is hour 0 as a start, and hour 24 as an end.
view HourChoice(label: Str, first: Int, ...select) {
  <div>
    <label>
      {label}
      <select ...>
        for hour in first..first + 24 {
          <option value={hour}>{calling_hours.hour_label(hour)}</option>
        }
      </select>
    </label>
  </div>
}

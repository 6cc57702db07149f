// The forms for a poll's name, time zone and required attempts.
import editing { Draft }
import locale
import widgets/combobox
import widgets/dialog
import ../../src/poll { Settings }
import ../../src/polls
import ./layout { Field }

pub view NewPollDialog(on.close) {
  var draft = Draft<Settings>.blank().preset((edit new) => {
    new.zone.set(locale.zone_name() else "UTC")
    new.required_attempts.set(3)
  })

  <dialog.Dialog aria-label="A new poll" on.close={on.close()}>
    <h2>"A new poll"</h2>
    <form
      edits={edit @draft}
      key={1}
      on.submit={
        _ = await Server.polls.create(form)
        await on.close()
      }
    >
      <SettingsFields settings={edit @draft}/>
      <footer>
        <button type="button" on.click={on.close()}>"Cancel"</button>
        <button class="primary">"Create poll"</button>
      </footer>
    </form>
  </dialog.Dialog>
}

view SettingsFields(edit settings: Draft<Settings>) {
  live zones = Server.polls.time_zones(@settings.zone.text())

  <Field label="Name" value={edit @settings.name} required/>
  <div>
    <label for="zone">"The village's time zone"</label>
    <combobox.Combobox
      id="zone"
      form-part={edit @settings.zone}
      text={@settings.zone.text()}
      options={@zones else []}
      on.input={@settings.zone.set(value)}
      on.pick={@settings.zone.set(value)}
    >
      view row(zone) { {zone} }
    </combobox.Combobox>
  </div>
  <Field
    label="Attempts before a house is given up"
    type="number"
    value={edit @settings.required_attempts}
    required
  />
}

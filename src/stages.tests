import calls { Edit }
import test_tabs { BrowserTab, css }
import server/scenarios
import ./main { play }
import ./poll { Settings }
import ./polls
import ./village { Village, new_village, started_village }

with scenarios

test "a coordinator starts a poll once it has a sample, closes it and reopens it" with test_tabs {
  play(() => {
    village = new_village()
    tab = village.coordinator.open_tab("/polls/{village.id}/setup")
    tab.click("Start fieldwork")
    tab.click("Start")
    expect tab.has_text(css("body"), "List at least one sampled house first.")

    tab.type("New sampled houses", "Mill")
    tab.click("Add sampled houses")
    tab.click("Start fieldwork")
    tab.click("Start")
    expect tab.is_visible("In the field") and not tab.is_visible("Remove Mill")
    tab.click("Close the poll")
    expect tab.is_visible("Closed")
    tab.click("Reopen the poll")
    expect tab.is_visible("In the field")
  })
}

test "a plan that has changed since the coordinator saw it isn't started" {
  play(() => {
    village = new_village()
    (office, id) = (village.coordinator, village.id)
    office.send(Server.sample.add(id, :sampled, "Mill"))
    seen = Seen.of(village.plan())
    office.send(Server.sample.add(id, :sampled, "Weir"))
    expect office.send(Server.stages.start(id, seen)) fails e and e.code == "changed_elsewhere"
    expect village.set_closed(false) fails e and e.message == "Fieldwork hasn't started yet."
  })
}

test "once fieldwork has started, the plan only takes more reserves at the end" {
  play(() => {
    village = started_village(sampled: 1, reserves: 2)
    (office, id, plan) = (village.coordinator, village.id, village.plan())
    for call in [
      Server.sample.add(id, :sampled, "Mill"),
      Server.sample.remove(id, Seen.of(plan.sample[0])),
      Server.sample.remove(id, Seen.of(plan.reserves[0])),
      Server.sample.move_reserve(id, plan.reserves[0].id, none),
      Server.stages.discard(id, Seen.of(plan)),
    ] {
      expect office.send(call) fails e and e.message.starts_with("Fieldwork has started")
    }

    settings = village.settings()
    fewer = Edit.of(settings, Settings { ..settings, required_attempts: 1 })
    expect office.send(Server.polls.change_settings(id, fewer)) fails e
      and e.message.starts_with("Fieldwork has started")

    office.send(Server.sample.add(id, :reserve, "Mill"))
    expect village.plan().reserves.map(it => it.location.address)
      == ["1 Weir Lane", "2 Weir Lane", "Mill"]
  })
}

test "a coordinator discards a poll that hasn't started" with test_tabs {
  play(() => {
    tab = new_village().coordinator.open_tab("/")
    tab.click("Ferry poll")
    tab.click("Discard poll")
    tab.click("Discard")
    expect tab.is_visible("There are no polls yet. Start one, and list its houses.")
  })
}

test "fieldwork doesn't start with fewer attempts than the screen shows" with test_tabs {
  play(() => {
    village = new_village()
    village.coordinator.send(Server.sample.add(village.id, :sampled, "Mill"))
    tab = village.coordinator.open_tab("/polls/{village.id}/setup")
    tab.type("Attempts before a house is given up", "5")
    tab.click("Start fieldwork")
    expect not tab.is_visible("Start fieldwork?")
    expect tab.has_text(css("body"), "Save the settings first.")
    tab.click("Save settings")
    tab.click("Start fieldwork")
    tab.click("Start")
    expect tab.is_visible("In the field") and village.plan().required_attempts == 5
  })
}

test "typing that's undone doesn't hold up the start" with test_tabs {
  play(() => {
    village = new_village()
    village.coordinator.send(Server.sample.add(village.id, :sampled, "Mill"))
    tab = village.coordinator.open_tab("/polls/{village.id}/setup")
    for (field, was) in [("New reserves", ""), ("Name", "Ferry poll")] {
      tab.type(field, "Weir")
      tab.type(field, was)
    }

    try_to_start(tab)
    expect tab.is_visible("In the field")
  })
}

test "whatever is typed on the Setup screen is in the poll that starts" with test_tabs {
  (field, typed, button) = each(
    ("New sampled houses", "Weir", "Add sampled houses"),
    ("New reserves", "Lock", "Add reserves"),
    ("Name", "Spring poll", "Save settings"),
    ("The village's time zone", "Asia/Dili", "Save settings"),
    ("Attempts before a house is given up", "1", "Save settings"),
    ("Calling hours start", "8 AM", "Save settings"),
    ("Calling hours end", "7 PM", "Save settings"),
  )
  play(() => {
    (careful, hasty) = (new_village(), new_village())
    for village in [copy careful, copy hasty] {
      village.coordinator.send(Server.sample.add(village.id, :sampled, "Mill"))
      tab = village.coordinator.open_tab("/polls/{village.id}/setup")
      tab.type(field, typed)
      if village.id == hasty.id { try_to_start(tab) }
      if not tab.is_visible("In the field") {
        tab.click(button)
        try_to_start(tab)
      }

      expect tab.is_visible("In the field")
    }

    expect setup_of(hasty) == setup_of(careful)
  })
}

fn try_to_start(tab: BrowserTab) {
  tab.click("Start fieldwork")
  if tab.is_visible("Start fieldwork?") { tab.click("Start") }
}

fn setup_of(village: Village) -> (Settings, List<Text>) {
  plan = village.plan()
  (village.settings(), (plan.sample + plan.reserves).map(it => Text(it.location.address)))
}

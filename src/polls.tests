import test_tabs { css }
import server/scenarios { wait }
import ../share/calling_hours { CallingHours }
import ./account { joined, signed_in }
import ./main { play }
import ./village { new_village }

with scenarios

test "a coordinator creates a poll, once its mistakes are mended" with test_tabs {
  play(() => {
    admin = signed_in("admin")
    tab = admin.open_tab("/")
    tab.click("New poll")
    tab.type("Name", "Ferry poll")
    tab.type("The village's time zone", "Mars/Olympus")
    tab.type("Attempts before a house is given up", "0")
    tab.click("Create poll")
    expect tab.is_visible("Choose from 1 to 6 attempts.")
    tab.type("Attempts before a house is given up", "4")
    tab.click("Create poll")
    expect tab.is_visible("Choose a time zone from the list.")
    tab.type("The village's time zone", "phnom penh")
    wait(1s)
    tab.click(css("[role=option]", text: "Asia/Phnom_Penh"))
    tab.click("Create poll")
    hours = CallingHours { start: 9, end: 21 }
    expect admin.send(Server.polls.list()).map(it => it.settings)
      == [Settings { name: "Ferry poll", zone: "Asia/Phnom_Penh", required_attempts: 4, hours }]
  })
}

test "an interviewer can't create a poll" with test_tabs {
  play(() => {
    ann = joined("ann")
    expect not ann.open_tab("/").is_visible("New poll")
    settings = Settings { name: "Mine", zone: "UTC", required_attempts: 3 }
    expect ann.send(Server.polls.create(settings)) fails e and e.kind is :forbidden
  })
}

test "settings from a screen that's out of date don't overwrite newer ones" with test_tabs {
  play(() => {
    village = new_village()
    seen = village.settings()
    tab = village.coordinator.open_tab("/polls/{village.id}/setup")
    tab.type("Name", "Bridge poll")
    tab.click("Save settings")
    late = Edit.of(seen, Settings { ..seen, name: "Well poll" })
    expect village.coordinator.send(Server.polls.change_settings(village.id, late)) fails e
      and e.code == "changed_elsewhere"
    expect tab.texts(css("h1")) == ["Bridge poll"]
  })
}

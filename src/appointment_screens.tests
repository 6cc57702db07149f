// Scenes with appointments, through the page.
import test_tabs { BrowserTab, css }
import server/scenarios { becomes_true, wait }
import ./doors { record_by_form }
import ./main { play }
import ./village { daytime_village, march }

with scenarios, test_tabs

fn appoint_by_form(tab: BrowserTab, day: Str, hour: Str) {
  tab.click("Appointment made")
  tab.type("Agreed day", day)
  tab.type("Agreed village time", hour)
  tab.click("Record visit")
}

test "the form asks for the agreed time, and the list of visits shows each one" {
  play(() => {
    village = daytime_village()
    village.wait_until(march(1, 14, 0))
    tab = village.open_house(village.hire("ann"), "S1")
    expect not tab.is_visible("Agreed day")
    for (day, hour) in [("2027-03-01", "14:00"), ("2027-03-02", ""), ("", "18:00")] {
      appoint_by_form(tab, day, hour)
      expect tab.is_visible("Choose a time after this visit, within 14 days.")
      expect not tab.is_checked("I made this visit earlier") and tab.count(css(".visits li")) == 0
    }

    appoint_by_form(tab, "2027-03-03", "10:00")
    expect tab.is_visible("The appointment is recorded.") and not tab.is_visible("Agreed day")
    appoint_by_form(tab, "2027-03-02", "16:00")

    // She changes her mind about this one.
    tab.click("Appointment made")
    expect tab.value("Agreed day") == "" and tab.value("Agreed village time") == ""
    tab.type("Agreed day", "2027-03-04")
    record_by_form(tab, "Nobody available")
    expect tab.texts(css(".visits strong")) == [
      "Nobody available",
      "Appointment made for Mar 2, 4:00 PM",
      "Appointment made for Mar 3, 10:00 AM",
    ]
  })
}

test "an appointment that couldn't be sent keeps its agreed time, and asks for the visit's" {
  play(() => {
    village = daytime_village()
    tab = village.open_house(village.hire("ann"), "S1")
    village.wait_until(march(1, 10, 0))
    tab.set_network(:offline)
    appoint_by_form(tab, "2027-03-01", "10:30")
    expect becomes_true(1m, () => tab.is_checked("I made this visit earlier"))
    wait(1h)
    tab.set_network(:ok)
    tab.type("Village time", "10:00")
    tab.click("Record visit")
    expect village.house("S1").visits.map(it => (it.at, it.agreed))
      == [(march(1, 10, 0), some(march(1, 10, 30)))]
  })
}

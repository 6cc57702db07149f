// Scenes with the day and time that the form asks for, when a visit can't count as made now.
import test_tabs { BrowserTab, css }
import server/scenarios { becomes_true, wait }
import ./doors { record_by_form }
import ./main { play }
import ./village { daytime_village, march }

with scenarios, test_tabs

const earlier = "I made this visit earlier"

fn knock_with_no_signal(tab: BrowserTab) {
  tab.set_network(:offline)
  record_by_form(tab, "Nobody available")
  expect becomes_true(1m, () => tab.is_checked(earlier))
}

fn take_phone_out(tab: BrowserTab) {
  tab.set_network(:ok)
  tab.show()
  wait(1m)
}

test "a knock that's sent the next day is saved under the day that it was made" {
  play(() => {
    village = daytime_village()
    ann = village.hire("ann")
    village.wait_until(march(1, 9, 5))
    village.appoint(ann, "S1", march(2, 9, 30))
    village.wait_until(march(1, 10, 0))
    tab = village.open_house(ann, "S1")
    knock_with_no_signal(tab)
    tab.type("Village time", "10:00")
    tab.hide()

    village.wait_until(march(2, 11, 0))
    take_phone_out(tab)
    expect tab.value("Day") == "2027-03-01"
    tab.click("Record visit")
    expect tab.texts(css(".visits small"))[0]
      == "Mar 1, 10:00 AM · ann · recorded later · not an attempt"
    expect village.house("S1").summary.attempts == [] and village.agreed_at("S1") == march(2, 9, 30)
  })
}

test "a screen that's left open overnight doesn't offer yesterday for today's visit" {
  has_signal = each(false, true)
  play(() => {
    village = daytime_village()
    village.wait_until(march(1, 20, 0))
    tab = village.open_house(village.hire("ann"), "S2")
    if not has_signal { tab.set_network(:offline) }
    village.wait_until(march(2, 10, 0))
    wait(1m)
    if has_signal { tab.click(earlier) } else { knock_with_no_signal(tab) }
    expect tab.value("Day") == "2027-03-02"
  })
}

test "a refusal that's confirmed the next morning is offered the day that it was pressed" {
  play(() => {
    village = daytime_village()
    village.wait_until(march(1, 20, 50))
    tab = village.open_house(village.hire("ann"), "S3")
    record_by_form(tab, "Refused")
    village.wait_until(march(2, 9, 0))
    wait(10s)
    tab.click("Give it up")
    expect village.house("S3").visits.is_empty() and tab.value("Day") == "2027-03-01"
  })
}

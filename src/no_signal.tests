// Scenes in which a phone has no signal, or a visit is lost on its way.
import test_server { NetworkMode }
import test_tabs { BrowserTab, css }
import server/scenarios { becomes_true, move_clock, wait }
import ../share/terms { Outcome }
import ./main { play }
import ./poll { AttemptCount }
import ./village {
  Village, appoint_by_form, daytime_village, earlier_box, made_at, march, record_by_form,
  record_earlier_by_form, started_village,
}

with scenarios, test_tabs

fn knock_with_no_signal(tab: BrowserTab) {
  tab.set_network(:offline)
  record_by_form(tab, "Nobody available")
  expect becomes_true(1m, () => tab.is_checked(earlier_box))
}

fn take_phone_out(tab: BrowserTab) {
  tab.set_network(:ok)
  tab.show()
  wait(1m)
}

// ## Sending a visit again

test "a knock that couldn't be sent isn't recorded as made when the signal is back" {
  play(() => {
    village = started_village(sampled: 1, reserves: 1)
    village.wait_until(march(1, 10, 0))
    tab = village.open_house(village.hire("ann"), "S1")
    tab.set_network(:offline)
    record_by_form(tab, "Nobody available")
    wait(2m)  // The page tries for a while.
    tab.hide()
    village.wait_until(march(1, 18, 0))
    take_phone_out(tab)
    expect tab.has_text(css(".form-error"), "nothing was recorded. Enter the time of this visit")
    tab.click("Record visit")
    expect village.house("S1").summary.attempts == []
    expect tab.is_visible("Enter the day and time of the visit.")
    record_earlier_by_form(tab, "Nobody available", "10:00")
    expect village.house("S1").summary.attempts == [:morning]
  })
}

test "an appointment that couldn't be sent keeps its agreed time, and asks for the visit's" {
  set_time_limit(2m)
  play(() => {
    village = daytime_village()
    tab = village.open_house(village.hire("ann"), "S1")
    village.wait_until(march(1, 10, 0))
    tab.set_network(:offline)
    appoint_by_form(tab, "2027-03-01", "10:30")
    expect becomes_true(1m, () => tab.is_checked(earlier_box))
    village.wait_until(march(1, 11, 0))
    tab.set_network(:ok)
    tab.type("Village time", "10:00")
    tab.click("Record visit")
    expect village.house("S1").visits.map(it => (it.at, it.agreed))
      == [(march(1, 10, 0), some(march(1, 10, 30)))]
  })
}

// Answers whatever the page asks, and presses Record visit, until the visit is shown.
fn try_again_as_advised(tab: BrowserTab, true_time: Str) {
  for _ in 0..4 {
    if tab.is_visible("Give it up") { tab.click("Give it up") }
    wait(5s)
    if tab.count(css(".visits li")) > 0 { return }
    if tab.is_visible("Village time") { tab.type("Village time", true_time) }
    tab.click("Record visit")
  }
}

test "however sending a visit fails, trying again saves it once, at its true time" {
  set_time_limit(5m)
  (outcome, attempts): (Outcome, AttemptCount) =
    each((:completed, 3), (:nobody, 3), (:nobody, 1), (:refused, 3))
  (mode, calls_lost): (NetworkMode, Str) = each(
    (:offline, ""),
    (:lost_request(test_server.every_time), ""),
    (:lost_request(test_server.every_time), "/_calls/"),
    (:lost_reply(test_server.every_time), ""),
    (:lost_reply(test_server.every_time), "/_calls/"),
  )

  // A visit that gives its house up takes two calls, and either may be the one that fails.
  gives_up = outcome is :refused or attempts == 1
  fails_at_confirming = gives_up and each(false, true)
  play(() => {
    village = started_village(sampled: 1, reserves: 1, attempts: attempts)
    ann = village.hire("ann")
    village.list_adults(ann, "S1", ["Ida"])
    village.wait_until(march(1, 10, 0))
    tab = village.open_house(ann, "S1")
    if fails_at_confirming { record_by_form(tab, outcome.label) }
    tab.set_network(mode, only: calls_lost)
    if fails_at_confirming { tab.click("Give it up") } else { record_by_form(tab, outcome.label) }
    wait(2m)  // The page tries for a while.
    tab.hide()

    // While replies are lost, the page keeps asking. A wait would send hours of those requests at
    // once, which the simulator may take for a loop. So that phone sleeps until about 6 PM.
    if mode is :lost_reply(_) { move_clock(8h) } else { village.wait_until(march(1, 18, 0)) }
    take_phone_out(tab)

    try_again_as_advised(tab, "10:00")
    expect village.house("S1").visits.map(it => (it.outcome, some(it.at)))
      == [(outcome, made_at(outcome, 10, 0).earlier)]
  })
}

// ## The day that the form offers

test "a knock that's sent the next day is saved under the day that it was made" {
  play(() => {
    village = daytime_village()
    ann = village.hire("ann")
    village.wait_until(march(1, 9, 5))
    village.appoint(ann, "S1", march(2, 9, 30))
    village.wait_until(march(1, 10, 0))
    tab = village.open_house(ann, "S1")
    knock_with_no_signal(tab)
    tab.type("Village time", "10:00")
    tab.hide()

    village.wait_until(march(2, 11, 0))
    take_phone_out(tab)
    expect tab.value("Day") == "2027-03-01"
    tab.click("Record visit")
    expect tab.texts(css(".visits small"))[0]
      == "Mar 1, 10:00 AM · ann · recorded later · not an attempt"
    expect village.house("S1").summary.attempts == [] and village.agreed_at("S1") == march(2, 9, 30)
  })
}

test "a screen that's left open overnight doesn't offer yesterday for today's visit" {
  has_signal = each(false, true)
  play(() => {
    village = daytime_village()
    village.wait_until(march(1, 20, 0))
    tab = village.open_house(village.hire("ann"), "S2")
    if not has_signal { tab.set_network(:offline) }
    village.wait_until(march(2, 10, 0))
    wait(1m)
    if has_signal { tab.click(earlier_box) } else { knock_with_no_signal(tab) }
    expect tab.value("Day") == "2027-03-02"
  })
}

type Asking = she_ticks | she_ticks_with_no_signal | sending_fails | answer_is_late

fn village_today(village: Village) -> Text { "{village.house("S1").now.date}" }

// Has the box ticked for a visit that's made now. An answer that's late takes six minutes.
fn bring_about(tab: BrowserTab, asking: Asking) {
  match asking {
    :she_ticks | :she_ticks_with_no_signal => tab.click(earlier_box)
    :sending_fails => knock_with_no_signal(tab)
    :answer_is_late => {
      record_by_form(tab, "Refused")
      wait(6m)
      tab.click("Give it up")
    }
  }
}

test "however the box is ticked, Day starts as the village's day of the visit, and stays so" {
  set_time_limit(5m)
  asking = each(Asking.all)

  // The screen is opened at 11:58 PM, so these are just before midnight, after it and a day later.
  pause = each(1m + 45s, 2m + 30s, 24h)
  zone = each("Asia/Kathmandu", "America/Belem")
  play(() => {
    village = started_village(sampled: 1, reserves: 0, zone: zone)
    village.wait_until(march(2, 23, 58))
    tab = village.open_house(village.hire("ann"), "S1")
    if asking is :she_ticks_with_no_signal | :sending_fails { tab.set_network(:offline) }
    wait(pause, jumps: 1)
    wait(3s)
    true_day = village_today(village)
    bring_about(tab, asking)
    expect tab.is_checked(earlier_box) and tab.value("Day") == true_day

    // Neither a new day nor another press that fails changes what the form holds.
    tab.type("Village time", "23:55")
    tab.hide()
    wait(24h, jumps: 1)
    take_phone_out(tab)
    knock_with_no_signal(tab)
    wait(1m)
    expect (tab.value("Day"), tab.value("Village time")) == (true_day, "23:55")
  })
}

test "ticking the box again offers the new day, unless she has typed one" {
  (has_typed, asking) = (each(false, true), each(Asking.she_ticks, Asking.sending_fails))
  play(() => {
    village = daytime_village()
    village.wait_until(march(2, 10, 0))
    tab = village.open_house(village.hire("ann"), "S1")
    tab.click(earlier_box)
    if has_typed { tab.type("Day", "2027-03-01") }
    tab.click(earlier_box)
    village.wait_until(march(3, 10, 0))
    bring_about(tab, asking)
    expect tab.value("Day") == if has_typed { "2027-03-01" } else { "2027-03-03" }
  })
}

test "an old screen that Back brings up with no signal doesn't offer its old day" {
  play(() => {
    village = daytime_village()
    village.wait_until(march(1, 23, 58))
    tab = village.open_house(village.hire("ann"), "S1")
    tab.click("Where to next")
    tab.set_network(:offline)
    wait(3m)
    tab.back()
    tab.click(earlier_box)
    expect tab.value("Day") == ""
  })
}

test "a day that the form can't be sure of starts empty, and is left for her to type" {
  play(() => {
    village = daytime_village()
    wait(50s)
    village.wait_until(march(1, 23, 58))
    tab = village.open_house(village.hire("ann"), "S1")
    tab.set_network(:offline)
    for _ in 0..2 { tab.click(earlier_box) }

    // It's 12:00:20 AM, but all that the form has heard is 11:58 PM, 90 seconds ago.
    wait(90s)
    knock_with_no_signal(tab)
    take_phone_out(tab)
    tab.type("Village time", "00:00")
    tab.click("Record visit")
    expect tab.value("Day") == "" and tab.is_visible("Enter the day and time of the visit.")
    tab.type("Day", "2027-03-02")
    tab.click("Record visit")
    expect village.house("S1").visits.map(it => it.at) == [march(2, 0, 0)]
  })
}

// Scenes with the day and time that the form asks for, when a visit can't count as made now.
import test_tabs { BrowserTab, css }
import server/scenarios { becomes_true, wait }
import ./main { play }
import ./village {
  Village, before_opening, daytime_village, earlier_box, made_at, march, record_by_form,
  started_village,
}

with scenarios, test_tabs

fn knock_with_no_signal(tab: BrowserTab) {
  tab.set_network(:offline)
  record_by_form(tab, "Nobody available")
  expect becomes_true(1m, () => tab.is_checked(earlier_box))
}

fn take_phone_out(tab: BrowserTab) {
  tab.set_network(:ok)
  tab.show()
  wait(1m)
}

test "a knock that's sent the next day is saved under the day that it was made" {
  play(() => {
    village = daytime_village()
    ann = village.hire("ann")
    village.wait_until(march(1, 9, 5))
    village.appoint(ann, "S1", march(2, 9, 30))
    village.wait_until(march(1, 10, 0))
    tab = village.open_house(ann, "S1")
    knock_with_no_signal(tab)
    tab.type("Village time", "10:00")
    tab.hide()

    village.wait_until(march(2, 11, 0))
    take_phone_out(tab)
    expect tab.value("Day") == "2027-03-01"
    tab.click("Record visit")
    expect tab.texts(css(".visits small"))[0]
      == "Mar 1, 10:00 AM · ann · recorded later · not an attempt"
    expect village.house("S1").summary.attempts == [] and village.agreed_at("S1") == march(2, 9, 30)
  })
}

test "a screen that's left open overnight doesn't offer yesterday for today's visit" {
  has_signal = each(false, true)
  play(() => {
    village = daytime_village()
    village.wait_until(march(1, 20, 0))
    tab = village.open_house(village.hire("ann"), "S2")
    if not has_signal { tab.set_network(:offline) }
    village.wait_until(march(2, 10, 0))
    wait(1m)
    if has_signal { tab.click(earlier_box) } else { knock_with_no_signal(tab) }
    expect tab.value("Day") == "2027-03-02"
  })
}

test "a refusal that's confirmed the next morning is offered the day that it was pressed" {
  play(() => {
    village = daytime_village()
    village.wait_until(march(1, 20, 50))
    tab = village.open_house(village.hire("ann"), "S3")
    record_by_form(tab, "Refused")
    village.wait_until(march(2, 9, 0))
    wait(10s)
    tab.click("Give it up")
    expect village.house("S3").visits.is_empty() and tab.value("Day") == "2027-03-01"
  })
}

test "a refusal with a typed time may be confirmed late, and its reserve opens only then" {
  set_time_limit(2m)
  play(() => {
    village = daytime_village()
    ann = village.hire("ann")
    village.wait_until(march(1, 10, 0))
    tab = village.open_house(ann, "S1")
    record_by_form(tab, "Refused")
    village.wait_until(march(1, 10, 10))
    tab.click("Give it up")
    expect tab.is_visible(
      "That was a while ago, so nothing was recorded. Enter the time of this visit."
    )

    tab.type("Village time", "10:00")
    tab.click("Record visit")
    expect tab.is_visible("Give up 1 Ferry Road?")
    village.wait_until(march(1, 10, 20))
    tab.click("Give it up")
    expect tab.texts(css(".visits small")) == ["Mar 1, 10:00 AM · ann · recorded later"]

    expect ann.send(village.recording("R1", made_at(:nobody, 10, 15))) fails e
      and e.message == before_opening
    expect ann.send(village.recording("R1", made_at(:nobody, 10, 20))) == :unanswered(true)
  })
}

test "a note of over 300 characters is turned down, without asking for the visit's time" {
  play(() => {
    village = daytime_village()
    tab = village.open_house(village.hire("ann"), "S1")
    tab.type("Note for the team", "é".repeat(301))
    record_by_form(tab, "Nobody available")
    expect tab.is_visible("Keep this to 300 characters.")
    expect village.house("S1").visits.is_empty() and not tab.is_checked(earlier_box)

    tab.type("Note for the team", "é".repeat(300))
    tab.click("Record visit")
    expect village.house("S1").visits.map(it => it.note) == ["é".repeat(300)]
  })
}

type Asking = she_ticks | she_ticks_with_no_signal | sending_fails | answer_is_late

fn village_today(village: Village) -> Text { "{village.house("S1").now.date}" }

// Has the box ticked for a visit that's made now. An answer that's late takes six minutes.
fn bring_about(tab: BrowserTab, asking: Asking) {
  match asking {
    :she_ticks | :she_ticks_with_no_signal => tab.click(earlier_box)
    :sending_fails => knock_with_no_signal(tab)
    :answer_is_late => {
      record_by_form(tab, "Refused")
      wait(6m)
      tab.click("Give it up")
    }
  }
}

test "however the box is ticked, Day starts as the village's day of the visit, and stays so" {
  set_time_limit(5m)
  asking = each(Asking.all)

  // The screen is opened at 11:58 PM, so these are just before midnight, after it and a day later.
  pause = each(1m + 45s, 2m + 30s, 24h)
  zone = each("Asia/Kathmandu", "America/Belem")
  play(() => {
    village = started_village(sampled: 1, reserves: 0, zone: zone)
    village.wait_until(march(2, 23, 58))
    tab = village.open_house(village.hire("ann"), "S1")
    if asking is :she_ticks_with_no_signal | :sending_fails { tab.set_network(:offline) }
    wait(pause, jumps: 1)
    wait(3s)
    true_day = village_today(village)
    bring_about(tab, asking)
    expect tab.is_checked(earlier_box) and tab.value("Day") == true_day

    // Neither a new day nor another press that fails changes what the form holds.
    tab.type("Village time", "23:55")
    tab.hide()
    wait(24h, jumps: 1)
    take_phone_out(tab)
    knock_with_no_signal(tab)
    wait(1m)
    expect (tab.value("Day"), tab.value("Village time")) == (true_day, "23:55")
  })
}

test "ticking the box again offers the new day, unless she has typed one" {
  (has_typed, asking) = (each(false, true), each(Asking.she_ticks, Asking.sending_fails))
  play(() => {
    village = daytime_village()
    village.wait_until(march(2, 10, 0))
    tab = village.open_house(village.hire("ann"), "S1")
    tab.click(earlier_box)
    if has_typed { tab.type("Day", "2027-03-01") }
    tab.click(earlier_box)
    village.wait_until(march(3, 10, 0))
    bring_about(tab, asking)
    expect tab.value("Day") == if has_typed { "2027-03-01" } else { "2027-03-03" }
  })
}

test "an old screen that Back brings up with no signal doesn't offer its old day" {
  play(() => {
    village = daytime_village()
    village.wait_until(march(1, 23, 58))
    tab = village.open_house(village.hire("ann"), "S1")
    tab.click("Where to next")
    tab.set_network(:offline)
    wait(3m)
    tab.back()
    tab.click(earlier_box)
    expect tab.value("Day") == ""
  })
}

test "a day that the form can't be sure of starts empty, and is left for her to type" {
  play(() => {
    village = daytime_village()
    wait(50s)
    village.wait_until(march(1, 23, 58))
    tab = village.open_house(village.hire("ann"), "S1")
    tab.set_network(:offline)
    for _ in 0..2 { tab.click(earlier_box) }

    // It's 12:00:20 AM, but all that the form has heard is 11:58 PM, 90 seconds ago.
    wait(90s)
    knock_with_no_signal(tab)
    take_phone_out(tab)
    tab.type("Village time", "00:00")
    tab.click("Record visit")
    expect tab.value("Day") == "" and tab.is_visible("Enter the day and time of the visit.")
    tab.type("Day", "2027-03-02")
    tab.click("Record visit")
    expect village.house("S1").visits.map(it => it.at) == [march(2, 0, 0)]
  })
}

// Only a real browser has fields that can be half typed. Asking for a size moves the test there.
fn open_in_chromium(village: Village, code: Str) -> BrowserTab {
  tab = village.open_house(village.coordinator, code)
  _ = tab.bounding_box("Record visit")
  tab
}

fn press_keys(tab: BrowserTab, field: Str, keys: [Str]) {
  tab.focus(field)
  for key in keys { tab.press(key) }
}

fn expect_knock_made_now(village: Village, code: Str) {
  house = village.house(code)
  expect house.visits.map(it => (it.outcome, it.at, it.was_recorded_later))
    == [(:nobody, house.now, false)]
}

test "half a time or half a day doesn't block a visit once the box is unticked" {
  set_time_limit(2m)
  play(() => {
    village = daytime_village()
    for (code, field, key) in [("S1", "Village time", "9"), ("S2", "Day", "backspace")] {
      tab = open_in_chromium(village, code)
      tab.click(earlier_box)
      press_keys(tab, field, [key])
      tab.click(earlier_box)
      record_by_form(tab, "Nobody available")
      expect not tab.screen().contains("Enter a")
      expect_knock_made_now(village, code)
    }
  })
}

test "no field that has left the screen has a say in a visit, whatever it holds" {
  set_time_limit(5m)
  field = each("Day", "Village time", "Agreed day", "Agreed village time")
  is_half_typed = each(true, false)
  play(() => {
    village = daytime_village()
    tab = open_in_chromium(village, "S1")
    tab.click("Appointment made")
    tab.click(earlier_box)
    tab.type(field, if field.ends_with("time") { "23:00" } else { "2027-03-09" })
    if is_half_typed { press_keys(tab, field, ["backspace"]) }

    // This is turned down, and its message mustn't outlast the field.
    tab.click("Record visit")
    tab.click(earlier_box)
    record_by_form(tab, "Nobody available")
    expect_knock_made_now(village, "S1")
    expect not tab.screen().contains("Enter ")

    // The next visit starts afresh.
    tab.click(earlier_box)
    expect (tab.value("Day"), tab.value("Village time")) == ("2027-03-01", "")
  })
}

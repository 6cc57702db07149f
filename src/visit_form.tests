// Scenes with the form that records a visit. Those with no signal are in no_signal.tests.
import test_tabs { BrowserTab, css }
import server/scenarios { wait }
import ./main { play }
import ./village {
  Village, before_opening, daytime_village, earlier_box, made_at, march, record_by_form,
  started_village,
}

with scenarios, test_tabs

test "a visit is recorded later, with the time that it was made" {
  play(() => {
    village = started_village(sampled: 1, reserves: 0)
    village.wait_until(march(1, 18, 0))
    tab = village.open_house(village.hire("ann"), "S1")
    tab.click(earlier_box)
    record_by_form(tab, "Nobody available")
    expect tab.is_visible("Enter the day and time of the visit.")
    tab.type("Village time", "10:30")
    tab.click("Record visit")
    expect tab.texts(css(".visits small")) == ["Mar 1, 10:30 AM · ann · recorded later"]
  })
}

test "a note of over 300 characters is turned down, without asking for the visit's time" {
  play(() => {
    village = daytime_village()
    tab = village.open_house(village.hire("ann"), "S1")
    tab.type("Note for the team", "é".repeat(301))
    record_by_form(tab, "Nobody available")
    expect tab.is_visible("Keep this to 300 characters.")
    expect village.house("S1").visits.is_empty() and not tab.is_checked(earlier_box)

    tab.type("Note for the team", "é".repeat(300))
    tab.click("Record visit")
    expect village.house("S1").visits.map(it => it.note) == ["é".repeat(300)]
  })
}

// ## Answering late

test "a refusal that's confirmed over five minutes later has to be given its time" {
  delay = each(290s, 310s)
  play(() => {
    village = started_village(sampled: 1, reserves: 1)
    tab = village.open_house(village.hire("ann"), "S1")
    record_by_form(tab, "Refused")
    wait(delay)
    tab.click("Give it up")
    expect tab.is_visible("Village time") == (delay > 5m)
    expect village.codes_in_play() == if delay > 5m { ["S1"] } else { ["S1", "R1"] }
  })
}

test "a refusal that's confirmed the next morning is offered the day that it was pressed" {
  play(() => {
    village = daytime_village()
    village.wait_until(march(1, 20, 50))
    tab = village.open_house(village.hire("ann"), "S3")
    record_by_form(tab, "Refused")
    village.wait_until(march(2, 9, 0))
    wait(10s)
    tab.click("Give it up")
    expect village.house("S3").visits.is_empty() and tab.value("Day") == "2027-03-01"
  })
}

test "a refusal with a typed time may be confirmed late, and its reserve opens only then" {
  set_time_limit(2m)
  play(() => {
    village = daytime_village()
    ann = village.hire("ann")
    village.wait_until(march(1, 10, 0))
    tab = village.open_house(ann, "S1")
    record_by_form(tab, "Refused")
    village.wait_until(march(1, 10, 10))
    tab.click("Give it up")
    expect tab.is_visible(
      "That was a while ago, so nothing was recorded. Enter the time of this visit."
    )

    tab.type("Village time", "10:00")
    tab.click("Record visit")
    expect tab.is_visible("Give up 1 Ferry Road?")
    village.wait_until(march(1, 10, 20))
    tab.click("Give it up")
    expect tab.texts(css(".visits small")) == ["Mar 1, 10:00 AM · ann · recorded later"]

    expect ann.send(village.recording("R1", made_at(:nobody, 10, 15))) fails e
      and e.message == before_opening
    expect ann.send(village.recording("R1", made_at(:nobody, 10, 20))) == :unanswered(true)
  })
}

// ## Fields that have left the screen

// Only a real browser has fields that can be half typed. Asking for a size moves the test there.
fn open_in_chromium(village: Village, code: Str) -> BrowserTab {
  tab = village.open_house(village.coordinator, code)
  _ = tab.bounding_box("Record visit")
  tab
}

fn press_keys(tab: BrowserTab, field: Str, keys: [Str]) {
  tab.focus(field)
  for key in keys { tab.press(key) }
}

fn expect_knock_made_now(village: Village, code: Str) {
  house = village.house(code)
  expect house.visits.map(it => (it.outcome, it.at, it.was_recorded_later))
    == [(:nobody, house.now, false)]
}

test "half a time or half a day doesn't block a visit once the box is unticked" {
  set_time_limit(2m)
  play(() => {
    village = daytime_village()
    for (code, field, key) in [("S1", "Village time", "9"), ("S2", "Day", "backspace")] {
      tab = open_in_chromium(village, code)
      tab.click(earlier_box)
      press_keys(tab, field, [key])
      tab.click(earlier_box)
      record_by_form(tab, "Nobody available")
      expect not tab.screen().contains("Enter a")
      expect_knock_made_now(village, code)
    }
  })
}

test "no field that has left the screen has a say in a visit, whatever it holds" {
  set_time_limit(5m)
  field = each("Day", "Village time", "Agreed day", "Agreed village time")
  is_half_typed = each(true, false)
  play(() => {
    village = daytime_village()
    tab = open_in_chromium(village, "S1")
    tab.click("Appointment made")
    tab.click(earlier_box)
    tab.type(field, if field.ends_with("time") { "23:00" } else { "2027-03-09" })
    if is_half_typed { press_keys(tab, field, ["backspace"]) }

    // This is turned down, and its message mustn't outlast the field.
    tab.click("Record visit")
    tab.click(earlier_box)
    record_by_form(tab, "Nobody available")
    expect_knock_made_now(village, "S1")
    expect not tab.screen().contains("Enter ")

    // The next visit starts afresh.
    tab.click(earlier_box)
    expect (tab.value("Day"), tab.value("Village time")) == ("2027-03-01", "")
  })
}

// Scenes in which a house is started over, through the page.
import calls { Seen }
import test_tabs { BrowserTab, css }
import server/scenarios { becomes_true, wait }
import ./main { play }
import ./sample
import ./stages
import ./village {
  cannot_start_over, daytime_village, made_at, march, new_village, record_by_form, visits_changed,
}
import ./visits { Report }

with scenarios, test_tabs

const button = "Start this house over"

// Presses the button, and returns the question that's asked.
fn ask(tab: BrowserTab) -> Text {
  tab.click(button)
  tab.texts(css("dialog h2, dialog p")).join(" ")
}

test "a house that's started over is not visited, on every screen and in the spreadsheet" {
  set_time_limit(2m)
  play(() => {
    village = daytime_village()
    (ann, bo) = (village.hire("ann"), village.hire("bo"))
    village.wait_until(march(1, 9, 10))
    _ = ann.send(village.recording("S1", Report { outcome: :nobody, note: "Dog in the yard" }))
    village.wait_until(march(1, 9, 20))
    village.record(ann, "S2", :nobody)
    village.wait_until(march(1, 12, 10))
    village.record(bo, "S1", :nobody)
    village.wait_until(march(1, 13, 0))

    tab = village.open_house(village.coordinator, "S1")
    expect ask(tab) == "Start 1 Ferry Road over? Its 2 visits will be removed."
    tab.click("Cancel")
    expect village.house("S1").visits.size == 2 and tab.count(css(".visits li")) == 2
    tab.click(button)
    tab.click("Start over")
    expect tab.texts(css(".standing")) == ["Not visited"] and not tab.is_visible(button)

    tab.visit("/polls/{village.id}")
    expect tab.texts(css("#unvisited h3")) == ["1 Ferry Road", "3 Ferry Road"]
    expect not tab.screen().contains("Dog in the yard")
    expect tab.texts(css("#due h3, #due .attempts small"))
      == ["2 Ferry Road", "1 of 3 attempts used"]

    tab.click("Progress")
    expect tab.is_visible("S1, 1 Ferry Road: Not visited")
    expect tab.texts(css("#times small"))
      == ["0 interviews in 1 visit", "0 interviews in 0 visits", "0 interviews in 0 visits"]
    expect tab.texts(css("#interviewers li span, #interviewers small"))
      == ["ann", "0 interviews in 1 visit"]
    tab.click("Download")
    expect tab.downloads()[0].text().lines()[1..3]
      == ["S1,1 Ferry Road,Not visited,,0,0,", "S2,2 Ferry Road,To revisit,,1,1,"]
  })
}

test "a house that's started over has no rest to wait out, and takes an earlier visit" {
  set_time_limit(2m)
  play(() => {
    village = daytime_village()
    (ann, bo) = (village.hire("ann"), village.hire("bo"))
    village.wait_until(march(1, 12, 10))
    village.record(bo, "S1", :nobody)
    village.wait_until(march(1, 13, 0))
    tab = village.open_house(village.coordinator, "S1")
    expect ask(tab) == "Start 1 Ferry Road over? Its 1 visit will be removed."
    tab.click("Start over")

    expect ann.send(village.recording("S1", made_at(:nobody, 10, 0))) == :unanswered(true)
    village.wait_until(march(1, 13, 5))
    expect village.record(ann, "S1", :nobody) == :unanswered(true)
    expect village.house("S1").summary.attempts == [:morning, :afternoon]
    expect becomes_true(10s, () => tab.is_visible("2 of 3 attempts used"))
  })
}

test "a house that's started over has no appointment, and may have three again" {
  set_time_limit(2m)
  play(() => {
    village = daytime_village()
    ann = village.hire("ann")
    for hour in 16..=18 { village.appoint(ann, "S2", march(2, hour, 0)) }
    village.wait_until(march(1, 15, 0))
    tab = village.coordinator.open_tab("/polls/{village.id}")
    expect tab.texts(css("h2")) == ["Appointments · 1", "Not visited yet · 2"]
    tab.click("2 Ferry Road")
    tab.click(button)
    tab.click("Start over")
    tab.click("Where to next")
    expect tab.texts(css("h2")) == ["Not visited yet · 3"]

    village.wait_until(march(1, 15, 5))
    expect village.record(ann, "S2", :nobody) == :unanswered(true)
    expect village.house("S2").summary.attempts == [:afternoon]
    for hour in 16..=18 {
      expect village.appoint(ann, "S2", march(3, hour, 0)) == :appointed
    }

    expect village.appoint(ann, "S2", march(4, 18, 0)) fails e
      and e.message.starts_with("This house has had three appointments.")
  })
}

test "only a coordinator has the button, and it's refused while the poll is closed" {
  set_time_limit(2m)
  play(() => {
    village = daytime_village()
    ann = village.hire("ann")
    village.wait_until(march(1, 9, 10))
    village.record(ann, "S1", :nobody)
    door = village.open_house(ann, "S1")
    expect door.is_visible("Take back") and not door.is_visible(button)
    expect ann.send(village.starting_over("S1")) fails e and e.kind is :forbidden

    tab = village.open_house(village.coordinator, "S1")
    tab.click(button)
    village.set_closed(true)
    wait(each(0s, 10s))  // The screen may have heard by then.
    tab.click("Start over")
    expect tab.is_visible("This poll has been closed.") and village.house("S1").visits.size == 1
    expect becomes_true(10s, () => not tab.is_visible(button))

    village.set_closed(false)
    expect becomes_true(10s, () => tab.is_visible(button))
    tab.click(button)
    tab.click("Start over")
    expect village.house("S1").visits.is_empty()
  })
}

test "agreeing is refused if the visits have changed since the question" {
  set_time_limit(2m)
  is_taken_back = each(false, true)
  play(() => {
    village = daytime_village()
    (ann, bo) = (village.hire("ann"), village.hire("bo"))
    village.wait_until(march(1, 9, 10))
    village.record(ann, "S1", :nobody)
    village.wait_until(march(1, 12, 5))
    tab = village.open_house(village.coordinator, "S1")
    tab.click(button)
    village.wait_until(march(1, 12, 10))

    // Taking back the only visit removes the list from the screen, along with the button.
    if is_taken_back {
      ann.send(village.taking_back("S1"))
    } else {
      village.record(bo, "S1", :nobody)
    }

    wait(each(0s, 10s))
    tab.click("Start over")
    expect tab.is_visible(visits_changed)
    expect village.house("S1").visits.size == if is_taken_back { 0 } else { 2 }
  })
}

test "a visit from before the question is counted in it, and doesn't stop it" {
  set_time_limit(2m)
  play(() => {
    village = daytime_village()
    ann = village.hire("ann")
    village.record(ann, "S1", :nobody)
    tab = village.open_house(village.coordinator, "S1")
    village.record(ann, "S1", :nobody)
    expect becomes_true(10s, () => tab.count(css(".visits li")) == 2)
    expect ask(tab) == "Start 1 Ferry Road over? Its 2 visits will be removed."
    tab.click("Start over")
    expect village.house("S1").visits.is_empty()
  })
}

test "the question says that a resident stays, and a house that's given up says why it can't" {
  set_time_limit(2m)
  play(() => {
    village = daytime_village()
    ann = village.hire("ann")
    village.interview(ann, "S1")
    tab = village.open_house(village.coordinator, "S1")
    resident = tab.texts(css(".resident"))
    expect ask(tab)
      == "Start 1 Ferry Road over? Its 1 visit will be removed. Its adults and its chosen resident stay the same."
    tab.click("Start over")
    expect tab.texts(css(".standing, .resident")) == ["Not visited", resident[0]]
    record_by_form(tab, "Nobody available")
    expect tab.is_visible("Recorded as an attempt.")

    village.record(ann, "S1", :refused)
    expect becomes_true(10s, () => tab.is_visible(cannot_start_over))
    expect tab.is_disabled(button)
      and not village.open_house(ann, "S1").is_visible(cannot_start_over)
  })
}

test "a phone shows the whole question for the longest address" {
  set_time_limit(2m)
  play(() => {
    village = new_village()
    office = village.coordinator
    office.send(Server.sample.add(village.id, :sampled, "W".repeat(100)))
    office.send(Server.stages.start(village.id, Seen.of(village.plan())))
    village.record(office, "S1", :nobody)
    tab = village.open_house(office, "S1")
    tab.resize(360, 740)
    tab.click(button)
    expect not tab.overflows_horizontally(css("dialog h2"))
  })
}

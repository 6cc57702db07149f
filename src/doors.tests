// Scenes at the door, through the page.
import test_tabs { css }
import server/scenarios { becomes_true, wait }
import ./draws
import ./main { play }
import ./tallies { Rate }
import ./village { daytime_village, list_by_form, record_by_form, started_village }

with scenarios, test_tabs

test "an interviewer misses the resident twice, and then completes the interview" {
  play(() => {
    village = started_village(sampled: 1, reserves: 0)
    tab = village.open_house(village.hire("ann"), "S1")
    expect tab.is_disabled("Completed")
    list_by_form(tab, ["Ida"])
    tab.type("Note for the team", "Out fishing")
    record_by_form(tab, "Nobody available")
    expect tab.is_visible("Recorded as an attempt.")
    record_by_form(tab, "Nobody available")
    expect tab.is_visible("Recorded. The house wasn't due, so no attempt was used.")
    record_by_form(tab, "Completed")

    expect tab.texts(css(".visits strong")) == ["Completed", "Nobody available", "Nobody available"]
    expect tab.texts(css(".visits small"))[1] == "Mar 1, 9:00 AM · ann · not an attempt"
    expect tab.texts(css(".visits .note")) == ["Out fishing"]
    expect tab.texts(css(".standing")) == ["Completed"] and not tab.is_visible("Record visit")
  })
}

test "the page asks before a house is given up, and then names its reserve" {
  play(() => {
    village = started_village(sampled: 1, reserves: 2, attempts: 1)
    tab = village.open_house(village.hire("ann"), "S1")
    record_by_form(tab, each("Refused", "Nobody available"))
    expect tab.is_visible("Give up 1 Ferry Road?")
    tab.click("Cancel")
    expect village.house("S1").visits.is_empty()

    tab.click("Record visit")
    tab.set_network(each(:ok, :lost_reply(1), :repeat(1s)))
    tab.click("Give it up")
    expect becomes_true(
      45s,
      () => tab.is_visible("Recorded. The reserve at 1 Weir Lane is now open."),
    )
    wait(5s)
    expect village.codes_in_play() == ["S1", "R1"]
  })
}

test "the last house is given up with no reserve left, and there's then nothing to visit" {
  play(() => {
    village = daytime_village()
    ann = village.hire("ann")
    for code in ["S1", "S2"] { village.record(ann, code, :refused) }
    for code in ["R1", "R2"] { village.interview(ann, code) }
    tab = village.open_house(ann, "S3")
    record_by_form(tab, "Refused")
    tab.click("Give it up")
    expect tab.is_visible("Recorded. There's no reserve left to open.")
    expect tab.is_visible("No reserve is left to replace this house.")

    tab.click("Where to next")
    expect tab.is_visible("There's nothing left to visit here.")
    expect tab.is_visible("5 finished houses")
    expect village.response_rate() == Rate { completed: 2, houses: 5 }
  })
}

test "an interviewer whose visit is overtaken by a refusal is told so" {
  play(() => {
    village = started_village(sampled: 1, reserves: 1)
    (tab, bo) = (village.open_house(village.hire("ann"), "S1"), village.hire("bo"))
    tab.set_network(:late_request(5s))
    record_by_form(tab, "Nobody available")
    village.record(bo, "S1", :refused)
    expect becomes_true(
      20s,
      () => tab.is_visible("This house has refused, so it takes no more visits."),
    )
    wait(10s)
    expect village.house("S1").visits.map(it => it.outcome) == [:refused]
  })
}

test "taking back an interview reopens the house, with the same resident" {
  play(() => {
    village = started_village(sampled: 1, reserves: 0)
    (ann, bo) = (village.hire("ann"), village.hire("bo"))
    village.interview(ann, "S1")
    drawn = village.house("S1").household
    expect not village.open_house(bo, "S1").is_visible("Take back")

    tab = village.open_house(ann, "S1")
    tab.click("Take back")
    tab.click("Take it back")
    expect tab.is_visible("Record visit") and not tab.is_visible("Adult 1")
    expect bo.send(Server.draws.list_adults(village.id, village.id_of("S1"), ["Kit"]))
      == :already_listed("ann")
    expect village.house("S1").household == drawn
  })
}

test "a phone shows the whole of a visit's details, and of the longest name" {
  play(() => {
    village = started_village(sampled: 1, reserves: 0)
    ann = village.hire("ann")
    village.list_adults(ann, "S1", ["W".repeat(80)])
    for _ in 0..2 { village.record(ann, "S1", :nobody) }
    tab = village.open_house(ann, "S1")
    tab.resize(360, 740)
    expect tab.has_text(css(".visits"), "not an attempt")
    expect not tab.overflows_horizontally(css(each(".visits small", "html")))
  })
}

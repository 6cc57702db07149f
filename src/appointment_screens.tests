// Scenes with appointments, through the page.
import test_tabs { css }
import server/scenarios { becomes_true, kill, start, wait }
import ./main { play }
import ./tallies { Rate }
import ./village {
  appoint_by_form, daytime_village, earlier_box, made_at, march, record_by_form,
  village_tried_twice, visits_changed,
}
import ./visits { Report }

with scenarios, test_tabs

test "the form asks for the agreed time, and the list of visits shows each one" {
  play(() => {
    village = daytime_village()
    village.wait_until(march(1, 14, 0))
    tab = village.open_house(village.hire("ann"), "S1")
    expect not tab.is_visible("Agreed day")
    for (day, typed_time) in [("2027-03-01", "14:00"), ("2027-03-02", ""), ("", "18:00")] {
      appoint_by_form(tab, day, typed_time)
      expect tab.is_visible("Choose a time after this visit, within 14 days.")
      expect not tab.is_checked(earlier_box) and tab.count(css(".visits li")) == 0
    }

    appoint_by_form(tab, "2027-03-03", "10:00")
    expect tab.is_visible("The appointment is recorded.") and not tab.is_visible("Agreed day")
    appoint_by_form(tab, "2027-03-02", "16:00")

    // She changes her mind about this one.
    tab.click("Appointment made")
    expect tab.value("Agreed day") == "" and tab.value("Agreed village time") == ""
    tab.type("Agreed day", "2027-03-04")
    record_by_form(tab, "Nobody available")
    expect tab.texts(css(".visits strong")) == [
      "Nobody available",
      "Appointment made for Mar 2, 4:00 PM",
      "Appointment made for Mar 3, 10:00 AM",
    ]
  })
}

test "Progress and the spreadsheet count a house with an appointment as still to get" {
  play(() => {
    (village, ann) = village_tried_twice(["S1"])
    village.list_adults(ann, "S1", ["Ida", "Joel"])
    village.appoint(ann, "S1", march(2, 18, 0))
    tab = village.coordinator.open_tab("/polls/{village.id}/progress")
    expect tab.texts(css(".stats dd")) == [
      "0%", "0 of 3 in play", "0%", "0 of 3 sampled", "0 of 3", "3 still to get", "2", "0 opened",
    ]
    expect tab.texts(css("tbody td, tbody th"))[..7].join("|")
      == "1 Ferry Road|S1|Appointment||Mar 1, 2027|ann|2"
    expect tab.is_visible("S1, 1 Ferry Road: Appointment") and tab.is_visible("Appointment: 1")
    tab.click("Download")
    expect tab.downloads()[0].text().lines()[..2] == [
      "Code,Address,Standing,Adults,Visits,Failed attempts,Replaced by",
      "S1,1 Ferry Road,Appointment,2,3,2,",
    ]
  })
}

test "a knock at the agreed time ends the appointment, and is an attempt only if one is due" {
  play(() => {
    (village, ann) = village_tried_twice(["S1", "S2"])
    village.appoint(ann, "S1", march(2, 18, 0))
    village.appoint(ann, "S2", march(2, 10, 0))
    list = ann.open_tab("/polls/{village.id}")
    expect list.texts(css("#appointments h3")) == ["2 Ferry Road", "1 Ferry Road"]
    list.close()  // Two tabs that follow changes for hours are too much for the simulated browser.

    village.wait_until(march(2, 10, 0))
    tab = village.open_house(ann, "S2")
    record_by_form(tab, "Nobody available")
    expect tab.texts(css(".standing, .advice")) == ["To revisit", "Return this evening"]
    expect tab.is_visible("2 of 3 attempts used")
    tab.click("Take back")
    tab.click("Take it back")
    expect tab.texts(css(".standing, .advice")) == ["Appointment", "Appointment on Mar 2, 10:00 AM"]
    tab.close()

    village.wait_until(march(2, 18, 0))
    door = village.open_house(ann, "S1")
    record_by_form(door, "Nobody available")
    expect door.is_visible("Give up 1 Ferry Road?") and village.codes_in_play().size == 3
    door.click("Give it up")
    expect door.is_visible("Recorded. The reserve at 1 Weir Lane is now open.")
    expect village.response_rate() == Rate { completed: 0, houses: 4 }
  })
}

test "appointments that are recorded later come first, in order, and go by the visits' times" {
  play(() => {
    village = daytime_village()
    ann = village.hire("ann")
    village.wait_until(march(1, 18, 0))
    for (code, agreed) in [
      ("S2", march(1, 22, 0)), ("S1", march(1, 22, 0)), ("S3", march(1, 16, 30)),
    ] {
      _ = ann.send(village.recording(code, Report { ..made_at(:appointment, 10, 0), agreed }))
    }

    tab = ann.open_tab("/polls/{village.id}")
    expect tab.texts(css("h2")) == ["Appointments · 3"]
    expect tab.texts(css(".card h3")) == ["3 Ferry Road", "1 Ferry Road", "2 Ferry Road"]
    expect tab.texts(css(".advice span")) == [
      "Appointment on Mar 1, 4:30 PM",
      "Overdue",
      "Appointment on Mar 1, 10:00 PM",
      "Appointment on Mar 1, 10:00 PM",
    ]

    expect ann.send(village.recording("S3", made_at(:nobody, 16, 0))) == :unanswered(false)
    expect village.agreed_at("S3") == march(1, 16, 30)
    expect ann.send(village.recording("S3", made_at(:nobody, 16, 30))) == :unanswered(true)
    expect village.agreed_at("S3") is none and village.house("S3").summary.attempts == [:afternoon]
    tab.reload()
    expect tab.texts(css("h2")) == ["Appointments · 2", "Come back later · 1"]

    village.wait_until(march(1, 22, 0))
    village.interview(ann, "S1")
    expect village.record(ann, "S2", :nobody) == :unanswered(false)
    door = village.open_house(ann, "S2")
    expect door.texts(css(".advice")) == ["Return tomorrow morning, from 9:00 AM"]
    expect door.is_visible("0 of 3 attempts used")
    expect not door.has_text(css("main"), "The next attempt has to be")
  })
}

test "an appointment is overdue from an hour after its time, unless the poll is closed" {
  is_own_screen = each(false, true)
  play(() => {
    village = daytime_village()
    ann = village.hire("ann")
    village.appoint(ann, "S1", march(1, 10, 0))
    village.wait_until(march(1, 10, 59))
    tab = if is_own_screen {
      village.open_house(ann, "S1")
    } else {
      ann.open_tab("/polls/{village.id}")
    }

    wait(50s)
    expect not tab.is_visible("Overdue")
    wait(10s)
    expect village.house("S1").summary.appointment?.is_overdue == true
    expect becomes_true(1m, () => tab.is_visible("Overdue"))

    village.set_closed(true)
    expect becomes_true(10s, () => not tab.is_visible("Overdue"))
    expect tab.is_visible("Appointment on Mar 1, 10:00 AM")
  })
}

test "an appointment outlasts a closing, a restart and a correction of the time zone" {
  play(() => {
    village = daytime_village()
    (ann, address) = (village.hire("ann"), "/polls/{village.id}")
    village.wait_until(march(1, 10, 0))
    village.appoint(ann, "S1", march(2, 18, 0))
    village.wait_until(march(1, 12, 0))
    village.set_closed(true)
    tab = ann.open_tab(address)
    expect tab.count(css(".card")) == 3 and not tab.has_text(css("main"), "Appointments")

    kill()
    start([])
    village.wait_until(march(1, 13, 0))
    village.set_closed(false)
    village.correct_zone("America/Belem")
    tab.reload()
    expect tab.texts(css("#appointments .advice")) == ["Appointment on Mar 2, 6:00 PM"]
    tab.close()

    village.wait_until(march(2, 17, 59))
    expect village.record(ann, "S1", :nobody) == :unanswered(false)
    village.wait_until(march(2, 18, 0))
    expect village.record(ann, "S1", :nobody) == :unanswered(true)
    expect village.house("S1").summary.attempts == [:evening]
  })
}

test "a knock from a screen that hasn't seen the appointment is refused, and a refusal ends it" {
  play(() => {
    village = daytime_village()
    (ann, bo) = (village.hire("ann"), village.hire("bo"))
    stale_knock = village.recording("S1", Report { outcome: :nobody })
    village.wait_until(march(1, 10, 0))
    village.appoint(ann, "S1", march(2, 18, 0))
    expect bo.send(stale_knock) fails e and e.message == visits_changed

    village.wait_until(march(1, 11, 0))
    tab = bo.open_tab("/polls/{village.id}")
    expect tab.texts(css("h2")) == ["Appointments · 1", "Not visited yet · 2"]
    expect village.record(ann, "S1", :refused) == :replaced("1 Weir Lane")
    expect becomes_true(10s, () => tab.texts(css("h2")) == ["Not visited yet · 3"])
  })
}

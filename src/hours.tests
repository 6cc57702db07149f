// Scenes about a poll's calling hours.
import calls { Edit, Seen }
import test_tabs { BrowserTab, css }
import server/scenarios
import ../share/calling_hours { CallingHours }
import ./account { signed_in }
import ./main { play }
import ./poll { Settings }
import ./polls
import ./sample
import ./stages
import ./village { daytime_village, made_at, march, new_village, started_village }

with scenarios

const out_of_reach = "Calling hours must start by 11 AM and end at 6 PM or later."

fn save_hours(tab: BrowserTab, start: Str, end: Str) {
  tab.type("Calling hours start", start)
  tab.type("Calling hours end", end)
  tab.click("Save settings")
}

test "calling hours have to reach every time of day, and are fixed by fieldwork" with test_tabs {
  play(() => {
    village = new_village()
    (office, id) = (village.coordinator, village.id)
    office.send(Server.sample.add(id, :sampled, "Mill"))
    tab = office.open_tab("/polls/{id}/setup")
    for (start, end) in [("noon", "9 PM"), ("9 AM", "5 PM")] {
      save_hours(tab, start, end)
      expect tab.is_visible(out_of_reach)
      expect village.settings().hours == calling_hours.whole_day
    }

    save_hours(tab, "11 AM", "6 PM")
    settings = village.settings()
    expect settings.hours == CallingHours { start: 11, end: 18 }
      and not tab.is_visible(out_of_reach)

    tab.click("Start fieldwork")
    tab.click("Start")
    expect tab.is_disabled("Calling hours start") and tab.is_disabled("Calling hours end")
    for hours in [CallingHours { start: 10, end: 18 }, CallingHours { start: 11, end: 19 }] {
      change = Edit.of(settings, Settings { ..settings, hours })
      expect office.send(Server.polls.change_settings(id, change)) fails e
        and e.message == "Fieldwork has started, so the calling hours are fixed at 11 AM to 6 PM."
    }

    tab.type("Name", "Spring poll")
    tab.click("Save settings")
    expect village.settings() == Settings { ..settings, name: "Spring poll" }
  })
}

test "a new poll is offered 9 AM to 9 PM, and may have the whole day" with test_tabs {
  is_whole_day = each(false, true)
  play(() => {
    admin = signed_in("admin")
    tab = admin.open_tab("/")
    tab.click("New poll")
    tab.type("Name", "Ferry poll")
    if is_whole_day {
      tab.type("Calling hours start", "midnight")
      tab.type("Calling hours end", "midnight")
    }

    tab.click("Create poll")
    expect admin.send(Server.polls.list()).map(it => it.settings.hours.label())
      == [if is_whole_day { "midnight to midnight" } else { "9 AM to 9 PM" }]
  })
}

test "fieldwork doesn't start with other hours than the coordinator saw" {
  play(() => {
    village = new_village()
    (office, id) = (village.coordinator, village.id)
    office.send(Server.sample.add(id, :sampled, "Mill"))
    (seen, was) = (Seen.of(village.plan()), village.settings())
    change = Edit.of(was, Settings { ..was, hours: calling_hours.daytime })
    _ = office.send(Server.polls.change_settings(id, change))
    expect office.send(Server.stages.start(id, seen)) fails e and e.code == "changed_elsewhere"
  })
}

test "a knock only uses an attempt within the calling hours, and a refusal counts at any hour"
    with test_tabs {
  play(() => {
    village = daytime_village()
    ann = village.hire("ann")
    village.wait_until(march(1, 20, 59))
    expect village.record(ann, "S1", :nobody) == :unanswered(true)
    village.wait_until(march(1, 21, 0))
    expect village.record(ann, "S2", :nobody) == :unanswered(false)
    village.wait_until(march(1, 22, 0))
    expect village.record(ann, "S3", :refused) == :replaced("1 Weir Lane")

    village.wait_until(march(2, 1, 0))
    tab = ann.open_tab("/polls/{village.id}")
    expect tab.is_visible("Calling hours: 9 AM to 9 PM") and tab.count(css("#due")) == 0
    expect tab.texts(css("#later h3")) == ["1 Ferry Road", "2 Ferry Road"]
    expect tab.texts(css(".advice")) == List.filled(2, "Return this morning, from 9:00 AM")
    tab.close()

    village.wait_until(march(2, 8, 59))
    expect village.record(ann, "S1", :nobody) == :unanswered(false)
    village.wait_until(march(2, 9, 0))
    expect village.record(ann, "S1", :nobody) == :unanswered(true)
    expect village.house("S1").summary.attempts == [:evening, :morning]
  })
}

test "a visit that's recorded later goes by the hour when it was made" {
  play(() => {
    village = daytime_village()
    ann = village.hire("ann")
    village.wait_until(march(1, 23, 0))
    expect ann.send(village.recording("S1", made_at(:nobody, 20, 59))) == :unanswered(true)
    village.interview(ann, "S3")
    village.wait_until(march(2, 10, 0))
    expect ann.send(village.recording("S2", made_at(:nobody, 21, 0))) == :unanswered(false)
  })
}

test "in a poll that has the whole day, a first knock at 1 AM uses the morning attempt" {
  play(() => {
    village = started_village(sampled: 1, reserves: 0)
    village.wait_until(march(2, 1, 0))
    expect village.record(village.hire("ann"), "S1", :nobody) == :unanswered(true)
    expect village.house("S1").summary.attempts == [:morning]
  })
}

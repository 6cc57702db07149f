import tasks
import test_tabs { css }
import server/scenarios { kill, start, wait }
import ./account { joined }
import ./doors
import ./main { play }
import ./village { list_by_form, orders_of, started_village }

with scenarios

// This is here because `read_adults` is private.
pub fn adults_in(names: [Text]) -> List<Text> { read_adults(names).map(it => Text(it)) }

test "a list is tidied, and needs at least one adult and no name twice" {
  expect read_adults([" Ida ", "", "Joel"]) == ["Ida", "Joel"]
  expect read_adults(["", " "]) fails e and e.message == "List at least one adult."
  expect read_adults(["Ida", "ida "]) fails e and e.message.starts_with("“ida” is listed twice.")
  expect read_adults(["a".repeat(81)]) fails e and e.message == "Keep each name to 80 characters."
  expect read_adults(List.filled_by(51, n => "Adult {n}")) fails e and e.message.contains("50")
}

test "an extra space doesn't give someone a second chance in the draw" {
  expect read_adults(["Ida Lee", "Joel", "Ida  Lee"]) fails e and e.message.contains("listed twice")
}

test "reopening a house shows the same resident, even after a restart" with test_tabs {
  play(() => {
    village = started_village(sampled: 1, reserves: 0)
    tab = village.open_house(village.hire("ann"), "S1")
    list_by_form(tab, ["Ida", "Joel", "Kit", "Lena"])
    resident = village.house("S1").summary.resident else panic("nobody was drawn")
    expect tab.texts(css(".resident")) == [copy resident]
    expect tab.texts(css(".adults .primary")) == [copy resident]
    expect tab.texts(css(".adults li")) == ["Ida", "Joel", "Kit", "Lena"]
    expect tab.has_text(css(".chosen"), "Drawn from 4 adults listed by ann.")

    kill()
    start([])
    other = village.open_house(village.hire("bo"), "S1")
    expect other.texts(css(".resident")) == [resident] and not other.is_visible("Adult 1")
  })
}

test "Enter goes on to the next adult, and doesn't draw from half a list" with test_tabs {
  play(() => {
    village = started_village(sampled: 1, reserves: 0)
    tab = village.open_house(village.hire("ann"), "S1")
    tab.type("Adult 1", "Ida")
    tab.press_in("Adult 1", "enter")
    expect tab.is_focused("Adult 2") and not tab.is_visible("Is that everyone?")
  })
}

test "the slower of two interviewers is told whose draw stands" with test_tabs {
  play(() => {
    village = started_village(sampled: 1, reserves: 0)
    ann = village.open_house(village.hire("ann"), "S1")
    bo = village.open_house(village.hire("bo"), "S1")
    bo.set_network(:late_request(5s))
    list_by_form(bo, ["Joel"])
    list_by_form(ann, ["Ida"])
    wait(20s)
    expect ann.texts(css(".resident")) == ["Ida"] and bo.texts(css(".resident")) == ["Ida"]
    expect bo.has_text(css(".toast"), "ann listed this house first")
  })
}

test "an interviewer who is still checking her list is shown the draw that beat hers"
    with test_tabs {
  play(() => {
    village = started_village(sampled: 1, reserves: 0)
    (ann, tab) = (village.hire("ann"), village.open_house(village.hire("bo"), "S1"))
    tab.type("Adult 1", "Joel")
    tab.click("Draw one at random")
    village.list_adults(ann, "S1", ["Ida"])
    wait(5s)
    expect tab.has_text(css("body"), "This page changed before you could answer")
    expect tab.texts(css(".resident")) == ["Ida"] and tab.has_text(css(".chosen"), "listed by ann")
  })
}

test "when three interviewers list a house at once, just one draw is kept" {
  order = each(orders_of(3))
  play(() => {
    village = started_village(sampled: 1, reserves: 0)
    (names, house_id) = (["ann", "bo", "cy"], village.id_of("S1"))
    team = names.map(name => village.hire(name))
    simulate(only: [], () => {
      replies = tasks.map(order, i => {
        team[i].send(Server.draws.list_adults(village.id, house_id, ["Ida {i}", "Joel {i}"]))
      })

      first = order[replies.find(:drawn) else panic("nobody drew")]
      expect replies.count(reply => reply == :already_listed(names[first])) == 2
      expect village.house("S1").household?.adults == some(["Ida {first}", "Joel {first}"])
    })
  })
}

test "any of the adults may be drawn" {
  play(() => {
    village = started_village(sampled: 60, reserves: 0)
    for listed in village.plan().sample {
      _ = village.coordinator.send(Server.draws.list_adults(village.id, listed.id, [
        "Ida", "Joel", "Kit",
      ]))
    }

    houses = village.coordinator.send(Server.doors.round(village.id)).houses
    for name in ["Ida", "Joel", "Kit"] { expect houses.any(it => it.resident == name) }
  })
}

test "a house can't be listed from outside its team, or while it waits in reserve" {
  play(() => {
    village = started_village(sampled: 1, reserves: 1)
    for (caller, code) in [(joined("mal"), "S1"), (village.hire("ann"), "R1")] {
      expect caller.send(Server.draws.list_adults(village.id, village.id_of(code), ["Ida"])) fails e
        and e.kind is :not_found
    }
  })
}

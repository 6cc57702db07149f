import test_tabs { css }
import server/scenarios { becomes_true }
import ./main { play }
import ./village { busy_village, new_village }

with scenarios, test_tabs

test "the figures count replaced houses, and not waiting reserves" {
  play(() => {
    tab = busy_village().coordinator.open_tab("/")
    expect tab.is_visible("5 sampled houses")
    tab.click("Ferry poll")
    expect tab.texts(css(".stats dd")) == [
      "37.5%", "3 of 8 in play", "40%", "2 of 5 sampled", "3 of 5", "2 still to get", "1",
      "3 opened",
    ]
    expect tab.texts(css("#times small"))
      == ["1 interview in 6 visits", "2 interviews in 3 visits", "0 interviews in 0 visits"]
    expect tab.texts(css("#interviewers li span")) == ["ann", "bo"]
    expect tab.texts(css("#interviewers small"))
      == ["1 interview in 6 visits", "2 interviews in 3 visits"]
    expect not tab.is_visible("Add more reserves")
  })
}

test "the table has every house's standing" {
  play(() => {
    village = busy_village()
    tab = village.coordinator.open_tab("/polls/{village.id}/progress")
    expect tab.texts(css("tbody td, tbody th")).chunks(7).map(cells => cells.join("|")) == [
      "1 Ferry Road|S1|Completed||Mar 1, 2027|bo|0",
      "2 Ferry Road|S2|Completed||Mar 1, 2027|ann|0",
      "3 Ferry Road|S3|Refused|R1|Mar 1, 2027|ann|0",
      "4 Ferry Road|S4|Never reached|R3|Mar 1, 2027|bo|2",
      "5 Ferry Road|S5|To revisit||Mar 1, 2027|ann|1",
      "1 Weir Lane|R1|Refused|R2|Mar 1, 2027|ann|0",
      "2 Weir Lane|R2|Completed||Mar 1, 2027|bo|0",
      "3 Weir Lane|R3|Not visited||||0",
      "4 Weir Lane|R4|In reserve||||0",
    ]
  })
}

test "the drawing puts each reserve under the house that it replaces" {
  play(() => {
    village = busy_village()
    tab = village.coordinator.open_tab("/polls/{village.id}/progress")
    expect tab.texts(css(".hut")) == ["S1", "S2", "S3", "R1", "R2", "S4", "R3", "S5"]
    expect tab.count(css(".hut .is-completed")) == 3 and tab.count(css(".hut .is-refused")) == 2
    expect tab.texts(css(".legend li")) == [
      "Completed: 3", "Appointment: 0", "To revisit: 1", "Not visited: 1", "Refused: 2",
      "Never reached: 1",
    ]
    tab.click("R2, 2 Weir Lane: Completed")
    expect tab.is_visible("This reserve replaces 1 Weir Lane.")
  })
}

test "the coordinator is warned as soon as a house goes without a reserve" {
  play(() => {
    village = busy_village()
    tab = village.coordinator.open_tab("/polls/{village.id}/progress")
    for code in ["S5", "R3"] { village.record(village.coordinator, code, :refused) }
    expect becomes_true(10s, () => tab.has_text(css("main"), "1 house has no replacement."))
    expect tab.texts(css(".headline dd")) == ["33.3%", "3 of 9 in play"]
  })
}

test "a poll with no houses has no rate, and an interviewer can't see a poll's progress" {
  play(() => {
    village = new_village()
    address = "/polls/{village.id}/progress"
    expect village.coordinator.open_tab(address).texts(css(".headline dd"))
      == ["–", "0 of 0 in play"]
    expect village.hire("ann").open_tab(address).texts(css("h1"))
      == ["Ferry poll", "You don't have permission to do that."]
  })
}

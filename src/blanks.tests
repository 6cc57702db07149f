// A name, an address or a pasted line in which nothing can be seen is empty.
import calls { Edit }
import test_tabs { css }
import server/scenarios
import ./draws
import ./main { play }
import ./sample
import ./village { new_village, started_village }

with scenarios

test "an invisible mark isn't listed as an adult" with test_tabs {
  play(() => {
    village = started_village(sampled: 1, reserves: 0)
    ann = village.hire("ann")
    tab = village.open_house(ann, "S1")
    tab.paste("Adult 1", "\u{200e}")
    expect tab.is_disabled("Draw one at random")
    expect village.list_adults(ann, "S1", ["\u{200e}"]) fails e
      and e.message == "List at least one adult."

    tab.type("Adult 1", "Ida")
    tab.paste("Adult 2", "\u{200f}")
    expect not tab.is_visible("Adult 3")
    tab.click("Draw one at random")
    expect tab.has_text(css("dialog"), "You've listed 1 adult: Ida.")
    tab.click("Draw")
    expect village.house("S1").household?.adults == some(["Ida"])
  })
}

test "an invisible mark doesn't become a house's address" with test_tabs {
  play(() => {
    village = new_village()
    office = village.coordinator
    expect office.send(Server.sample.add(village.id, :sampled, "Mill\n\u{200e};blue door")) fails e
      and e.message == "Line 2 needs an address of up to 100 characters."
    office.send(Server.sample.add(village.id, :sampled, "Mill\n\u{200e}\nLock"))

    tab = office.open_tab("/polls/{village.id}/setup")
    tab.click("Correct Mill")
    tab.type("Address", "\u{200e}")
    tab.click("Save")
    expect tab.texts(css(".field-error")) == ["Enter an address of up to 100 characters."]
    expect village.plan().sample.map(it => Text(it.location.address)) == ["Mill", "Lock"]
  })
}

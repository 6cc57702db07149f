// A name, an address or a pasted line in which nothing can be seen is empty.
import test_tabs { css }
import unicode
import server/scenarios
import ./addresses
import ./draws { adults_in }
import ./main { play }
import ./sample
import ./spelling { every_char }
import ./village { new_village, started_village }

with scenarios

test "an invisible mark isn't listed as an adult" with test_tabs {
  play(() => {
    village = started_village(sampled: 1, reserves: 0)
    ann = village.hire("ann")
    tab = village.open_house(ann, "S1")
    tab.paste("Adult 1", "\u{200e}")
    expect tab.is_disabled("Draw one at random")
    expect village.list_adults(ann, "S1", ["\u{200e}"]) fails e
      and e.message == "List at least one adult."

    tab.type("Adult 1", "Ida")
    tab.paste("Adult 2", "\u{200f}")
    expect not tab.is_visible("Adult 3")
    tab.click("Draw one at random")
    expect tab.has_text(css("dialog"), "You've listed 1 adult: Ida.")
    tab.click("Draw")
    expect village.house("S1").household?.adults == some(["Ida"])
  })
}

test "an invisible mark doesn't become a house's address" with test_tabs {
  play(() => {
    village = new_village()
    office = village.coordinator
    expect office.send(Server.sample.add(village.id, :sampled, "Mill\n\u{200e};blue door")) fails e
      and e.message == "Line 2 needs an address of up to 100 characters."
    office.send(Server.sample.add(village.id, :sampled, "Mill\n\u{200e}\nLock"))

    tab = office.open_tab("/polls/{village.id}/setup")
    tab.click("Correct Mill")
    tab.type("Address", "\u{200e}")
    tab.click("Save")
    expect tab.texts(css(".field-error")) == ["Enter an address of up to 100 characters."]
    expect village.plan().sample.map(it => Text(it.location.address)) == ["Mill", "Lock"]
  })
}

test "any space or invisible mark is empty by itself, and stays inside real text" {
  set_time_limit(2m)
  marks = every_char().filter(c => {
    "{c}".is_blank() or unicode.is_default_ignorable(c) or unicode.category(c).label == "Cc"
  })

  for c in marks.filter(it => it is not '\n' | '\t') + ['\u{2800}', '\u{fff9}'] {
    (nothing, name) = ("{c} {c}", "I{c}da")
    expect adults_in([copy nothing, copy name]) == [copy name]
    expect addresses.read_lines("{nothing}\n{name}").map(it => Text(it.address)) == [name]
    for line in ["{nothing};blue door", "{nothing}\tblue door", "\"{nothing}\""] {
      expect addresses.read_lines(line) fails e and e.message.starts_with("Line 1 needs")
    }
  }
}

// Its length doesn't matter either.
expect adults_in(["Ida", "\u{200f}".repeat(81)]) == ["Ida"]
expect addresses.read_lines("Mill\n" + "\u{200e}".repeat(101)).size == 1

test "each field for a name or an address treats an invisible mark as it does a space"
    with test_tabs {
  typed = each(" ", "\u{200f} \u{ad}")
  (screen, opener, field, button, message) = each(
    ("/", "New poll", "Name", "Create poll", "Enter a name of up to 80 characters."),
    ("setup", "", "Name", "Save settings", "Enter a name of up to 80 characters."),
    ("setup", "Correct Mill", "Address", "Save", "Enter an address of up to 100 characters."),
    ("/people", "", "Their name", "Invite", "Enter a name of up to 100 characters."),
  )
  play(() => {
    village = new_village()
    office = village.coordinator
    office.send(Server.sample.add(village.id, :sampled, "Mill"))
    tab = office.open_tab(if screen == "setup" { "/polls/{village.id}/setup" } else { screen })
    if not opener.is_empty() { tab.click(opener) }
    if screen == "/people" { tab.type("Their email", "ann@example.com") }
    tab.type(field, typed)
    tab.click(button)
    expect tab.texts(css(".field-error")) == [message]
  })
}

import test_tabs { css }
import server/scenarios { becomes_true, wait }
import ./main { play }
import ./stages
import ./village { daytime_village, new_village, started_village }

with scenarios

test "a coordinator lists houses, corrects one and removes another" with test_tabs {
  play(() => {
    village = new_village()
    tab = village.coordinator.open_tab("/polls/{village.id}/setup")
    tab.type("New sampled houses", "1 Ferry Road\n2 Fery Road; blue door\n3 Ferry Road")
    tab.click("Add sampled houses")
    tab.click("Correct 2 Fery Road")
    tab.type("Address", "3 ferry road")
    tab.click("Save")
    expect tab.has_text(css("dialog"), "would be in this poll twice")
    tab.type("Address", "2 Ferry Road")
    tab.click("Save")
    tab.click("Remove 1 Ferry Road")
    expect tab.texts(css("#sample .address")) == ["2 Ferry Road", "3 Ferry Road"]
    expect tab.texts(css("#sample .code")) == ["S1", "S2"]
    expect tab.is_visible("2 sampled houses") and tab.is_visible("blue door")
  })
}

test "a coordinator puts the reserves in order" with test_tabs {
  play(() => {
    village = new_village()
    village.coordinator.send(Server.sample.add(village.id, :reserve, "Mill\nWeir\nLock"))
    tab = village.coordinator.open_tab("/polls/{village.id}/setup")
    tab.press_in("Move Mill", "space")
    tab.press("down")
    tab.press("space")
    wait(1s)
    tab.reload()
    expect tab.texts(css("#reserves .address")) == ["Weir", "Mill", "Lock"]
    expect tab.texts(css("#reserves .code")) == ["R1", "R2", "R3"]
  })
}

test "a list with a repeated house, or with too many, adds nothing" {
  play(() => {
    village = new_village()
    office = village.coordinator
    office.send(Server.sample.add(village.id, :sampled, "Mill"))
    expect office.send(Server.sample.add(village.id, :reserve, "Weir\nMILL")) fails e
      and e.message == "“MILL” would be in this poll twice, so nothing was saved."
    crowd = List.filled_by(2_000, n => "House {n}").join("\n")
    expect office.send(Server.sample.add(village.id, :reserve, crowd)) fails e
      and e.message == "A poll can have up to 2,000 houses."
    expect village.plan().reserves.is_empty()
  })
}

test "a sampled house can't be its own reserve, even if it's pasted with a no-break space" {
  play(() => {
    village = new_village()
    office = village.coordinator
    office.send(Server.sample.add(village.id, :sampled, "4 Ferry Road"))
    expect office.send(Server.sample.add(village.id, :reserve, "4\u{a0}Ferry Road")) fails e
      and e.message.contains("would be in this poll twice")
  })
}

test "a pasted cell loses its quotes, and is then checked for repeats" with test_tabs {
  separator = each(";", "\t")
  rows = [
    [`"Mill; upper floor"`, "red gate"],
    [`"Rose Cottage, Ferry Road"`, `"the ""big"" door; dog"`],
    [`"The Willows", Ferry Road`, `6" gate; dog`],
  ]

  play(() => {
    village = new_village()
    tab = village.coordinator.open_tab("/polls/{village.id}/setup")
    tab.paste("New sampled houses", rows.map(row => row.join(separator)).join("\n"))
    tab.click("Add sampled houses")
    expect village.plan().sample.map(it => it.location) == [
      Location { address: "Mill; upper floor", directions: "red gate" },
      Location { address: "Rose Cottage, Ferry Road", directions: `the "big" door; dog` },
      Location { address: `"The Willows", Ferry Road`, directions: `6" gate; dog` },
    ]

    tab.type("New reserves", "Rose Cottage, Ferry Road")
    tab.click("Add reserves")
    expect tab.is_visible(
      "“Rose Cottage, Ferry Road” would be in this poll twice, so nothing was saved."
    )
  })
}

test "a house that's corrected isn't a repeat of itself" {
  location = each(
    Location { address: "MILL", directions: "" },
    Location { address: "Mill", directions: "past the weir" },
  )
  play(() => {
    village = new_village()
    village.coordinator.send(Server.sample.add(village.id, :sampled, "Mill"))
    listed = village.plan().sample[0]
    correcting = Server.sample.correct(village.id, listed.id, Edit.of(listed.location, location))
    expect village.coordinator.send(correcting) == location
  })
}

const address_is_fixed =
  "Fieldwork has started, so the address is fixed. Put any correction in the directions."

test "once fieldwork has started, an address can't be changed, but its directions can" {
  play(() => {
    village = started_village(sampled: 3, reserves: 2)
    (office, plan) = (village.coordinator, village.plan())
    for (code, location) in [
      ("R1", Location { address: "x", directions: "" }),
      ("S1", Location { address: "9 Ferry Road", directions: "blue door" }),
    ] {
      expect office.send(village.correcting(code, location)) fails e
        and e.message == address_is_fixed
      expect village.plan() == plan
    }

    directed = Location { address: "1 Ferry Road", directions: "blue door" }
    expect office.send(village.correcting("S1", directed)) == directed
    expect village.house("S1").summary.location == directed
    expect village.record(village.hire("ann"), "S1", :refused) == :replaced("1 Weir Lane")
  })
}

test "a late reserve's address is fixed to the letter, even once the poll is closed" {
  (address, is_closed) = (each("x", "MILL", "Mill "), each(false, true))
  play(() => {
    village = started_village(sampled: 3, reserves: 0)
    office = village.coordinator
    office.send(Server.sample.add(village.id, :reserve, "Mill"))
    village.set_closed(is_closed)
    expect office.send(village.correcting("R1", Location { address, directions: "" })) fails e
      and e.message == address_is_fixed
    directed = Location { address: "Mill", directions: "past the weir" }
    expect office.send(village.correcting("R1", directed)) == directed
  })
}

test "an address that can't be seen is told that it's empty, and not that it's fixed" {
  play(() => {
    village = daytime_village()
    call = village.correcting("S1", Location { address: "\u{200e}", directions: "" })
    expect village.coordinator.send(call) fails e
      and e.message == "Enter an address of up to 100 characters."
  })
}

test "the form only offers the directions once fieldwork has started" with test_tabs {
  address = each("1 Ferry Road", "1 Weir Lane")
  play(() => {
    village = started_village(sampled: 1, reserves: 1)
    tab = village.coordinator.open_tab("/polls/{village.id}/setup")
    tab.click("Correct {address}")
    expect tab.is_disabled("Address") and tab.value("Address") == address
    tab.type("Directions", "blue door")
    tab.click("Save")
    expect tab.count(css("dialog")) == 0 and tab.is_visible("blue door")
  })
}

test "starting fieldwork undoes a half-typed address, but not the directions" with test_tabs {
  play(() => {
    village = new_village()
    office = village.coordinator
    office.send(Server.sample.add(village.id, :sampled, "Mill"))
    tab = office.open_tab("/polls/{village.id}/setup")
    tab.click("Correct Mill")
    tab.type("Address", "Old mill")
    tab.type("Directions", "blue door")
    office.send(Server.stages.start(village.id, Seen.of(village.plan())))
    expect becomes_true(10s, () => tab.is_disabled("Address"))
    expect tab.value("Address") == "Mill"
    tab.click("Save")
    expect village.plan().sample[0].location
      == Location { address: "Mill", directions: "blue door" }
  })
}

test "the largest poll can be pasted at once, and then started or discarded" {
  set_time_limit(5m)

  // No character takes more room in a request than this one, which JSON writes in six bytes.
  widest: u8 = '\u{1}'
  lines = List.filled_by(max_houses, n => {
    "{n}".pad_end(100, fill: widest) + ";" + "".pad_end(300, fill: widest)
  })

  is_started = each(true, false)
  play(() => {
    village = new_village()
    (office, id) = (village.coordinator, village.id)
    office.send(Server.sample.add(id, :sampled, lines.join("\n")))
    seen = Seen.of(village.plan())
    call = if is_started { Server.stages.start(id, seen) } else { Server.stages.discard(id, seen) }
    expect office.send(call) succeeds
  })
}

// Scenes with the calls that record a visit and take one back.
import tasks
import server/scenarios
import ./main { play }
import ./sample
import ./village { march, new_village, orders_of, started_village, visits_changed }

with scenarios

test "each house that's given up opens the next reserve, until they run out" {
  play(() => {
    village = started_village(sampled: 3, reserves: 3, attempts: 2)
    ann = village.hire("ann")
    expect village.record(ann, "S3", :refused) == :replaced("1 Weir Lane")
    expect village.record(ann, "S1", :nobody) == :unanswered(true)
    expect village.record(ann, "S1", :nobody) == :unanswered(false)
    expect village.codes_in_play() == ["S1", "S2", "S3", "R1"]
    village.wait_until(march(1, 13, 0))
    expect village.record(ann, "S1", :nobody) == :replaced("2 Weir Lane")
    expect village.record(ann, "R1", :refused) == :replaced("3 Weir Lane")
    expect village.record(ann, "S2", :refused) == :not_replaced

    village.coordinator.send(Server.sample.add(village.id, :reserve, "Mill\nLock"))
    expect village.codes_in_play() == ["S1", "S2", "S3", "R1", "R2", "R3", "R4"]
  })
}

test "four refusals at once, at two houses, open just the first two reserves" {
  // Two refusals at the same house are alike, so these are all the orders that they can start in.
  order = each(
    orders_of(4).filter(it => it.filter(i => i < 2) == [0, 1] and it.filter(i => i >= 2) == [2, 3])
  )
  play(() => {
    village = started_village(sampled: 2, reserves: 4)
    team = ["ann", "bo", "cy", "di"].map(name => village.hire(name))
    refusals =
      ["S1", "S1", "S2", "S2"].map(code => village.recording(code, Report { outcome: :refused }))
    simulate(only: [], () => {
      replies = tasks.map(order, i => team[i].post_call(refusals[i]))
      expect replies.count(reply => reply.contains("This house has refused")) == 2
      expect replies.count(reply => reply.contains("1 Weir Lane")) == 1
      expect replies.count(reply => reply.contains("2 Weir Lane")) == 1
      expect village.codes_in_play() == ["S1", "S2", "R1", "R2"]
    })
  })
}

test "a refusal opens one reserve, even if the server crashes or its disk fails" {
  play(() => {
    village = started_village(sampled: 1, reserves: 2)
    same_call = village.hire("ann").with_header("idempotency-key", "refusal")
    refusal = village.recording("S1", Report { outcome: :refused })
    _ = simulate(() => same_call.post_call(refusal))
    expect same_call.send(refusal) == :replaced("1 Weir Lane")
    expect village.codes_in_play() == ["S1", "R1"] and village.house("S1").visits.size == 1
  })
}

test "an interview needs a draw, opens no reserve, and is the house's last visit" {
  play(() => {
    village = started_village(sampled: 1, reserves: 1)
    ann = village.hire("ann")
    expect village.record(ann, "S1", :completed) fails e
      and e.message.starts_with("List the adults")
    village.interview(ann, "S1")
    expect village.record(ann, "S1", :refused) fails e
      and e.message == "This house's interview has already been completed."
    expect village.codes_in_play() == ["S1"]
  })
}

test "a visit from a screen that's out of date is refused" {
  play(() => {
    village = started_village(sampled: 1, reserves: 0)
    knock = village.recording("S1", Report { outcome: :nobody })
    _ = village.hire("ann").send(knock)
    expect village.hire("bo").send(knock) fails e and e.message == visits_changed
  })
}

test "nothing is listed or recorded before fieldwork starts, or after it closes" {
  play(() => {
    (early, late) = (new_village(), started_village(sampled: 1, reserves: 0))
    office = early.coordinator
    office.send(Server.sample.add(early.id, :sampled, "Mill"))
    late.set_closed(true)
    for (village, reason) in [
      (copy early, "Fieldwork hasn't started yet."),
      (late, "This poll has been closed."),
    ] {
      expect village.record(office, "S1", :nobody) fails e and e.message == reason
      expect village.list_adults(office, "S1", ["Ida"]) fails e and e.message == reason
    }
  })
}

test "a visit is taken back by its recorder or a coordinator, unless it gave the house up" {
  play(() => {
    village = started_village(sampled: 2, reserves: 1)
    (ann, bo, office) = (village.hire("ann"), village.hire("bo"), village.coordinator)
    for _ in 0..2 { village.record(ann, "S1", :nobody) }
    second_knock = village.taking_back("S1")
    expect bo.send(second_knock) fails e and e.message.starts_with("Only a coordinator")
    office.send(second_knock)
    expect ann.send(second_knock) fails e and e.message == visits_changed

    expect ann.send(village.taking_back("S2")) fails e and e.message.contains("no visit")
    village.record(ann, "S2", :refused)
    expect office.send(village.taking_back("S2")) fails e and e.message.contains("can't be undone")
    village.set_closed(true)
    expect ann.send(village.taking_back("S1")) fails e and e.message.contains("closed")
  })
}

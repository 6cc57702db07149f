// Scenes in which a house agrees to a time.
import time
import server/scenarios
import ./main { play }
import ./village { daytime_village, made_at, march, started_village }
import ./village_time { VillageTime }
import ./visits { Report }

with scenarios

const bad_time = "Choose a time after this visit, within 14 days."
const no_fourth = "This house has had three appointments. Record Nobody available or Refused."

test "a house gets three appointments, each after its visit and within 14 days" {
  play(() => {
    village = daytime_village()
    ann = village.hire("ann")
    village.wait_until(march(1, 14, 0))
    for agreed in [some(march(1, 14, 0)), some(march(16, 0, 0)), none] {
      expect village.appoint(ann, "S1", agreed) fails e and e.message == bad_time
    }

    expect village.house("S1").visits.is_empty()
    for agreed in [march(15, 23, 59), march(3, 10, 0), march(2, 16, 0)] {
      expect village.appoint(ann, "S1", agreed) == :appointed
      expect village.agreed_at("S1") == agreed
    }

    expect village.appoint(ann, "S1", each(some(march(4, 10, 0)), none)) fails e
      and e.message == no_fourth
    ann.send(village.taking_back("S1"))
    expect village.agreed_at("S1") == march(3, 10, 0)
    expect village.appoint(ann, "S1", march(4, 10, 0)) == :appointed

    house = village.house("S1")
    expect house.summary.standing == :appointment and house.summary.attempts.is_empty()
    expect house.household is none and village.codes_in_play() == ["S1", "S2", "S3"]
  })
}

test "the 14 days are counted from the village's day when the visit was made" {
  play(() => {
    // Fieldwork starts at 6 PM in Dili, and 1 AM there is still March 1 in UTC.
    village = started_village(sampled: 2, reserves: 0, zone: "Asia/Dili")
    ann = village.hire("ann")
    village.wait_until(march(2, 1, 0))
    expect village.appoint(ann, "S1", march(16, 23, 59)) == :appointed

    last_night = made_at(:appointment, 23, 0)
    for agreed in [march(16, 0, 0), march(1, 23, 0)] {
      expect ann.send(village.recording("S2", Report { ..last_night, agreed })) fails e
        and e.message == bad_time
    }

    expect ann.send(village.recording("S2", Report { ..last_night, agreed: march(1, 23, 1) }))
      == :appointed
  })
}

test "an appointment at either end of the calendar is refused like any other" {
  (date, zone) = (
    each(time.Date { year: 0, month: 1, day: 1 }, time.Date { year: 9999, month: 12, day: 31 }),
    each("Pacific/Kiritimati", "Pacific/Pago_Pago"),
  )
  play(() => {
    village = started_village(sampled: 1, reserves: 0, zone: zone)
    for hour in [0, 23] {
      agreed = VillageTime { ..march(1, hour, 0), date }
      expect village.appoint(village.coordinator, "S1", agreed) fails e and e.message == bad_time
    }
  })
}

test "an agreed time that comes with another outcome makes no appointment" {
  play(() => {
    village = daytime_village()
    knock = Report { outcome: :nobody, agreed: march(2, 18, 0) }
    expect village.coordinator.send(village.recording("S1", knock)) == :unanswered(true)
    expect village.agreed_at("S1") is none and village.house("S1").visits[0].agreed is none
  })
}

test "a house with 100 visits takes no appointment" {
  play(() => {
    village = daytime_village()
    ann = village.hire("ann")
    village.wait_until(march(1, 11, 0))
    for _ in 0..100 { village.record(ann, "S2", :nobody) }
    expect village.appoint(ann, "S2", march(2, 18, 0)) fails e
      and e.message
        == "This house already has 100 visits. Only an attempt, an interview or a refusal can be added."
  })
}

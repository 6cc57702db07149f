// Scenes in which a house agrees to a time.
import calls { Seen }
import time
import server/scenarios
import ./main { play }
import ./tallies { Rate }
import ./village {
  daytime_village, made_at, march, no_fourth, started_village, village_tried_twice,
}
import ./village_time { VillageTime }
import ./visits { Report }

with scenarios

const bad_time = "Choose a time after this visit, within 14 days."

test "a house gets three appointments, each after its visit and within 14 days" {
  play(() => {
    village = daytime_village()
    ann = village.hire("ann")
    village.wait_until(march(1, 14, 0))
    for agreed in [some(march(1, 14, 0)), some(march(16, 0, 0)), none] {
      expect village.appoint(ann, "S1", agreed) fails e and e.message == bad_time
    }

    expect village.house("S1").visits.is_empty()
    for agreed in [march(15, 23, 59), march(3, 10, 0), march(2, 16, 0)] {
      expect village.appoint(ann, "S1", agreed) == :appointed
      expect village.agreed_at("S1") == agreed
    }

    expect village.appoint(ann, "S1", each(some(march(4, 10, 0)), none)) fails e
      and e.message == no_fourth
    ann.send(village.taking_back("S1"))
    expect village.agreed_at("S1") == march(3, 10, 0)
    expect village.appoint(ann, "S1", march(4, 10, 0)) == :appointed

    house = village.house("S1")
    expect house.summary.standing == :appointment and house.summary.attempts.is_empty()
    expect house.household is none and village.codes_in_play() == ["S1", "S2", "S3"]
  })
}

test "the 14 days are counted from the village's day when the visit was made" {
  play(() => {
    // Fieldwork starts at 6 PM in Dili, and 1 AM there is still March 1 in UTC.
    village = started_village(sampled: 2, reserves: 0, zone: "Asia/Dili")
    ann = village.hire("ann")
    village.wait_until(march(2, 1, 0))
    expect village.appoint(ann, "S1", march(16, 23, 59)) == :appointed

    last_night = made_at(:appointment, 23, 0)
    for agreed in [march(16, 0, 0), march(1, 23, 0)] {
      expect ann.send(village.recording("S2", Report { ..last_night, agreed })) fails e
        and e.message == bad_time
    }

    expect ann.send(village.recording("S2", Report { ..last_night, agreed: march(1, 23, 1) }))
      == :appointed
  })
}

test "an appointment at either end of the calendar is refused like any other" {
  (date, zone) = (
    each(time.Date { year: 0, month: 1, day: 1 }, time.Date { year: 9999, month: 12, day: 31 }),
    each("Pacific/Kiritimati", "Pacific/Pago_Pago"),
  )
  play(() => {
    village = started_village(sampled: 1, reserves: 0, zone: zone)
    for hour in [0, 23] {
      agreed = VillageTime { ..march(1, hour, 0), date }
      expect village.appoint(village.coordinator, "S1", agreed) fails e and e.message == bad_time
    }
  })
}

test "an agreed time that comes with another outcome makes no appointment" {
  play(() => {
    village = daytime_village()
    knock = Report { outcome: :nobody, agreed: march(2, 18, 0) }
    expect village.coordinator.send(village.recording("S1", knock)) == :unanswered(true)
    expect village.agreed_at("S1") is none and village.house("S1").visits[0].agreed is none
  })
}

test "knocks before an appointment don't give up a house that's on its last attempt" {
  play(() => {
    (village, ann) = village_tried_twice(["S1"])
    village.list_adults(ann, "S1", ["Ida", "Joel", "Kit"])
    drawn = village.house("S1").household
    village.appoint(ann, "S1", march(2, 18, 0))
    for knock_time in [march(1, 19, 30), march(2, 17, 59)] {
      village.wait_until(knock_time)
      seen = Seen.of(village.house("S1").visits)
      knock = Server.visits.record(
        village.id,
        village.id_of("S1"),
        seen,
        Report { outcome: :nobody },
        false,
      )
      expect ann.send(knock) == :unanswered(false)
      house = village.house("S1").summary
      expect (house.standing, house.attempts.size) == (:appointment, 2)
    }

    village.wait_until(march(2, 18, 0))
    expect village.record(ann, "S1", :completed) == :completed
    expect village.house("S1").household == drawn and village.agreed_at("S1") is none
    expect village.response_rate() == Rate { completed: 1, houses: 3 }
  })
}

test "an early interview or refusal ends an appointment, but weeks passing don't" {
  play(() => {
    village = daytime_village()
    ann = village.hire("ann")
    for code in ["S1", "S2", "S3"] { village.appoint(ann, code, march(2, 18, 0)) }
    village.interview(ann, "S1")
    expect village.record(ann, "S2", :refused) == :replaced("1 Weir Lane")
    village.wait_until(march(25, 10, 0))
    expect ["S1", "S2", "S3"].map(code => village.agreed_at(code)) == [none, none, march(2, 18, 0)]
    ann.send(village.taking_back("S1"))
    expect village.agreed_at("S1") == march(2, 18, 0)
  })
}

test "correcting the time zone neither revives an appointment nor ends one" {
  play(() => {
    village = daytime_village()
    ann = village.hire("ann")
    village.appoint(ann, "S1", march(1, 12, 0))
    village.appoint(ann, "S2", march(1, 13, 0))
    village.wait_until(march(1, 12, 30))
    for code in ["S1", "S2"] { village.record(ann, code, :nobody) }

    // Those knocks were at 9:30 AM in Belém, and 9:30 PM in Dili.
    for zone in ["America/Belem", "Asia/Dili"] {
      village.correct_zone(zone)
      expect village.agreed_at("S1") is none and village.house("S1").summary.standing == :revisit
      expect village.agreed_at("S2") == march(1, 13, 0)
    }
  })
}

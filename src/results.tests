import test_tabs
import server/scenarios
import ./main { play }
import ./sample
import ./village { busy_village, new_village }

test "only a coordinator downloads the houses in play" with scenarios, test_tabs {
  play(() => {
    village = busy_village()
    village.list_adults(village.coordinator, "S5", ["Ida", "Joel", "Kit"])
    tab = village.coordinator.open_tab("/polls/{village.id}/progress")
    tab.click("Download")

    // `text` leaves out the byte-order mark, which the next test reads.
    expect tab.downloads()[0].text().lines() == [
      "Code,Address,Standing,Adults,Visits,Failed attempts,Replaced by",
      "S1,1 Ferry Road,Completed,2,1,0,",
      "S2,2 Ferry Road,Completed,2,1,0,",
      "S3,3 Ferry Road,Refused,,1,0,R1",
      "S4,4 Ferry Road,Never reached,,2,2,R3",
      "S5,5 Ferry Road,To revisit,3,2,1,",
      "R1,1 Weir Lane,Refused,,1,0,R2",
      "R2,2 Weir Lane,Completed,2,1,0,",
      "R3,3 Weir Lane,Not visited,,0,0,",
    ]
    expect village.hire("cy").send(Server.results.sheet(village.id)) fails e
      and e.kind is :forbidden
  })
}

test "the file starts with a byte-order mark, keeps its accents and has no formulas"
    with scenarios, test_tabs {
  play(() => {
    village = new_village()
    village.coordinator.send(Server.sample.add(village.id, :sampled, "Rua São João\n=1+1"))
    tab = village.coordinator.open_tab("/polls/{village.id}/progress")
    tab.click("Download")
    file = tab.downloads()[0]
    expect file.name == "houses.csv"
    expect file.body[..7] == [0xef, 0xbb, 0xbf, 'C', 'o', 'd', 'e']
    expect file.text().lines()[1..]
      == ["S1,Rua São João,Not visited,,0,0,", `"S2","'=1+1","Not visited","","0","0",""`]
  })
}

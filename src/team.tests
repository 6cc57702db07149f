import test_tabs { css }
import server/scenarios { wait }
import ./account { joined }
import ./main { play }
import ./polls
import ./village { new_village }
import ./people

with scenarios

test "an interviewer sees a poll only while she's on its team" with test_tabs {
  play(() => {
    (village, ann) = (new_village(), joined("ann"))
    expect ann.send(Server.polls.list()).is_empty()
    expect ann.send(Server.polls.one(village.id)) fails e and e.kind is :not_found

    office = village.coordinator.open_tab("/polls/{village.id}/setup")
    office.type("Interviewers", "an")
    office.click(css("[role=option]", text: "ann"))
    wait(1s)
    expect ann.open_tab("/").texts(css(".card h2")) == ["Ferry poll"]

    office.click(css(".chip-remove"))
    wait(1s)
    expect ann.send(Server.polls.one(village.id)) fails e and e.kind is :not_found
  })
}

test "a team has each person once, and only people with accounts" {
  play(() => {
    village = new_village()
    _ = (village.hire("ann"), village.hire("bo"))
    (office, id) = (village.coordinator, village.id)
    office.send(Server.team.change(id, [office.send(Server.team.list(id))[0].id], []))
    expect office.send(Server.team.change(id, ["nobody"], [])) fails e
      and e.message == "That person no longer has an account."
    expect office.send(Server.team.list(id)).map(it => it.name) == ["ann", "bo"]
  })
}

test "withdrawing an invitation takes that person off the team's list" {
  play(() => {
    village = new_village()
    office = village.coordinator
    office.send(Server.people.invite("Cy", "cy@example.com", :interviewer))
    invitees = office.send(Server.people.list()).filter(it => it.is_invited).map(it => it.id)
    office.send(Server.team.change(village.id, invitees, []))
    office.send(Server.people.withdraw(invitees[0]))
    expect office.send(Server.team.list(village.id)).is_empty()
  })
}

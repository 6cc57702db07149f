// Plays the example in README.md, so change the two together.
import test_tabs { css, open_tab }
import server/scenarios { checkpoint, wait }
import ./account { mailed_code, sign_in_by_form }
import ./main { play }
import ./village { list_by_form, record_by_form }

with scenarios, test_tabs

test "a first poll goes from an invitation to a response rate of 25%" {
  set_time_limit(2m)
  play(() => {
    (office, since) = (open_tab("/"), checkpoint())
    sign_in_by_form(office, "admin", "a-password")
    office.click("People")
    office.type("Their name", "Ann")
    office.type("Their email", "ann@example.com")
    office.click("Invite")

    phone = open_tab("/reset#{mailed_code("ann", since)}", browser: "phone")
    phone.type("Password", "another-long-password")
    phone.click("Set password")
    phone.click("Sign in with it")
    sign_in_by_form(phone, "ann", "another-long-password")

    office.click("Polls")
    office.click("New poll")
    office.type("Name", "Ferry poll")
    office.click("Create poll")
    office.paste("New sampled houses", "1 Ferry Road; blue door\n2 Ferry Road\n3 Ferry Road")
    office.click("Add sampled houses")
    office.paste("New reserves", "1 Weir Lane\n2 Weir Lane")
    office.click("Add reserves")
    office.type("Interviewers", "Ann")
    office.click(css("[role=option]", text: "Ann"))
    office.click("Start fieldwork")
    office.click("Start")
    wait(5s)

    phone.click("Ferry poll")
    phone.click("1 Ferry Road")
    list_by_form(phone, ["Ida", "Joel"])
    expect phone.texts(css(".resident")) is ["Ida"] | ["Joel"]
    record_by_form(phone, "Completed")
    phone.click("Where to next")
    phone.click("2 Ferry Road")
    record_by_form(phone, "Refused")
    phone.click("Give it up")
    expect phone.is_visible("Recorded. The reserve at 1 Weir Lane is now open.")

    office.click("Progress")
    expect office.texts(css(".stats dd"))[..4]
      == ["25%", "1 of 4 in play", "33.3%", "1 of 3 sampled"]
  })
}

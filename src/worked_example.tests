// Follows the worked example in README.md press by press, so change the two together.
import test_tabs { css, open_tab }
import server/scenarios { checkpoint }
import ./account { mailed_code, sign_in_by_form }
import ./main { play }
import ./page { counts, enter_reading, type_chimney, type_range }

test "a newcomer gets from an empty app to an approved roof" with scenarios, test_tabs {
  play(() => {
    (office, since) = (open_tab("/"), checkpoint())
    sign_in_by_form(office, "admin", "a-password")
    office.click("Set the standard")
    office.type("Panel width", "1")
    office.type("Panel length", "1.5")
    office.type("Gap between panels", "0.1")
    office.type("Clearance from edges", "0.5")
    office.type("Clearance from obstacles", "0.2")
    office.click("Save standard")

    office.click("People")
    office.type("Their name", "Ann")
    office.type("Their email", "ann@example.com")
    office.click("Invite")
    van = open_tab("/reset#{mailed_code("ann", since)}", browser: "private")
    van.type("Password", "choose-two")
    van.click("Set password")
    van.click("Sign in with it")
    sign_in_by_form(van, "ann", "choose-two")

    van.click("New survey")
    van.type("Address", "4 Elm Row")
    type_range(van, "Roof width", "7", "8")
    type_range(van, "Slope length", "5.8", "6.2")
    van.click("Start survey")
    expect counts(van) == "15 certain, 3 doubtful"

    type_chimney(van)
    van.click("Save")
    expect counts(van) == "13 certain, 4 doubtful"
    expect van.texts(css(".measure-next h2")) == ["Roof width"]
    expect van.has_text(css(".measure-next"), "3 panels at stake")

    enter_reading(van, "7.62")
    expect counts(van) == "16 certain, 1 doubtful"
    expect van.texts(css(".measure-next h2")) == ["Chimney 1 distance from the side"]
    enter_reading(van, "1.9")
    expect counts(van) == "17 certain, 0 doubtful" and van.is_visible("Nothing left to measure")
    van.click("Send for review")

    office.click("Surveys")
    office.click("4 Elm Row")
    office.click("Approve")
    expect office.is_visible("Approved")
    office.click("Surveys")
    expect office.texts(css(".stats dd")) == ["0", "0", "1", "17"]
  })
}

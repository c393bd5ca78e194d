// A designer sets the standard. redrawing.tests has what that does to the surveys.
import calls { Edit }
import test_tabs
import server/scenarios { anonymous, becomes_true }
import ../share/examples { plain_standard }
import ../share/standard { Standard }
import ./main { play }
import ./page { catch_up_time, counts }
import ./people { invited }

with scenarios, test_tabs

test "a designer sets the standard, and is told if a length is in the wrong unit" {
  play(() => {
    (dee, _) = invited("dee", :designer)
    expect dee.send(Server.standards.current()).set_by is none

    tab = dee.open_tab("/")
    tab.click("Set the standard")
    tab.type("Panel width", "1050")
    tab.click("Save standard")
    expect tab.is_visible("Enter a length from 0.5 to 3 m.")
    tab.type("Panel width", "2")
    tab.click("Save standard")
    expect tab.is_visible("A panel's width is its shorter side.")
    tab.type("Panel width", "1.05")
    tab.click("Save standard")

    saved = dee.send(Server.standards.current())
    expect saved.standard.panel_width == 1.05 and saved.set_by?.name == "dee"
  })
}

test "only a designer sets the standard, and not over a change that they haven't seen" {
  play(() => {
    ((ann, _), (dee, _)) = (invited("ann"), invited("dee", :designer))
    change = Server.standards.set(Edit.of(suggested, Standard { ..suggested, gap: 0.05 }))
    expect anonymous().send(change) fails e and e.kind is :signed_out
    expect ann.send(change) fails e and e.message == "Only a designer can set the standard."
    _ = dee.send(change)

    stale = Server.standards.set(Edit.of(suggested, Standard { ..suggested, gap: 0.01 }))
    expect dee.send(stale) fails e and e.code == "changed_elsewhere"
  })
}

test "an adviser can read the standard, but has no way to save it" {
  play(() => {
    ((ann, _), (dee, _)) = (invited("ann"), invited("dee", :designer))
    tab = ann.open_tab("/standard")
    expect tab.is_visible("A designer hasn't set the standard yet.")

    _ = dee.send(Server.standards.set(Edit.of(suggested, Standard { ..suggested, gap: 0.025 })))
    expect becomes_true(catch_up_time, () => tab.is_visible("Gap between panels"))
    expect tab.value("Gap between panels") == "0.025"
    expect tab.is_disabled("Gap between panels") and not tab.is_visible("Save standard")
  })
}

test "each field sets its own part of the standard" {
  play(() => {
    (dee, _) = invited("dee", :designer)
    tab = dee.open_tab("/standard")
    tab.type("Panel width", "1")
    tab.type("Panel length", "1.5")
    tab.type("Gap between panels", "0.1")
    tab.type("Clearance from edges", "0.5")
    tab.type("Clearance from obstacles", "0.2")
    expect counts(tab) == "11 certain, 2 doubtful"
    tab.click("Save standard")
    expect dee.send(Server.standards.current()).standard == plain_standard
  })
}

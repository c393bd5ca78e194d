import test_tabs
import server/scenarios { anonymous, becomes_true }
import ./main { play }
import ./people { invited }

test "a designer sets the standard, and is told if a length is in the wrong unit"
    with scenarios, test_tabs {
  play(() => {
    (dee, _) = invited("dee", :designer)
    expect dee.send(Server.standards.current()).set_by is none

    tab = dee.open_tab("/")
    tab.click("Set the standard")
    tab.type("Panel width", "1050")
    tab.click("Save standard")
    expect tab.is_visible("Enter a length from 0.5 to 3 m.")
    tab.type("Panel width", "2")
    tab.click("Save standard")
    expect tab.is_visible("A panel's width is its shorter side.")
    tab.type("Panel width", "1.05")
    tab.click("Save standard")

    saved = dee.send(Server.standards.current())
    expect saved.standard.panel_width == 1.05 and saved.set_by?.name == "dee"
  })
}

test "only a designer sets the standard, and not over a change that they haven't seen"
    with scenarios {
  play(() => {
    ((ann, _), (dee, _)) = (invited("ann"), invited("dee", :designer))
    change = Server.standards.set(Edit.of(suggested, Standard { ..suggested, gap: 0.05 }))
    expect anonymous().send(change) fails e and e.kind is :signed_out
    expect ann.send(change) fails e and e.message == "Only a designer can set the standard."
    _ = dee.send(change)

    stale = Server.standards.set(Edit.of(suggested, Standard { ..suggested, gap: 0.01 }))
    expect dee.send(stale) fails e and e.code == "changed_elsewhere"
  })
}

test "an adviser can read the standard, but has no way to save it" with scenarios, test_tabs {
  play(() => {
    ((ann, _), (dee, _)) = (invited("ann"), invited("dee", :designer))
    tab = ann.open_tab("/standard")
    expect tab.is_visible("A designer hasn't set the standard yet.")

    _ = dee.send(Server.standards.set(Edit.of(suggested, Standard { ..suggested, gap: 0.025 })))
    expect becomes_true(15s, () => tab.is_visible("Gap between panels"))
    expect tab.value("Gap between panels") == "0.025"
    expect tab.is_disabled("Gap between panels") and not tab.is_visible("Save standard")
  })
}

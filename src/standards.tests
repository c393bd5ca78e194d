import test_tabs
import server/scenarios { anonymous, becomes_true }
import ../share/examples { plain_standard }
import ./company {
  Change, ann_and_dee, approved_survey, set_standard, sheet, start_survey, status, submit,
}
import ./main { play }
import ./page { catch_up_time, counts }
import ./people { invited }
import ./reviews

test "a designer sets the standard, and is told if a length is in the wrong unit"
    with scenarios, test_tabs {
  play(() => {
    (dee, _) = invited("dee", :designer)
    expect dee.send(Server.standards.current()).set_by is none

    tab = dee.open_tab("/")
    tab.click("Set the standard")
    tab.type("Panel width", "1050")
    tab.click("Save standard")
    expect tab.is_visible("Enter a length from 0.5 to 3 m.")
    tab.type("Panel width", "2")
    tab.click("Save standard")
    expect tab.is_visible("A panel's width is its shorter side.")
    tab.type("Panel width", "1.05")
    tab.click("Save standard")

    saved = dee.send(Server.standards.current())
    expect saved.standard.panel_width == 1.05 and saved.set_by?.name == "dee"
  })
}

test "only a designer sets the standard, and not over a change that they haven't seen"
    with scenarios {
  play(() => {
    ((ann, _), (dee, _)) = (invited("ann"), invited("dee", :designer))
    change = Server.standards.set(Edit.of(suggested, Standard { ..suggested, gap: 0.05 }))
    expect anonymous().send(change) fails e and e.kind is :signed_out
    expect ann.send(change) fails e and e.message == "Only a designer can set the standard."
    _ = dee.send(change)

    stale = Server.standards.set(Edit.of(suggested, Standard { ..suggested, gap: 0.01 }))
    expect dee.send(stale) fails e and e.code == "changed_elsewhere"
  })
}

test "an adviser can read the standard, but has no way to save it" with scenarios, test_tabs {
  play(() => {
    ((ann, _), (dee, _)) = (invited("ann"), invited("dee", :designer))
    tab = ann.open_tab("/standard")
    expect tab.is_visible("A designer hasn't set the standard yet.")

    _ = dee.send(Server.standards.set(Edit.of(suggested, Standard { ..suggested, gap: 0.025 })))
    expect becomes_true(catch_up_time, () => tab.is_visible("Gap between panels"))
    expect tab.value("Gap between panels") == "0.025"
    expect tab.is_disabled("Gap between panels") and not tab.is_visible("Save standard")
  })
}

// With this, the example roof's sixth column needs only 6.9 m, and the seventh needs 8 m.
const tighter = Standard { ..plain_standard, edge_clearance: 0.2 }

test "a new standard redraws a survey in review, so it has to be looked at again"
    with scenarios, test_tabs {
  play(() => {
    (ann, dee) = ann_and_dee()
    id = start_survey(ann)
    submit(ann, id)
    approval = Server.reviews.approve(Seen.of(sheet(dee, id)))
    set_standard(dee, tighter)
    expect counts(ann.open_tab("/surveys/{id}")) == "18 certain, 3 doubtful"
    expect dee.send(approval) fails e and e.code == "changed_elsewhere"
  })
}

test "an approved survey keeps its standard until a designer redraws it" with scenarios, test_tabs {
  play(() => {
    (ann, dee) = ann_and_dee()
    id = approved_survey(ann, dee)
    set_standard(dee, tighter)
    van = ann.open_tab("/surveys/{id}")
    expect counts(van) == "13 certain, 4 doubtful" and van.is_visible("Approved")
    expect van.is_visible("This is drawn with an older panel standard.")
    expect not van.is_visible("Use the current standard")
    expect company.redraw(ann, Seen.of(sheet(ann, id))) fails e
      and e.message == "Only a designer can do that."

    office = dee.open_tab("/surveys/{id}")
    office.click("Use the current standard")
    office.click("Redraw")
    expect status(dee, id) is :withdrawn and sheet(dee, id).contents.standard == tighter
    expect not office.is_visible("This is drawn with an older panel standard.")
  })
}

test "a reading doesn't lower the count, even if the standard has become stricter" with scenarios {
  play(() => {
    (ann, dee) = ann_and_dee()
    id = approved_survey(ann, dee)
    set_standard(dee, Standard { ..plain_standard, edge_clearance: 2 })
    Change.reading.make(ann, id)
    expect ann.send(Server.surveys.list())[0].certain == 16
  })
}

test "saving the standard as it is redraws a survey that has lost its approval since"
    with scenarios, test_tabs {
  play(() => {
    (ann, dee) = ann_and_dee()
    (changed, untouched) = (approved_survey(ann, dee), approved_survey(ann, dee))
    stricter = Standard { ..plain_standard, edge_clearance: 1 }
    set_standard(dee, stricter)
    Change.reading.make(ann, changed)

    tab = invited("eve", :designer).0.open_tab("/standard")
    expect tab.is_visible("Saving redraws every survey that isn't approved or canceled.")
    tab.click("Save standard")
    expect sheet(dee, changed).contents.standard == stricter
    expect status(dee, untouched) is :approved
    expect dee.send(Server.standards.current()).set_by?.name == "dee"
  })
}

test "each field sets its own part of the standard" with scenarios, test_tabs {
  play(() => {
    (dee, _) = invited("dee", :designer)
    tab = dee.open_tab("/standard")
    tab.type("Panel width", "1")
    tab.type("Panel length", "1.5")
    tab.type("Gap between panels", "0.1")
    tab.type("Clearance from edges", "0.5")
    tab.type("Clearance from obstacles", "0.2")
    expect counts(tab) == "11 certain, 2 doubtful"
    tab.click("Save standard")
    expect dee.send(Server.standards.current()).standard == plain_standard
  })
}

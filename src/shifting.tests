// An adviser shifts the grid by hand.
import test_tabs { css }
import server/scenarios
import ../share/examples { exact_outline, rough_outline }
import ../share/roof { Corner, Outline }
import ./company {
  ann_and_dee, approve, entries, set_edge_clearance, set_outline, sheet, start_roof, start_survey,
  status, submit, survey_with_vent,
}
import ./drawing { place }
import ./main { play }
import ./measuring
import ./page { counts }

with scenarios, test_tabs

test "a shift goes in the history, and withdraws an approval" {
  play(() => {
    (ann, dee) = ann_and_dee()
    id = survey_with_vent(ann)
    submit(ann, id)
    approve(dee, id)
    set_outline(ann, id, Outline { ..exact_outline, shift_along: 3.5, shift_up: 0.1 })
    expect status(ann, id) is :withdrawn and entries(ann, id)[0].certain == 9
    expect entries(ann, id)[0].details
      == ["Shift along the eaves: 0 m → 3.5 m", "Shift up the slope: 0 m → 0.1 m"]
  })
}

test "a reading and a redraw leave the layout alone" {
  play(() => {
    (ann, dee) = ann_and_dee()
    id = start_survey(ann)
    shifted = Outline { ..rough_outline, orientation: :landscape, shift_along: 0.3, shift_up: 1.2 }
    set_outline(ann, id, shifted)
    ann.send(Server.measuring.record_reading(id, :roof_width, 7.6))
    set_edge_clearance(dee, 0.7)
    expect sheet(ann, id).contents.roof.outline.layout() == shifted.layout()
  })
}

test "a survey can't start with a shift" {
  play(() => {
    (ann, _) = ann_and_dee()
    shifted = each(
      Outline { ..exact_outline, shift_along: 0.1 },
      Outline { ..exact_outline, shift_up: 0.1 },
    )
    expect start_roof(ann, shifted) fails e and e.message.contains("starts with shifts of 0")
  })
}

test "a shift is drawn as it's typed, and the drawing says where the grid is" {
  play(() => {
    (ann, _) = ann_and_dee()
    (corner, first_panel) = each((Corner.left, "0.8 0.6 1 1.5"), (Corner.right, "5.2 0.6 1 1.5"))
    id = start_roof(ann, Outline { ..rough_outline, corner })
    tab = ann.open_tab("/surveys/{id}")
    tab.click("Edit roof")
    tab.type("Shift along the eaves", "0.3")
    tab.type("Shift up the slope", "0.2")
    expect tab.texts(css("dialog .counts strong")) == ["10", "8"]
    tab.type("Shift up the slope", "0.1")
    tab.click("Save")

    expect counts(tab) == "15 certain, 3 doubtful"
    expect place(tab, "rect:nth-child(1 of .certain)") == first_panel
    expect tab.is_visible("The grid is 0.8 m from the {corner.name} edge and 0.6 m from the eaves.")
    expect tab.texts(css(".measurements dd"))[3..] == ["portrait", "0.3 m", "0.1 m"]
  })
}

test "a shift that's out of range or between steps is refused, by the page and by the server" {
  play(() => {
    (ann, _) = ann_and_dee()
    id = survey_with_vent(ann)
    (before, why) = (sheet(ann, id), "Enter a shift from 0 to 3.5 m, in steps of 0.1 m.")
    (label, field) =
      each(("Shift along the eaves", "shift_along"), ("Shift up the slope", "shift_up"))
    shift = each("0.15", "-0.1", "3.6")
    tab = ann.open_tab("/surveys/{id}")
    tab.click("Edit roof")
    tab.type(label, shift)
    tab.click("Save")
    expect tab.is_visible(why)

    sizes = `"width":{"low":8,"high":8},"slope":{"low":6.2,"high":6.2}`
    change = "\{\"was\":\{{sizes}},\"now\":\{{sizes},\"{field}\":{shift}}}"
    reply = ann.post("/_calls/measuring/update_outline", "\{\"id\":\"{id}\",\"change\":{change}}")
    expect reply.status() == 400 and reply.contains(why)
    expect sheet(ann, id) == before
  })
}

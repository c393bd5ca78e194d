// An adviser shifts the grid by hand.
import server/scenarios
import ../share/examples { exact_outline, rough_outline }
import ../share/roof { Outline }
import ./company {
  ann_and_dee, approve, entries, set_edge_clearance, set_outline, sheet, start_survey, status,
  submit, survey_with_vent,
}
import ./main { play }
import ./measuring
import ./surveys

with scenarios

test "a shift goes in the history, and withdraws an approval" {
  play(() => {
    (ann, dee) = ann_and_dee()
    id = survey_with_vent(ann)
    submit(ann, id)
    approve(dee, id)
    set_outline(ann, id, Outline { ..exact_outline, shift_along: 3.5, shift_up: 0.1 })
    expect status(ann, id) is :withdrawn and entries(ann, id)[0].certain == 9
    expect entries(ann, id)[0].details
      == ["Shift along the eaves: 0 m → 3.5 m", "Shift up the slope: 0 m → 0.1 m"]
  })
}

test "a reading and a redraw leave the layout alone" {
  play(() => {
    (ann, dee) = ann_and_dee()
    id = start_survey(ann)
    shifted = Outline { ..rough_outline, orientation: :landscape, shift_along: 0.3, shift_up: 1.2 }
    set_outline(ann, id, shifted)
    ann.send(Server.measuring.record_reading(id, :roof_width, 7.6))
    set_edge_clearance(dee, 0.7)
    expect sheet(ann, id).contents.roof.outline.layout() == shifted.layout()
  })
}

test "a survey can't start with a shift" {
  play(() => {
    (ann, _) = ann_and_dee()
    shifted = each(
      Outline { ..exact_outline, shift_along: 0.1 },
      Outline { ..exact_outline, shift_up: 0.1 },
    )
    expect ann.send(Server.surveys.start("4 Elm Row", shifted)) fails e
      and e.message.contains("starts with shifts of 0")
  })
}

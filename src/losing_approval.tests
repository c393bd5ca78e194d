// Any change by its adviser withdraws a survey's approval.
import calls { Edit, Seen }
import server/scenarios
import ../share/examples { rough_outline }
import ../share/lengths { Range }
import ../share/roof { Outline }
import ./company {
  ann_and_dee, approved_survey, every_change, race, sheet, status, submit, survey_with_chimney,
}
import ./main { play }
import ./measuring
import ./reviews

with scenarios

test "every kind of change withdraws an approval" {
  play(() => {
    (ann, dee) = ann_and_dee()
    id = approved_survey(ann, dee)
    expect status(ann, id) is :approved
    every_change().make(ann, id)
    expect status(ann, id) is :withdrawn
  })
}

test "saving a form as it was keeps an approval, but undoing a change doesn't bring one back" {
  play(() => {
    (ann, dee) = ann_and_dee()
    id = approved_survey(ann, dee)
    _ = ann.send(Server.measuring.update_outline(id, Edit.of(rough_outline, rough_outline)))
    expect status(ann, id) is :approved

    wider = Outline { ..rough_outline, width: Range(8, 9) }
    _ = ann.send(Server.measuring.update_outline(id, Edit.of(rough_outline, wider)))
    _ = ann.send(Server.measuring.update_outline(id, Edit.of(wider, rough_outline)))
    expect status(ann, id) is :withdrawn
  })
}

test "whichever of an approval and a change arrives first, the changed roof isn't approved" {
  play(() => {
    (ann, dee) = ann_and_dee()
    id = survey_with_chimney(ann)
    submit(ann, id)
    approval = Server.reviews.approve(Seen.of(sheet(dee, id)))
    reading = Server.measuring.record_reading(id, :roof_width, 7.6)
    race((dee, approval), (ann, reading), statuses => {
      expect statuses[1] == 200 and status(ann, id) is :in_review | :withdrawn
    })
  })
}

test "a change and its withdrawal are saved together, even if the server crashes" {
  play(() => {
    (ann, dee) = ann_and_dee()
    id = approved_survey(ann, dee)
    approved = sheet(dee, id).contents
    _ = simulate(() => ann.post_call(Server.measuring.record_reading(id, :roof_width, 7.6)))
    expect status(dee, id)
      == if sheet(dee, id).contents == approved { :approved } else { :withdrawn }
  })
}

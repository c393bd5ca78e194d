import calls { Edit }
import tasks
import server/scenarios
import ../share/examples { rough_outline }
import ../share/lengths { Range }
import ../share/roof { Outline }
import ./company {
  ann_and_dee, approve, approved_survey, every_change, race, send_back, sheet, status, submit,
  survey_with_chimney,
}
import ./main { play }
import ./measuring
import ./people { invited }

with scenarios

test "every kind of change withdraws an approval" {
  play(() => {
    (ann, dee) = ann_and_dee()
    id = approved_survey(ann, dee)
    expect status(ann, id) is :approved
    every_change().make(ann, id)
    expect status(ann, id) is :withdrawn
  })
}

test "saving a form as it was keeps an approval, but undoing a change doesn't bring one back" {
  play(() => {
    (ann, dee) = ann_and_dee()
    id = approved_survey(ann, dee)
    _ = ann.send(Server.measuring.update_outline(id, Edit.of(rough_outline, rough_outline)))
    expect status(ann, id) is :approved

    wider = Outline { ..rough_outline, width: Range(8, 9) }
    _ = ann.send(Server.measuring.update_outline(id, Edit.of(rough_outline, wider)))
    _ = ann.send(Server.measuring.update_outline(id, Edit.of(wider, rough_outline)))
    expect status(ann, id) is :withdrawn
  })
}

test "a survey that has changed since the designer saw it isn't approved or sent back" {
  play(() => {
    (ann, dee) = ann_and_dee()
    id = survey_with_chimney(ann)
    submit(ann, id)
    seen = Seen.of(sheet(dee, id))
    every_change().make(ann, id)
    expect dee.send(Server.reviews.approve(seen)) fails e and e.code == "changed_elsewhere"
    expect send_back(dee, seen.value) fails e and e.code == "changed_elsewhere"
    expect status(ann, id) is :in_review
  })
}

test "a designer has to look again even if a change has been undone" {
  play(() => {
    (ann, dee) = ann_and_dee()
    id = survey_with_chimney(ann)
    submit(ann, id)
    seen = Seen.of(sheet(dee, id))
    wider = Outline { ..rough_outline, width: Range(8, 9) }
    _ = ann.send(Server.measuring.update_outline(id, Edit.of(rough_outline, wider)))
    _ = ann.send(Server.measuring.update_outline(id, Edit.of(wider, rough_outline)))
    expect dee.send(Server.reviews.approve(seen)) fails e and e.code == "changed_elsewhere"
  })
}

test "a late approval doesn't override another designer's sending back" {
  play(() => {
    ((ann, dee), (eve, _)) = (ann_and_dee(), invited("eve", :designer))
    id = survey_with_chimney(ann)
    submit(ann, id)
    seen = Seen.of(sheet(dee, id))
    send_back(eve, seen.value)
    submit(ann, id)
    expect dee.send(Server.reviews.approve(seen)) fails e and e.code == "changed_elsewhere"
  })
}

test "each step is refused for the wrong person, and at the wrong time" {
  play(() => {
    (ann, dee) = ann_and_dee()
    id = survey_with_chimney(ann)
    expect approve(dee, id) fails e
      and e.message == "This survey is with its adviser, and not in review."
    expect send_back(dee, sheet(dee, id)) fails e and e.kind is :forbidden
    expect submit(dee, id) fails e and e.message == "Only this survey's adviser can do that."
    submit(ann, id)
    expect submit(ann, id) fails e and e.message == "This survey is already in review."
    expect approve(ann, id) fails e and e.message == "Only a designer can do that."
    expect send_back(ann, sheet(ann, id)) fails e and e.kind is :forbidden
    approve(dee, id)
    expect approve(dee, id) fails e and e.message == "This survey is already approved."
    expect submit(ann, id) fails e and e.message == "This survey is already approved."

    own = survey_with_chimney(dee)
    submit(dee, own)
    expect approve(dee, own) fails e
      and e.message == "Another designer has to review your own survey."
    expect send_back(dee, sheet(dee, own)) fails e
      and e.message == "Another designer has to review your own survey."
  })
}

test "whichever of an approval and a change arrives first, the changed roof isn't approved" {
  play(() => {
    (ann, dee) = ann_and_dee()
    id = survey_with_chimney(ann)
    submit(ann, id)
    approval = Server.reviews.approve(Seen.of(sheet(dee, id)))
    reading = Server.measuring.record_reading(id, :roof_width, 7.6)
    race((dee, approval), (ann, reading), statuses => {
      expect statuses[1] == 200 and status(ann, id) is :in_review | :withdrawn
    })
  })
}

test "a change and its withdrawal are saved together, even if the server crashes" {
  play(() => {
    (ann, dee) = ann_and_dee()
    id = approved_survey(ann, dee)
    approved = sheet(dee, id).contents
    _ = simulate(() => ann.post_call(Server.measuring.record_reading(id, :roof_width, 7.6)))
    expect status(dee, id)
      == if sheet(dee, id).contents == approved { :approved } else { :withdrawn }
  })
}

// What becomes of a survey that was approved before the standard changed.
import server/scenarios
import ./company {
  ann_and_dee, approve, approved_snug_survey, entries, set_edge_clearance, status, submit,
}
import ./main { play }
import ./measuring

with scenarios

test "a survey isn't approved again with panels inside today's clearance" {
  play(() => {
    (ann, dee) = ann_and_dee()
    id = approved_snug_survey(ann, dee)
    set_edge_clearance(dee, 0.6)
    ann.send(Server.measuring.record_reading(id, :roof_width, 7.52))
    submit(ann, id)

    before = entries(dee, id)
    expect approve(dee, id) fails e and e.kind is :forbidden
    expect status(dee, id) is :in_review and entries(dee, id) == before
  })
}

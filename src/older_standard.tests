// A survey that's on an older standard says so, keeps its count, and can't be approved.
import calls { Edit, Seen }
import test_tabs { css }
import server/scenarios
import ../share/examples { plain_standard }
import ../share/standard { Standard }
import ./company {
  Change, ann_and_dee, approve, approved_snug_survey, approved_survey, entries, race, send_back,
  set_edge_clearance, set_standard, sheet, status, submit,
}
import ./main { play }
import ./measuring
import ./page { counts }
import ./reviews
import ./standards
import ./surveys

with scenarios, test_tabs

const refusal = "This survey is drawn with an older standard. Redraw it before you approve it."

test "a survey isn't approved again with panels inside today's clearance" {
  play(() => {
    (ann, dee) = ann_and_dee()
    id = approved_snug_survey(ann, dee)
    set_edge_clearance(dee, 0.6)
    expect status(ann, id) is :approved
    ann.send(Server.measuring.record_reading(id, :roof_width, 7.52))
    expect status(ann, id) is :withdrawn and entries(ann, id)[0].certain == 18
    submit(ann, id)

    before = entries(dee, id)
    expect approve(dee, id) fails e and e.kind is :forbidden and e.message == refusal
    expect status(dee, id) is :in_review and entries(dee, id) == before
  })
}

test "the adviser and the designer are both told what differs, and both counts" {
  play(() => {
    (ann, dee) = ann_and_dee()
    id = approved_snug_survey(ann, dee)
    set_edge_clearance(dee, 0.6)
    for tab in [ann.open_tab("/surveys/{id}"), dee.open_tab("/surveys/{id}")] {
      expect tab.is_visible("Approved") and counts(tab) == "18 certain, 0 doubtful"
      expect tab.texts(css(".old-standard li")) == [
        "Clearance from edges: 0.5 m here, 0.6 m on the current standard",
        "Certain panels: 18 here, 10 on the current standard",
      ]
    }
  })
}

test "the warning names every size that differs, and counts no doubtful panel" {
  play(() => {
    (ann, dee) = ann_and_dee()
    id = approved_snug_survey(ann, dee)

    // There's room for two rows of seven. An eighth column would need 7.52 m.
    set_standard(dee, Standard {
      panel_width: 0.89,
      panel_length: 2,
      gap: 0,
      edge_clearance: 0.2,
      obstacle_clearance: 0.201,
    })

    expect ann.open_tab("/surveys/{id}").texts(css(".old-standard li")) == [
      "Panel width: 1 m here, 0.89 m on the current standard",
      "Panel length: 1.5 m here, 2 m on the current standard",
      "Gap between panels: 0.1 m here, 0 m on the current standard",
      "Clearance from edges: 0.5 m here, 0.2 m on the current standard",
      "Clearance from obstacles: 0.2 m here, 0.201 m on the current standard",
      "Certain panels: 18 here, 14 on the current standard",
    ]
  })
}

test "a looser standard stops an approval too, but not sending back" {
  play(() => {
    (ann, dee) = ann_and_dee()
    id = approved_snug_survey(ann, dee)
    set_edge_clearance(dee, 0.4)
    Change.address.make(ann, id)
    submit(ann, id)
    expect approve(dee, id) fails e and e.message == refusal

    send_back(dee, sheet(dee, id))
    expect status(ann, id) is :sent_back and sheet(ann, id).contents.standard == plain_standard
  })
}

test "a standard that's changed and changed back needs no redraw" {
  play(() => {
    (ann, dee) = ann_and_dee()
    id = approved_snug_survey(ann, dee)
    set_edge_clearance(dee, 0.6)
    set_edge_clearance(dee, 0.5)
    Change.address.make(ann, id)
    submit(ann, id)

    office = dee.open_tab("/surveys/{id}")
    expect office.count(css(".alert")) == 0
    office.click("Approve")
    expect status(dee, id) is :approved and counts(office) == "18 certain, 0 doubtful"
  })
}

test "an approval that races a new standard is given before it, or not at all" {
  play(() => {
    (ann, dee) = ann_and_dee()
    id = approved_snug_survey(ann, dee)
    Change.address.make(ann, id)
    submit(ann, id)
    approval = Server.reviews.approve(Seen.of(sheet(dee, id)))
    stricter = Edit.of(plain_standard, Standard { ..plain_standard, edge_clearance: 0.6 })
    race((dee, approval), (dee, Server.standards.set(stricter)), statuses => {
      expect statuses[1] == 200
      newest = copy entries(dee, id)[0]
      expect (status(dee, id), newest.certain) is (:approved, 18) | (:in_review, 10)
      expect dee.send(Server.standards.current()).set_by is some(set_by) and newest.at <= set_by.at
    })
  })
}

test "a reading doesn't lower the count, even if the standard has become stricter" {
  play(() => {
    (ann, dee) = ann_and_dee()
    id = approved_survey(ann, dee)
    set_standard(dee, Standard { ..plain_standard, edge_clearance: 2 })
    Change.reading.make(ann, id)
    expect ann.send(Server.surveys.list())[0].certain == 16
  })
}

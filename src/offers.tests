// The server's side of taking an offer.
import calls { Seen }
import tasks
import server/scenarios
import ../share/examples { exact_outline }
import ../share/lengths { exactly }
import ../share/roof { Layout, Outline }
import ../share/tallies { Tally }
import ./company {
  ann_and_dee, approve, cancel, entries, offer_of_17, race, set_edge_clearance, set_outline, sheet,
  status, submit, survey_with_vent, take_offer,
}
import ./main { play }
import ./people { invited }
import ./reviews
import ./measuring

with scenarios

test "only its adviser can take a survey's offer, and the history gives both shifts" {
  play(() => {
    ((ann, dee), (bo, _)) = (ann_and_dee(), invited("bo"))
    id = survey_with_vent(ann)
    before = sheet(ann, id)
    expect take_offer(dee, before) fails e
      and e.message == "Only this survey's adviser can do that."
    expect take_offer(bo, before) fails e
      and e.message == "That survey has been deleted, or isn't yours."
    expect sheet(ann, id) == before

    take_offer(ann, before)
    expect entries(ann, id)[0].certain == 17
    expect entries(ann, id)[0].details
      == ["Shift along the eaves: 0 m → 0.2 m", "Shift up the slope: 0 m → 0.2 m"]
    expect take_offer(ann, sheet(ann, id)) fails e
      and e.message == "No other layout has more certain panels."
  })
}

test "an offer is refused once the survey has changed, even if it has changed back" {
  play(() => {
    (ann, _) = ann_and_dee()
    id = survey_with_vent(ann)
    before = sheet(ann, id)
    set_outline(ann, id, Outline { ..exact_outline, width: exactly(7.5) })
    if each(false, true) { set_outline(ann, id, exact_outline) }
    expect take_offer(ann, before) fails e and e.code == "changed_elsewhere"
  })
}

test "an offer that the server wouldn't make is refused" {
  play(() => {
    (ann, _) = ann_and_dee()
    made_up = each(
      Tally { ..offer_of_17, certain: 18 },
      Tally { ..offer_of_17, layout: Layout { ..offer_of_17.layout, along: 0.3 } },
    )
    expect take_offer(ann, sheet(ann, survey_with_vent(ann)), offer: made_up) fails e
      and e.code == "changed_elsewhere"
  })
}

test "an approved survey's offer is on its own standard, and taking it withdraws the approval" {
  play(() => {
    (ann, dee) = ann_and_dee()
    id = survey_with_vent(ann)
    submit(ann, id)
    approve(dee, id)
    set_edge_clearance(dee, 0.7)
    take_offer(ann, sheet(ann, id))
    expect status(ann, id) is :withdrawn and entries(ann, id)[0].certain == 17
  })
}

test "a survey stays in review when its offer is taken, and its old layout can't be approved" {
  play(() => {
    (ann, dee) = ann_and_dee()
    id = survey_with_vent(ann)
    submit(ann, id)
    before = sheet(dee, id)
    take_offer(ann, before)
    expect dee.send(Server.reviews.approve(Seen.of(before))) fails e
      and e.code == "changed_elsewhere"
    expect status(ann, id) is :in_review
  })
}

test "a canceled survey's layout can't be changed, by its offer or by hand" {
  play(() => {
    (ann, dee) = ann_and_dee()
    id = survey_with_vent(ann)
    submit(ann, id)
    approve(dee, id)
    cancel(ann, id)
    why = "This survey has been canceled, so nothing can change it."
    expect take_offer(ann, sheet(ann, id)) fails e and e.message == why
    expect set_outline(ann, id, Outline { ..exact_outline, shift_up: 0.2 }) fails e
      and e.message == why
  })
}

test "of an approval and an offer that's taken at the same time, just one is saved" {
  play(() => {
    (ann, dee) = ann_and_dee()
    id = survey_with_vent(ann)
    submit(ann, id)
    seen = Seen.of(sheet(ann, id))
    taking = Server.measuring.take_offer(seen, Seen.of(offer_of_17))
    race((dee, Server.reviews.approve(seen)), (ann, taking), _ => {
      expect (status(ann, id), entries(ann, id)[0].certain) is (:approved, 14) | (:in_review, 17)
    })
  })
}

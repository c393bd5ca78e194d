// The app offers the layout with the most certain panels, and the survey's adviser can take it.
import calls { Edit, Seen }
import test_tabs { css }
import server/scenarios
import ../share/examples { exact_outline }
import ../share/lengths { Range, exactly }
import ../share/roof { Corner, Layout, Outline }
import ../share/tallies { Tally }
import ./company {
  ann_and_dee, approve, cancel, entries, offer_of_17, race, set_edge_clearance, set_outline, sheet,
  start_roof, status, submit, survey_with_vent, take_offer,
}
import ./main { play }
import ./measuring
import ./page { counts, let_pages_catch_up, let_retries_finish, offered, type_range }
import ./people { invited }
import ./reviews

with scenarios, test_tabs

// ## On the server

test "only its adviser can take a survey's offer, and the history gives both shifts" {
  play(() => {
    ((ann, dee), (bo, _)) = (ann_and_dee(), invited("bo"))
    id = survey_with_vent(ann)
    before = sheet(ann, id)
    expect take_offer(dee, before) fails e
      and e.message == "Only this survey's adviser can do that."
    expect take_offer(bo, before) fails e
      and e.message == "That survey has been deleted, or isn't yours."
    expect sheet(ann, id) == before

    take_offer(ann, before)
    expect entries(ann, id)[0].certain == 17
    expect entries(ann, id)[0].details
      == ["Shift along the eaves: 0 m → 0.2 m", "Shift up the slope: 0 m → 0.2 m"]
    expect take_offer(ann, sheet(ann, id)) fails e
      and e.message == "No other layout has more certain panels."
  })
}

test "an offer is refused once the survey has changed, even if it has changed back" {
  play(() => {
    (ann, _) = ann_and_dee()
    id = survey_with_vent(ann)
    before = sheet(ann, id)
    set_outline(ann, id, Outline { ..exact_outline, width: exactly(7.5) })
    if each(false, true) { set_outline(ann, id, exact_outline) }
    expect take_offer(ann, before) fails e and e.code == "changed_elsewhere"
  })
}

test "an offer that the server wouldn't make is refused" {
  play(() => {
    (ann, _) = ann_and_dee()
    made_up = each(
      Tally { ..offer_of_17, certain: 18 },
      Tally { ..offer_of_17, layout: Layout { ..offer_of_17.layout, along: 0.3 } },
    )
    expect take_offer(ann, sheet(ann, survey_with_vent(ann)), offer: made_up) fails e
      and e.code == "changed_elsewhere"
  })
}

test "an approved survey's offer is on its own standard, and taking it withdraws the approval" {
  play(() => {
    (ann, dee) = ann_and_dee()
    id = survey_with_vent(ann)
    submit(ann, id)
    approve(dee, id)
    set_edge_clearance(dee, 0.7)
    take_offer(ann, sheet(ann, id))
    expect status(ann, id) is :withdrawn and entries(ann, id)[0].certain == 17
  })
}

test "a survey stays in review when its offer is taken, and its old layout can't be approved" {
  play(() => {
    (ann, dee) = ann_and_dee()
    id = survey_with_vent(ann)
    submit(ann, id)
    before = sheet(dee, id)
    take_offer(ann, before)
    expect dee.send(Server.reviews.approve(Seen.of(before))) fails e
      and e.code == "changed_elsewhere"
    expect status(ann, id) is :in_review
  })
}

test "of an approval and an offer that's taken at the same time, just one is saved" {
  play(() => {
    (ann, dee) = ann_and_dee()
    id = survey_with_vent(ann)
    submit(ann, id)
    seen = Seen.of(sheet(ann, id))
    taking = Server.measuring.take_offer(seen, Seen.of(offer_of_17))
    race((dee, Server.reviews.approve(seen)), (ann, taking), _ => {
      expect (status(ann, id), entries(ann, id)[0].certain) is (:approved, 14) | (:in_review, 17)
    })
  })
}

// ## On the page, with the owner's own numbers

const first_offer = "portrait (0.2, 0.2) has 17 certain panels, against 14 now."

test "the offer is taken with one press, from either corner, even if the reply is lost" {
  play(() => {
    (ann, _) = ann_and_dee()
    corner: Corner = each(:left, :right)
    id = survey_with_vent(ann, Outline { ..exact_outline, corner })
    tab = ann.open_tab("/surveys/{id}")
    expect counts(tab) == "14 certain, 0 doubtful" and tab.is_visible("Nothing left to measure")
    expect offered(tab) == first_offer

    tab.set_network(each(:ok, :lost_reply(1)))
    tab.click("Take the offer")
    let_retries_finish()
    expect counts(tab) == "17 certain, 0 doubtful" and offered(tab) == ""
    expect tab.is_visible("The grid is 0.7 m from the {corner.name} edge and 0.7 m from the eaves.")
    expect entries(ann, id).map(it => it.certain) == [17, 14, 18]
  })
}

test "a designer can't take the offer, and is warned of it before approving" {
  play(() => {
    (ann, dee) = ann_and_dee()
    id = survey_with_vent(ann)
    submit(ann, id)
    (van, office) = (ann.open_tab("/surveys/{id}"), dee.open_tab("/surveys/{id}"))
    expect offered(office) == first_offer and not office.is_visible("Take the offer")
    office.click("Approve")
    expect office.is_visible("This layout has 14 certain, against 17 in portrait (0.2, 0.2).")
    office.click("Approve anyway")
    office.visit("/")
    expect office.texts(css(".stats dd")) == ["0", "0", "1", "14"]

    let_pages_catch_up()
    expect van.has_text(css(".offer"), "Taking it withdraws the approval.")
    van.click("Take the offer")
    expect status(ann, id) is :withdrawn and counts(van) == "17 certain, 0 doubtful"
  })
}

test "one warning covers both doubtful panels and an offer" {
  play(() => {
    (ann, dee) = ann_and_dee()
    outline = Outline { width: Range(8.8, 9), slope: exactly(5.8), orientation: :landscape }
    id = start_roof(ann, outline)
    submit(ann, id)
    tab = dee.open_tab("/surveys/{id}")
    tab.click("Approve")
    expect tab.has_text(css("dialog"), "That leaves out 4 doubtful panels")
    expect tab.has_text(css("dialog"), "This layout has 16 certain, against 21 in portrait (0, 0).")
  })
}

test "an offer that has changed on another screen isn't taken" {
  play(() => {
    (ann, _) = ann_and_dee()
    id = survey_with_vent(ann)
    tab = ann.open_tab("/surveys/{id}")
    is_late = each(true, false)
    if is_late {
      tab.set_network(:late_request(5s))
      tab.click("Take the offer")
    }

    set_outline(ann, id, Outline { ..exact_outline, width: exactly(7.5) })
    let_pages_catch_up()
    if not is_late { tab.click("Take the offer") }
    expect tab.has_text(css("body"), "has changed since")
    expect offered(tab) == "portrait (0, 0.2) has 16 certain panels, against 14 now."
    expect tab.is_visible("Its shifts are 0 m along the eaves and 0.2 m up the slope.")

    // Her own changes on this screen don't stop her.
    tab.set_network(:ok)
    tab.click("Edit roof")
    type_range(tab, "Roof width", "8", "8")
    tab.type("Shift along the eaves", "3.5")
    tab.click("Save")
    expect offered(tab) == "portrait (0.2, 0.2) has 17 certain panels, against 9 now."
    tab.click("Take the offer")
    expect counts(tab) == "17 certain, 0 doubtful"
  })
}

test "a new standard keeps the layout, and brings a new offer unless the survey is approved" {
  play(() => {
    (ann, dee) = ann_and_dee()
    (open, approved) = (survey_with_vent(ann), survey_with_vent(ann))
    for id in [open, approved] { take_offer(ann, sheet(ann, id)) }
    submit(ann, approved)
    approve(dee, approved)
    set_edge_clearance(dee, 0.7)

    tab = ann.open_tab("/surveys/{open}")
    expect tab.texts(css(".measurements dd"))[3..6] == ["portrait", "0.2 m", "0.2 m"]
    expect offered(tab) == "portrait (0, 0) has 17 certain panels, against 9 now."

    tab.visit("/surveys/{approved}")
    expect counts(tab) == "17 certain, 0 doubtful" and tab.is_visible("Approved")
    expect offered(tab) == ""
      and tab.is_visible("Certain panels: 17 here, 9 on the current standard")
  })
}

test "canceling a survey ends its offer" {
  play(() => {
    (ann, dee) = ann_and_dee()
    id = survey_with_vent(ann)
    submit(ann, id)
    approve(dee, id)
    tab = ann.open_tab("/surveys/{id}")
    expect offered(tab) == first_offer
    cancel(ann, id)
    let_pages_catch_up()
    expect offered(tab) == "" and counts(tab) == "14 certain, 0 doubtful"
  })
}

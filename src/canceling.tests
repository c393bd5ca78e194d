// An adviser cancels a survey that has been approved, and it's then only there to be read.
import calls { Edit, Seen }
import test_tabs { css }
import server/scenarios
import ../share/contents { Home }
import ../share/examples { exact_outline, rough_chimney }
import ../share/lengths { exactly }
import ../share/roof { Footprint, Outline }
import ./company {
  Change, ann_and_dee, approve, approved_snug_survey, approved_survey, cancel, entries,
  every_change, expect_kept, from_left, hand_over, restart_server, send_back, set_edge_clearance,
  set_outline, sheet, start_survey, status, submit, survey_with_vent, take_offer,
}
import ./main { play }
import ./measuring
import ./page { counts, let_pages_catch_up, let_retries_finish }
import ./people { invited }
import ./standards
import ./surveys { Sheet }

with scenarios, test_tabs

// ## On the server

test "only its adviser cancels a survey, and another can't tell that it exists" {
  play(() => {
    ((ann, dee), (bo, _)) = (ann_and_dee(), invited("bo"))
    id = approved_snug_survey(ann, dee)
    expect cancel(dee, id) fails e and e.message == "Only this survey's adviser can do that."
    for guess in [id, "no-such-survey"] {
      seen = Seen.of(Sheet { ..sheet(ann, id), id: guess })
      expect bo.send(Server.surveys.cancel(seen, "Moved")) fails e
        and e.kind is :not_found
        and e.message == "That survey has been deleted, or isn't yours."
    }

    expect status(ann, id) is :approved
  })
}

test "a survey that has changed since its adviser saw it isn't canceled" {
  play(() => {
    (ann, dee) = ann_and_dee()
    id = approved_survey(ann, dee)
    stale = Server.surveys.cancel(Seen.of(sheet(ann, id)), "Moved")
    every_change().make(ann, id)
    expect ann.send(stale) fails e and e.code == "changed_elsewhere"
    expect status(ann, id) is :withdrawn
  })
}

test "nothing changes a canceled survey, not even a new standard or a restart" {
  play(() => {
    ((ann, dee), (_, bo_id)) = (ann_and_dee(), invited("bo"))
    id = approved_snug_survey(ann, dee)
    cancel(ann, id)
    (seen, past) = (Seen.of(sheet(ann, id)), entries(ann, id))

    why = "This survey has been canceled, so nothing can change it."
    expect ann.send(Server.measuring.record_reading(id, :roof_width, 7.52)) fails e
      and e.message == why
    new_notes = Edit.of(seen.value.contents.home, Home { address: "4 Elm Row", notes: "Slate" })
    expect ann.send(Server.measuring.update_home(id, new_notes)) fails e and e.message == why
    for change in Change.all { expect change.make(ann, id) fails e and e.message == why }

    expect submit(ann, id) fails e and e.message == why
    expect approve(dee, id) fails e and e.message == why
    expect send_back(dee, seen.value) fails e and e.message == why
    expect company.redraw(dee, seen) fails e and e.message == why
    expect hand_over(dee, seen.value, bo_id) fails e and e.message == why
    expect ann.send(Server.surveys.delete(seen)) fails e and e.message == why
    expect cancel(ann, id) fails e and e.message == why

    set_edge_clearance(dee, 0.6)
    expect company.redraw(dee, seen) fails e and e.message == why
    if each(false, true) { restart_server() }

    expect dee.send(Server.standards.current()).standard.edge_clearance == 0.6
    expect sheet(ann, id) == seen.value and entries(ann, id) == past
    expect ann.send(Server.surveys.list()).map(it => (it.status, it.certain)) == [(:canceled, 18)]
  })
}

test "a canceled survey's layout can't be changed, by its offer or by hand" {
  play(() => {
    (ann, dee) = ann_and_dee()
    id = survey_with_vent(ann)
    submit(ann, id)
    approve(dee, id)
    cancel(ann, id)
    why = "This survey has been canceled, so nothing can change it."
    expect take_offer(ann, sheet(ann, id)) fails e and e.message == why
    expect set_outline(ann, id, Outline { ..exact_outline, shift_up: 0.2 }) fails e
      and e.message == why
  })
}

test "a canceling and its reason are saved together, even if the server crashes" {
  play(() => {
    (ann, dee) = ann_and_dee()
    id = approved_snug_survey(ann, dee)
    canceling = Server.surveys.cancel(Seen.of(sheet(ann, id)), "Moved")
    _ = simulate(() => ann.post_call(canceling))
    expect (status(ann, id), entries(ann, id).size) is (:approved, 3) | (:canceled, 4)
    expect_kept(ann, id)
  })
}

// ## On the page

const notice = "This survey has been canceled, so it isn't approved, and can't be changed."

test "an adviser is warned, gives a reason, and keeps the drawing and its history" {
  play(() => {
    (ann, dee) = ann_and_dee()
    address = "/surveys/{approved_snug_survey(ann, dee)}"
    van = ann.open_tab(address)
    van.click("More")
    expect not van.is_visible("Delete survey")
    van.click("Cancel survey")
    expect van.has_text(css("dialog"), "This is final.")
    van.type("Reason", "Customer moved house")
    van.set_network(each(:ok, :lost_reply(1)))
    van.click("Cancel survey")
    let_retries_finish()

    for tab in [van, dee.open_tab(address)] {
      expect tab.is_visible("Canceled") and tab.texts(css(".alert")) == [notice]
      expect counts(tab) == "18 certain, 0 doubtful"
      tab.click("History")
      expect tab.texts(css(".history p")) == [
        "ann canceled it",
        "“Customer moved house”",
        "dee approved it",
        "ann sent it for review",
        "ann started the survey",
        "Roof width: 7.5–7.55 m",
        "Slope length: 5.8 m",
      ]
    }
  })
}

test "a reason isn't blank, and has up to 1,000 characters" {
  play(() => {
    (ann, dee) = ann_and_dee()
    id = approved_snug_survey(ann, dee)
    tab = ann.open_tab("/surveys/{id}")
    tab.click("More")
    tab.click("Cancel survey")
    tab.type("Reason", each(" ".repeat(3), "x".repeat(1_001)))
    tab.click("Cancel survey")
    expect tab.is_visible("Give a reason, in up to 1,000 characters.")
    expect status(ann, id) is :approved

    longest = "🏠".repeat(1_000)
    tab.type("Reason", longest)
    tab.click("Cancel survey")
    expect entries(ann, id)[0].details == ["“{longest}”"]
  })
}

test "an adviser whose survey changes as they give their reason is stopped once" {
  play(() => {
    (ann, dee) = ann_and_dee()
    id = approved_survey(ann, dee)
    tab = ann.open_tab("/surveys/{id}")
    tab.click("More")
    tab.click("Cancel survey")
    tab.type("Reason", "Moved")
    Change.reading.make(ann, id)
    let_pages_catch_up()
    tab.click("Cancel survey")
    expect tab.has_text(css("dialog"), "has changed since") and status(ann, id) is :withdrawn
    tab.click("Cancel survey")
    expect status(ann, id) is :canceled
  })
}

test "canceling isn't offered to a designer, or for a survey that was never approved" {
  play(() => {
    (ann, dee) = ann_and_dee()
    office = dee.open_tab("/surveys/{approved_survey(ann, dee)}")
    office.click("More")
    expect office.texts(css("[role=menuitem]")) == ["Hand over", "Print"]
    van = ann.open_tab("/surveys/{start_survey(ann)}")
    van.click("More")
    expect van.texts(css("[role=menuitem]")) == ["Edit address and notes", "Print", "Delete survey"]
  })
}

test "a canceled survey asks for no measurement, and offers no change" {
  play(() => {
    (ann, dee) = ann_and_dee()
    id = approved_survey(ann, dee)
    next_door = Footprint { ..rough_chimney, across: exactly(20) }
    ann.send(Server.measuring.add_obstacle(id, :vent, from_left, next_door))
    cancel(ann, id)
    set_edge_clearance(dee, 0.6)

    for tab in [ann.open_tab("/surveys/{id}"), dee.open_tab("/surveys/{id}")] {
      expect counts(tab) == "13 certain, 4 doubtful"
      expect tab.count(css(".measure-next, .stakes, .settled, .asked, .at-stake, input")) == 0
      expect tab.is_visible("Vent 2 is beyond the edge of the roof.")
      expect tab.texts(css(".old-standard p")) == ["This is drawn with an older panel standard."]
      expect tab.count(css(".alert button, .cards button, .add-obstacle")) == 0
      expect tab.count(css("main > header button")) == 1
      tab.click("More")
      expect tab.texts(css("[role=menuitem]")) == ["Print"]
    }
  })
}

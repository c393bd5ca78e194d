// An adviser cancels a survey on the page, and it's then only there to be read.
import test_tabs { css }
import server/scenarios
import ../share/examples { rough_chimney }
import ../share/lengths { exactly }
import ../share/roof { Footprint }
import ./company {
  Change, ann_and_dee, approved_snug_survey, approved_survey, cancel, entries, from_left,
  set_edge_clearance, start_survey, status,
}
import ./main { play }
import ./measuring
import ./page { counts, let_pages_catch_up, let_retries_finish }

with scenarios, test_tabs

const notice = "This survey has been canceled, so it isn't approved, and can't be changed."

test "an adviser is warned, gives a reason, and keeps the drawing and its history" {
  play(() => {
    (ann, dee) = ann_and_dee()
    address = "/surveys/{approved_snug_survey(ann, dee)}"
    van = ann.open_tab(address)
    van.click("More")
    expect not van.is_visible("Delete survey")
    van.click("Cancel survey")
    expect van.has_text(css("dialog"), "This is final.")
    van.type("Reason", "Customer moved house")
    van.set_network(each(:ok, :lost_reply(1)))
    van.click("Cancel survey")
    let_retries_finish()

    for tab in [van, dee.open_tab(address)] {
      expect tab.is_visible("Canceled") and tab.texts(css(".alert")) == [notice]
      expect counts(tab) == "18 certain, 0 doubtful"
      tab.click("History")
      expect tab.texts(css(".history p")) == [
        "ann canceled it",
        "“Customer moved house”",
        "dee approved it",
        "ann sent it for review",
        "ann started the survey",
        "Roof width: 7.5–7.55 m",
        "Slope length: 5.8 m",
      ]
    }
  })
}

test "a reason isn't blank, and has up to 1,000 characters" {
  play(() => {
    (ann, dee) = ann_and_dee()
    id = approved_snug_survey(ann, dee)
    tab = ann.open_tab("/surveys/{id}")
    tab.click("More")
    tab.click("Cancel survey")
    tab.type("Reason", each(" ".repeat(3), "x".repeat(1_001)))
    tab.click("Cancel survey")
    expect tab.is_visible("Give a reason, in up to 1,000 characters.")
    expect status(ann, id) is :approved

    longest = "🏠".repeat(1_000)
    tab.type("Reason", longest)
    tab.click("Cancel survey")
    expect entries(ann, id)[0].details == ["“{longest}”"]
  })
}

test "an adviser whose survey changes as they give their reason is stopped once" {
  play(() => {
    (ann, dee) = ann_and_dee()
    id = approved_survey(ann, dee)
    tab = ann.open_tab("/surveys/{id}")
    tab.click("More")
    tab.click("Cancel survey")
    tab.type("Reason", "Moved")
    Change.reading.make(ann, id)
    let_pages_catch_up()
    tab.click("Cancel survey")
    expect tab.has_text(css("dialog"), "has changed since") and status(ann, id) is :withdrawn
    tab.click("Cancel survey")
    expect status(ann, id) is :canceled
  })
}

test "canceling isn't offered to a designer, or for a survey that was never approved" {
  play(() => {
    (ann, dee) = ann_and_dee()
    office = dee.open_tab("/surveys/{approved_survey(ann, dee)}")
    office.click("More")
    expect office.texts(css("[role=menuitem]")) == ["Hand over", "Print"]
    van = ann.open_tab("/surveys/{start_survey(ann)}")
    van.click("More")
    expect van.texts(css("[role=menuitem]")) == ["Edit address and notes", "Print", "Delete survey"]
  })
}

test "a canceled survey asks for no measurement, and offers no change" {
  play(() => {
    (ann, dee) = ann_and_dee()
    id = approved_survey(ann, dee)
    next_door = Footprint { ..rough_chimney, across: exactly(20) }
    ann.send(Server.measuring.add_obstacle(id, :vent, from_left, next_door))
    cancel(ann, id)
    set_edge_clearance(dee, 0.6)

    for tab in [ann.open_tab("/surveys/{id}"), dee.open_tab("/surveys/{id}")] {
      expect counts(tab) == "13 certain, 4 doubtful"
      expect tab.count(css(".measure-next, .stakes, .settled, .asked, .at-stake, input")) == 0
      expect tab.is_visible("Vent 2 is beyond the edge of the roof.")
      expect tab.texts(css(".old-standard p")) == ["This is drawn with an older panel standard."]
      expect tab.count(css(".alert button, .cards button, .add-obstacle")) == 0
      expect tab.count(css("main > header button")) == 1
      tab.click("More")
      expect tab.texts(css("[role=menuitem]")) == ["Print"]
    }
  })
}

test "a canceled survey's printed sheet says so" {
  play(() => {
    (ann, dee) = ann_and_dee()
    id = approved_snug_survey(ann, dee)
    cancel(ann, id)
    tab = ann.open_tab("/surveys/{id}")
    tab.set_printing(true)
    expect tab.is_visible("Canceled") and tab.is_visible(notice)
  })
}

test "a canceled survey comes last in each list, and counts in no total" {
  play(() => {
    (ann, dee) = ann_and_dee()
    cancel(ann, approved_snug_survey(ann, dee))
    for tab in [ann.open_tab("/"), dee.open_tab("/")] {
      expect tab.texts(css(".stats dd")) == ["0", "0", "0", "0"]
    }

    _ = start_survey(ann, "1 Ash Way")
    _ = approved_survey(ann, dee, "2 Ash Way")
    cancel(ann, approved_survey(ann, dee, "3 Ash Way"))
    (van, office) = (ann.open_tab("/"), dee.open_tab("/"))
    expect van.texts(css(".row-link")) == ["2 Ash Way", "1 Ash Way", "3 Ash Way", "4 Elm Row"]
    expect office.texts(css(".row-link")) == ["1 Ash Way", "2 Ash Way", "3 Ash Way", "4 Elm Row"]
    for tab in [van, office] { expect tab.texts(css(".stats dd")) == ["1", "0", "1", "13"] }
  })
}

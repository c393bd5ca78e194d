// An adviser sends a survey for review, and a designer approves what they saw, or sends it back.
import calls { Edit }
import test_tabs { BrowserTab, css }
import server/scenarios { becomes_true }
import ../share/examples { rough_outline }
import ../share/lengths { Range }
import ../share/roof { Outline }
import ./company {
  Change, ann_and_dee, approve, every_change, send_back, sheet, start_survey, status, submit,
  survey_with_chimney,
}
import ./main { play }
import ./measuring
import ./page { catch_up_time, counts, let_pages_catch_up, let_retries_finish }
import ./people { invited }

with scenarios, test_tabs

// ## On the server

test "each step is refused for the wrong person, and at the wrong time" {
  play(() => {
    (ann, dee) = ann_and_dee()
    id = survey_with_chimney(ann)
    expect approve(dee, id) fails e
      and e.message == "This survey is with its adviser, and not in review."
    expect send_back(dee, sheet(dee, id)) fails e and e.kind is :forbidden
    expect submit(dee, id) fails e and e.message == "Only this survey's adviser can do that."
    submit(ann, id)
    expect submit(ann, id) fails e and e.message == "This survey is already in review."
    expect approve(ann, id) fails e and e.message == "Only a designer can do that."
    expect send_back(ann, sheet(ann, id)) fails e and e.kind is :forbidden
    approve(dee, id)
    expect approve(dee, id) fails e and e.message == "This survey is already approved."
    expect submit(ann, id) fails e and e.message == "This survey is already approved."

    own = survey_with_chimney(dee)
    submit(dee, own)
    expect approve(dee, own) fails e
      and e.message == "Another designer has to review your own survey."
    expect send_back(dee, sheet(dee, own)) fails e
      and e.message == "Another designer has to review your own survey."
  })
}

test "a survey that has changed since the designer saw it isn't approved or sent back" {
  play(() => {
    (ann, dee) = ann_and_dee()
    id = survey_with_chimney(ann)
    submit(ann, id)
    seen = Seen.of(sheet(dee, id))
    every_change().make(ann, id)
    expect dee.send(Server.reviews.approve(seen)) fails e and e.code == "changed_elsewhere"
    expect send_back(dee, seen.value) fails e and e.code == "changed_elsewhere"
    expect status(ann, id) is :in_review
  })
}

test "a designer has to look again even if a change has been undone" {
  play(() => {
    (ann, dee) = ann_and_dee()
    id = survey_with_chimney(ann)
    submit(ann, id)
    seen = Seen.of(sheet(dee, id))
    wider = Outline { ..rough_outline, width: Range(8, 9) }
    _ = ann.send(Server.measuring.update_outline(id, Edit.of(rough_outline, wider)))
    _ = ann.send(Server.measuring.update_outline(id, Edit.of(wider, rough_outline)))
    expect dee.send(Server.reviews.approve(seen)) fails e and e.code == "changed_elsewhere"
  })
}

test "a late approval doesn't override another designer's sending back" {
  play(() => {
    ((ann, dee), (eve, _)) = (ann_and_dee(), invited("eve", :designer))
    id = survey_with_chimney(ann)
    submit(ann, id)
    seen = Seen.of(sheet(dee, id))
    send_back(eve, seen.value)
    submit(ann, id)
    expect dee.send(Server.reviews.approve(seen)) fails e and e.code == "changed_elsewhere"
  })
}

// ## On the page

fn soon_shows(tab: BrowserTab, text: Str) -> Bool {
  becomes_true(catch_up_time, () => tab.has_text(css("body"), text))
}

test "a survey is sent back, approved, and then loses its approval" {
  play(() => {
    (ann, dee) = ann_and_dee()
    address = "/surveys/{survey_with_chimney(ann)}"
    (van, office) = (ann.open_tab(address), dee.open_tab(address))
    expect not office.is_visible("Approve") and not office.is_visible("Send for review")
    van.click("Send for review")
    expect soon_shows(office, "In review") and not van.is_visible("Approve")

    office.click("Send back")
    office.type("What's needed?", " ")
    office.click("Send")
    expect office.is_visible("Say what's needed, in up to 1,000 characters.")
    office.type("What's needed?", "Any vents?")
    office.click("Send")
    expect soon_shows(van, "dee sent this back: “Any vents?”")

    van.click("Send for review")
    expect soon_shows(office, "At the last review, dee asked: “Any vents?”")
    office.click("Approve")
    expect office.is_visible("Approve 13 certain panels?")
      and soon_shows(office, "leaves out 4 doubtful")
    office.click("Approve anyway")
    expect soon_shows(van, "dee approved this drawing")

    van.type("Tape reading", "7.6")
    van.click("Save reading")
    expect van.is_visible("Approval withdrawn") and van.is_visible("Send for review")
    expect soon_shows(office, "This survey has changed since dee approved it")
  })
}

test "a designer whose screen changes under them is stopped once" {
  play(() => {
    (ann, dee) = ann_and_dee()
    id = start_survey(ann)
    submit(ann, id)
    office = dee.open_tab("/surveys/{id}")
    is_confirming = each(true, false)
    if is_confirming { office.click("Approve") }
    Change.reading.make(ann, id)
    let_pages_catch_up()
    office.click(if is_confirming { "Approve anyway" } else { "Approve" })
    expect soon_shows(office, "has changed since") and status(dee, id) is :in_review

    expect counts(office) == "18 certain, 0 doubtful"
    office.click("Approve")
    expect status(dee, id) is :approved
  })
}

test "an approval that's late, or is sent again, doesn't cover a change that was made meanwhile" {
  play(() => {
    (ann, dee) = ann_and_dee()
    id = start_survey(ann)
    submit(ann, id)
    office = dee.open_tab("/surveys/{id}")
    office.click("Approve")
    is_late = each(true, false)
    office.set_network(if is_late { :late_request(5s) } else { :lost_reply(1) })
    office.click("Approve anyway")
    Change.reading.make(ann, id)
    let_retries_finish()
    expect office.is_visible(if is_late { "In review" } else { "Approval withdrawn" })
  })
}

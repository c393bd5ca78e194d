// An adviser and a designer take a survey through its review, each on their own screen.
import test_tabs { BrowserTab, css }
import server/scenarios { becomes_true }
import ./company {
  Change, ann_and_dee, approved_survey, start_survey, status, submit, survey_with_chimney,
}
import ./main { play }
import ./page { catch_up_time, counts, let_pages_catch_up, let_retries_finish }

with scenarios, test_tabs

fn soon_shows(tab: BrowserTab, text: Str) -> Bool {
  becomes_true(catch_up_time, () => tab.has_text(css("body"), text))
}

test "a survey is sent back, approved, and then loses its approval" {
  play(() => {
    (ann, dee) = ann_and_dee()
    address = "/surveys/{survey_with_chimney(ann)}"
    (van, office) = (ann.open_tab(address), dee.open_tab(address))
    expect not office.is_visible("Approve") and not office.is_visible("Send for review")
    van.click("Send for review")
    expect soon_shows(office, "In review") and not van.is_visible("Approve")

    office.click("Send back")
    office.type("What's needed?", " ")
    office.click("Send")
    expect office.is_visible("Say what's needed, in up to 1,000 characters.")
    office.type("What's needed?", "Any vents?")
    office.click("Send")
    expect soon_shows(van, "dee sent this back: “Any vents?”")

    van.click("Send for review")
    expect soon_shows(office, "At the last review, dee asked: “Any vents?”")
    office.click("Approve")
    expect office.is_visible("Approve 13 certain panels?")
      and soon_shows(office, "leaves out 4 doubtful")
    office.click("Approve anyway")
    expect soon_shows(van, "dee approved this drawing")

    van.type("Tape reading", "7.6")
    van.click("Save reading")
    expect van.is_visible("Approval withdrawn") and van.is_visible("Send for review")
    expect soon_shows(office, "This survey has changed since dee approved it")
  })
}

test "a designer whose screen changes under them is stopped once" {
  play(() => {
    (ann, dee) = ann_and_dee()
    id = start_survey(ann)
    submit(ann, id)
    office = dee.open_tab("/surveys/{id}")
    is_confirming = each(true, false)
    if is_confirming { office.click("Approve") }
    Change.reading.make(ann, id)
    let_pages_catch_up()
    office.click(if is_confirming { "Approve anyway" } else { "Approve" })
    expect soon_shows(office, "has changed since") and status(dee, id) is :in_review

    expect counts(office) == "18 certain, 0 doubtful"
    office.click("Approve")
    expect status(dee, id) is :approved
  })
}

test "an approval that's late, or is sent again, doesn't cover a change that was made meanwhile" {
  play(() => {
    (ann, dee) = ann_and_dee()
    id = start_survey(ann)
    submit(ann, id)
    office = dee.open_tab("/surveys/{id}")
    office.click("Approve")
    is_late = each(true, false)
    office.set_network(if is_late { :late_request(5s) } else { :lost_reply(1) })
    office.click("Approve anyway")
    Change.reading.make(ann, id)
    let_retries_finish()
    expect office.is_visible(if is_late { "In review" } else { "Approval withdrawn" })
  })
}

test "the list counts the surveys at each stage, and only the panels that are still approved" {
  play(() => {
    (ann, dee) = ann_and_dee()
    _ = start_survey(ann, "1 Ash Way")
    _ = start_survey(ann, "2 Ash Way")
    submit(ann, start_survey(ann, "3 Ash Way"))
    _ = approved_survey(ann, dee, "4 Ash Way")
    _ = approved_survey(ann, dee, "5 Ash Way")
    Change.reading.make(ann, approved_survey(ann, dee, "6 Ash Way"))

    tab = dee.open_tab("/")
    expect tab.texts(css(".stats dd")) == ["3", "1", "2", "26"]
    expect tab.texts(css("tbody .badge"))
      == ["In review", "Approval withdrawn", "Surveying", "Surveying", "Approved", "Approved"]
    expect tab.texts(css(".row-link")).map(it => Text(it[..1])) == ["3", "6", "2", "1", "5", "4"]
  })
}

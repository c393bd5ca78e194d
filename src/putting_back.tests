// The list of removed obstacles, on the page. The numbers are the owner's own cases.
import test_tabs { BrowserTab, css }
import server/scenarios { kill, start, wait }
import ../share/examples { exact_outline }
import ../share/roof { Outline }
import ./company {
  add_vents, ann_and_dee, approve, cancel, entries, put_back, remove, restart_server, set_outline,
  start_survey, submit, survey_with_chimney, survey_with_vent,
}
import ./main { play }
import ./measuring
import ./page { counts, let_pages_catch_up, let_retries_finish, offered }

with scenarios, test_tabs

fn listed(tab: BrowserTab) -> List<Text> { tab.texts(css(".removals h3")) }

fn on_roof(tab: BrowserTab) -> List<Text> { tab.texts(css("[role=tabpanel] > .cards h3"))[1..] }

fn click_remove(tab: BrowserTab, name: Str) {
  tab.click("Remove {name}")
  tab.click("Remove")
}

test "a removed vent is listed, counts for nothing, and is put back with one press" {
  play(() => {
    (ann, _) = ann_and_dee()
    tab = ann.open_tab("/surveys/{survey_with_vent(ann)}")
    offer = "portrait (0.2, 0.2) has 17 certain panels, against 14 now."
    expect counts(tab) == "14 certain, 0 doubtful" and offered(tab) == offer
    expect not tab.is_visible("Removed")

    click_remove(tab, "Vent 1")
    restart_server()
    tab.reload()
    expect counts(tab) == "18 certain, 0 doubtful" and offered(tab) == ""
    expect tab.count(css(".obstacle")) == 0 and tab.is_visible("Removed")
    expect listed(tab) == ["Vent 1"]
    expect tab.texts(css(".removals dd")) == ["2.6 m", "2 m", "0.1 m", "0.1 m"]

    tab.click("Put back Vent 1")
    expect counts(tab) == "14 certain, 0 doubtful" and offered(tab) == offer
    expect on_roof(tab) == ["Vent 2"] and not tab.is_visible("Removed")
    tab.click("History")
    expect tab.texts(css(".history .note"))[..2] == [
      "Put back Vent 1 as Vent 2: distance from the side 2.6 m, distance from the eaves 2 m, width 0.1 m, depth 0.1 m",
      "Removed Vent 1",
    ]
  })
}

test "a chimney keeps its reading, and isn't printed while it's on the list" {
  play(() => {
    (ann, _) = ann_and_dee()
    id = survey_with_chimney(ann)
    ann.send(Server.measuring.record_reading(id, :obstacle(1, :across), 1.9))
    tab = ann.open_tab("/surveys/{id}")
    expect counts(tab) == "14 certain, 3 doubtful"

    click_remove(tab, "Chimney 1")
    lengths: List<Text> = ["1.9 m", "2.4–2.6 m", "0.5–0.6 m", "0.5 m"]
    expect counts(tab) == "15 certain, 3 doubtful" and tab.texts(css(".removals dd")) == lengths
    tab.set_printing(true)
    expect tab.is_visible("Roof") and not tab.is_visible("Removed") and listed(tab) == []
    tab.set_printing(false)

    tab.click("Put back Chimney 1")
    expect counts(tab) == "14 certain, 3 doubtful" and on_roof(tab) == ["Chimney 2"]
    expect tab.texts(css(".measurements dd"))[6..] == lengths
  })
}

test "a chimney that had a panel at stake isn't asked about while it's on the list" {
  play(() => {
    (ann, _) = ann_and_dee()
    tab = ann.open_tab("/surveys/{survey_with_chimney(ann)}")
    expect tab.has_text(css("aside"), "Chimney 1")
    click_remove(tab, "Chimney 1")
    expect tab.has_text(css("aside"), "Roof width") and not tab.has_text(css("aside"), "Chimney")
  })
}

test "a designer sees the list with no button, and so does the adviser of a canceled survey" {
  play(() => {
    (ann, dee) = ann_and_dee()
    id = survey_with_vent(ann)
    remove(ann, id, 1)
    submit(ann, id)
    approve(dee, id)
    (van, office) = (ann.open_tab("/surveys/{id}"), dee.open_tab("/surveys/{id}"))
    expect listed(office) == ["Vent 1"] and office.count(css(".removals button")) == 0

    if each(false, true) {
      cancel(ann, id)
      let_pages_catch_up()
      expect listed(van) == ["Vent 1"] and van.count(css(".removals button")) == 0
    } else {
      van.click("Put back Vent 1")
      expect counts(van) == "14 certain, 0 doubtful" and van.is_visible("Approval withdrawn")
    }
  })
}

test "pressing on two screens puts back one vent, and the slower screen is told why" {
  play(() => {
    (ann, _) = ann_and_dee()
    id = survey_with_vent(ann)
    remove(ann, id, 1)
    (phone, laptop) = (ann.open_tab("/surveys/{id}"), ann.open_tab("/surveys/{id}"))
    phone.set_network(:late_request(5s))
    phone.click("Put back Vent 1")
    laptop.click("Put back Vent 1")
    expect test_tabs.becomes_true(30s, () => phone.has_text(css("body"), "no longer on the list"))
    wait(30s)
    for tab in [phone, laptop] { expect on_roof(tab) == ["Vent 2"] and listed(tab) == [] }
    expect entries(ann, id).map(it => it.certain) == [14, 18, 14, 18]

    click_remove(laptop, "Vent 2")
    laptop.click("Put back Vent 2")
    expect on_roof(laptop) == ["Vent 3"]
  })
}

test "trying again after a lost reply puts back one vent" {
  play(() => {
    (ann, _) = ann_and_dee()
    id = survey_with_vent(ann)
    remove(ann, id, 1)
    tab = ann.open_tab("/surveys/{id}")
    tab.set_network(:lost_reply(1))
    tab.click("Put back Vent 1")
    let_retries_finish()
    expect on_roof(tab) == ["Vent 2"] and not tab.has_text(css("body"), "no longer on the list")
    expect put_back(ann, id, 1) fails e and e.message.contains("no longer on the list")
    expect entries(ann, id).map(it => it.certain) == [14, 18, 14, 18]
  })
}

test "the list has the last five, and says why none goes back on a full roof" {
  play(() => {
    (ann, _) = ann_and_dee()
    id = start_survey(ann)
    add_vents(ann, id, 20)
    for number in 1..=6 { remove(ann, id, number) }
    tab = ann.open_tab("/surveys/{id}")
    expect listed(tab) == ["Vent 6", "Vent 5", "Vent 4", "Vent 3", "Vent 2"]
    tab.click("Put back Vent 4")
    expect on_roof(tab).last() == "Vent 21"

    add_vents(ann, id, 5)
    let_pages_catch_up()
    tab.click("Put back Vent 6")
    expect tab.has_text(css("[role=alert]"), "A roof can have up to 20 chimneys and vents.")
    expect listed(tab) == ["Vent 6", "Vent 5", "Vent 3", "Vent 2"] and on_roof(tab).size == 20
  })
}

test "the list says when a vent was measured from the other corner" {
  play(() => {
    (ann, _) = ann_and_dee()
    id = survey_with_vent(ann)
    remove(ann, id, 1)
    tab = ann.open_tab("/surveys/{id}")
    warning = "Measured from the left edge, before the starting corner changed."
    expect not tab.is_visible(warning)

    set_outline(ann, id, Outline { ..exact_outline, corner: :right })
    let_pages_catch_up()
    expect tab.is_visible(warning)
    tab.click("Put back Vent 1")
    expect tab.has_text(css("[role=alert]"), "Vent 1 can't be put back") and on_roof(tab) == []
  })
}

// The last five obstacles that were removed are listed, and the survey's adviser can put them back.
import calls { Seen }
import tasks
import test_tabs { BrowserTab, css }
import server/scenarios { TestClient, wait }
import ../share/examples { exact_outline, rough_chimney, small_vent }
import ../share/lengths { exactly }
import ../share/roof { Footprint, Obstacle, Outline }
import ./company {
  add_vents, ann_and_dee, approve, cancel, entries, hand_over, put_back, race, remove,
  restart_server, set_edge_clearance, set_outline, sheet, start_survey, status, submit,
  survey_with_chimney, survey_with_vent,
}
import ./main { play }
import ./measuring
import ./page { counts, let_pages_catch_up, let_retries_finish, offered }
import ./people { invited }
import ./reviews
import ./survey { Removal }
import ./surveys

with scenarios, test_tabs

// ## On the server

const first_vent = Obstacle { number: 1, kind: :vent, footprint: small_vent }

fn listed_numbers(client: TestClient, id: Str) -> List<Int> {
  client.send(Server.surveys.get(id)).removals.map(it => it.obstacle.number)
}

test "a removal is listed once, and outlasts a redraw, a handover and a restart" {
  play(() => {
    ((ann, dee), (bo, bo_id)) = (ann_and_dee(), invited("bo"))
    id = survey_with_vent(ann)
    expect listed_numbers(ann, id) == []
    for _ in 0..2 {
      ann.send(Server.measuring.remove_obstacle(id, Seen.of(first_vent)))
    }

    set_edge_clearance(dee, 0.7)
    hand_over(dee, sheet(dee, id), bo_id)
    restart_server()
    expect bo.send(Server.surveys.get(id)).removals
      == [Removal { obstacle: first_vent, corner: :left }]
  })
}

test "the last five removals are listed, newest first" {
  play(() => {
    (ann, _) = ann_and_dee()
    id = start_survey(ann)
    add_vents(ann, id, 7)
    for number in [3, 7, 1, 4, 2] { remove(ann, id, number) }
    expect listed_numbers(ann, id) == [2, 4, 1, 7, 3]
    remove(ann, id, 6)
    expect listed_numbers(ann, id) == [6, 2, 4, 1, 7]
  })
}

fn numbers_on_roof(client: TestClient, id: Str) -> List<Int> {
  sheet(client, id).contents.roof.obstacles.map(it => it.number)
}

// Has `client` try to put an obstacle back, checks that nothing changed, and returns why not.
fn refusal(client: TestClient, adviser: TestClient, id: Str, number: Int) -> Text {
  before = (adviser.send(Server.surveys.get(id)), entries(adviser, id))
  put_back(client, id, number) catch e {
    expect (adviser.send(Server.surveys.get(id)), entries(adviser, id)) == before
    return e.message
  }

  panic("it was put back")
}

test "what's put back has its kind, its ranges and its readings, and the next number" {
  play(() => {
    (ann, _) = ann_and_dee()
    id = survey_with_chimney(ann)
    ann.send(Server.measuring.record_reading(id, :obstacle(1, :across), 1.9))
    remove(ann, id, 1)
    put_back(ann, id, 1)
    footprint = Footprint { ..rough_chimney, across: exactly(1.9) }
    expect sheet(ann, id).contents.roof.obstacles
      == [Obstacle { number: 2, kind: :chimney, footprint }]
    expect listed_numbers(ann, id) == []
    expect entries(ann, id)[0].details == [
      "Put back Chimney 1 as Chimney 2: distance from the side 1.9 m, distance from the eaves 2.4–2.6 m, width 0.5–0.6 m, depth 0.5 m",
    ]
  })
}

test "changes that were made since the removal stay" {
  play(() => {
    (ann, _) = ann_and_dee()
    id = survey_with_vent(ann)
    remove(ann, id, 1)
    outline = Outline { ..exact_outline, width: exactly(7.5), shift_up: 0.2 }
    set_outline(ann, id, outline)
    put_back(ann, id, 1)
    expect sheet(ann, id).contents.roof.outline == outline
    expect entries(ann, id)[..2].map(it => it.certain) == [16, 18]
  })
}

test "only its adviser puts one back, which withdraws an approval, and not once it's canceled" {
  play(() => {
    ((ann, dee), (bo, _)) = (ann_and_dee(), invited("bo"))
    id = survey_with_vent(ann)
    remove(ann, id, 1)
    submit(ann, id)
    approve(dee, id)
    expect listed_numbers(dee, id) == [1]
    expect refusal(dee, ann, id, 1) == "Only this survey's adviser can do that."
    expect put_back(bo, "no-such-survey", 1) fails e and e.message == refusal(bo, ann, id, 1)

    if each(false, true) {
      cancel(ann, id)
      expect refusal(ann, ann, id, 1) == "This survey has been canceled, so nothing can change it."
      expect listed_numbers(ann, id) == [1]
    } else {
      put_back(ann, id, 1)
      expect status(ann, id) is :withdrawn
      expect entries(ann, id)[..2].map(it => (it.event, it.certain))
        == [(:withdrawn, 14), (:approved, 18)]
    }
  })
}

test "one that was pushed off is gone for good, and none goes back on a full roof" {
  play(() => {
    (ann, _) = ann_and_dee()
    id = start_survey(ann)
    add_vents(ann, id, 20)
    for number in 1..=6 { remove(ann, id, number) }
    expect listed_numbers(ann, id) == [6, 5, 4, 3, 2]
    put_back(ann, id, 4)
    expect listed_numbers(ann, id) == [6, 5, 3, 2] and numbers_on_roof(ann, id).last() == 21
    for number in [1, 4, 7, 21, 22, 0] {
      expect refusal(ann, ann, id, number).contains("no longer on the list")
    }

    add_vents(ann, id, 5)
    expect refusal(ann, ann, id, 6) == "A roof can have up to 20 chimneys and vents."
    remove(ann, id, 7)
    put_back(ann, id, 6)
    expect listed_numbers(ann, id) == [7, 5, 3, 2] and numbers_on_roof(ann, id).last() == 27
  })
}

test "one is only put back while the roof starts at the corner that it was measured from" {
  play(() => {
    (ann, _) = ann_and_dee()
    (left, right) = (exact_outline, Outline { ..exact_outline, corner: :right })
    (first, other) = each((left, right), (right, left))
    id = survey_with_vent(ann, first)
    remove(ann, id, 1)
    set_outline(ann, id, other)
    expect refusal(ann, ann, id, 1)
      == "Vent 1 can't be put back, since it was measured from the {first.corner.name} edge and the starting corner has changed."

    set_outline(ann, id, first)
    put_back(ann, id, 1)
    expect numbers_on_roof(ann, id) == [2]
  })
}

test "of three calls at once to put back the same vent, just one is saved" {
  play(() => {
    (ann, _) = ann_and_dee()
    id = survey_with_vent(ann)
    remove(ann, id, 1)
    simulate(only: [], () => {
      replies = tasks.map_index(3, _ => ann.post_call(Server.measuring.put_back(id, 1)))
      expect replies.count(reply => reply.contains("no longer on the list")) == 2
      expect numbers_on_roof(ann, id) == [2]
        and entries(ann, id).map(it => it.certain) == [14, 18, 14, 18]
    })
  })
}

test "an approval that races with putting back never covers the roof with the vent" {
  play(() => {
    (ann, dee) = ann_and_dee()
    id = survey_with_vent(ann)
    remove(ann, id, 1)
    submit(ann, id)
    seen = Seen.of(sheet(dee, id))
    race((dee, Server.reviews.approve(seen)), (ann, Server.measuring.put_back(id, 1)), _ => {
      expect numbers_on_roof(ann, id) == [2] and status(ann, id) is :withdrawn | :in_review
    })
  })
}

// ## On the page, with the owner's own numbers

fn listed_names(tab: BrowserTab) -> List<Text> { tab.texts(css(".removals h3")) }

fn names_on_roof(tab: BrowserTab) -> List<Text> {
  tab.texts(css("[role=tabpanel] > .cards h3"))[1..]
}

fn click_remove(tab: BrowserTab, name: Str) {
  tab.click("Remove {name}")
  tab.click("Remove")
}

test "a removed vent is listed, counts for nothing, and is put back with one press" {
  play(() => {
    (ann, _) = ann_and_dee()
    tab = ann.open_tab("/surveys/{survey_with_vent(ann)}")
    offer = "portrait (0.2, 0.2) has 17 certain panels, against 14 now."
    expect counts(tab) == "14 certain, 0 doubtful" and offered(tab) == offer
    expect not tab.is_visible("Removed")

    click_remove(tab, "Vent 1")
    restart_server()
    tab.reload()
    expect counts(tab) == "18 certain, 0 doubtful" and offered(tab) == ""
    expect tab.count(css(".obstacle")) == 0 and tab.is_visible("Removed")
    expect listed_names(tab) == ["Vent 1"]
    expect tab.texts(css(".removals dd")) == ["2.6 m", "2 m", "0.1 m", "0.1 m"]

    tab.click("Put back Vent 1")
    expect counts(tab) == "14 certain, 0 doubtful" and offered(tab) == offer
    expect names_on_roof(tab) == ["Vent 2"] and not tab.is_visible("Removed")
    tab.click("History")
    expect tab.texts(css(".history .note"))[..2] == [
      "Put back Vent 1 as Vent 2: distance from the side 2.6 m, distance from the eaves 2 m, width 0.1 m, depth 0.1 m",
      "Removed Vent 1",
    ]
  })
}

test "a chimney keeps its reading, and isn't printed while it's on the list" {
  play(() => {
    (ann, _) = ann_and_dee()
    id = survey_with_chimney(ann)
    ann.send(Server.measuring.record_reading(id, :obstacle(1, :across), 1.9))
    tab = ann.open_tab("/surveys/{id}")
    expect counts(tab) == "14 certain, 3 doubtful"

    click_remove(tab, "Chimney 1")
    lengths: List<Text> = ["1.9 m", "2.4–2.6 m", "0.5–0.6 m", "0.5 m"]
    expect counts(tab) == "15 certain, 3 doubtful" and tab.texts(css(".removals dd")) == lengths
    tab.set_printing(true)
    expect tab.is_visible("Roof") and not tab.is_visible("Removed") and listed_names(tab) == []
    tab.set_printing(false)

    tab.click("Put back Chimney 1")
    expect counts(tab) == "14 certain, 3 doubtful" and names_on_roof(tab) == ["Chimney 2"]
    expect tab.texts(css(".measurements dd"))[6..] == lengths
  })
}

test "a chimney that had a panel at stake isn't asked about while it's on the list" {
  play(() => {
    (ann, _) = ann_and_dee()
    tab = ann.open_tab("/surveys/{survey_with_chimney(ann)}")
    expect tab.has_text(css("aside"), "Chimney 1")
    click_remove(tab, "Chimney 1")
    expect tab.has_text(css("aside"), "Roof width") and not tab.has_text(css("aside"), "Chimney")
  })
}

test "a designer sees the list with no button, and so does the adviser of a canceled survey" {
  play(() => {
    (ann, dee) = ann_and_dee()
    id = survey_with_vent(ann)
    remove(ann, id, 1)
    submit(ann, id)
    approve(dee, id)
    (van, office) = (ann.open_tab("/surveys/{id}"), dee.open_tab("/surveys/{id}"))
    expect listed_names(office) == ["Vent 1"] and office.count(css(".removals button")) == 0

    if each(false, true) {
      cancel(ann, id)
      let_pages_catch_up()
      expect listed_names(van) == ["Vent 1"] and van.count(css(".removals button")) == 0
    } else {
      van.click("Put back Vent 1")
      expect counts(van) == "14 certain, 0 doubtful" and van.is_visible("Approval withdrawn")
    }
  })
}

test "pressing on two screens puts back one vent, and the slower screen is told why" {
  play(() => {
    (ann, _) = ann_and_dee()
    id = survey_with_vent(ann)
    remove(ann, id, 1)
    (phone, laptop) = (ann.open_tab("/surveys/{id}"), ann.open_tab("/surveys/{id}"))
    phone.set_network(:late_request(5s))
    phone.click("Put back Vent 1")
    laptop.click("Put back Vent 1")
    expect test_tabs.becomes_true(30s, () => phone.has_text(css("body"), "no longer on the list"))
    wait(30s)
    for tab in [phone, laptop] {
      expect names_on_roof(tab) == ["Vent 2"] and listed_names(tab) == []
    }

    expect entries(ann, id).map(it => it.certain) == [14, 18, 14, 18]

    click_remove(laptop, "Vent 2")
    laptop.click("Put back Vent 2")
    expect names_on_roof(laptop) == ["Vent 3"]
  })
}

test "trying again after a lost reply puts back one vent" {
  play(() => {
    (ann, _) = ann_and_dee()
    id = survey_with_vent(ann)
    remove(ann, id, 1)
    tab = ann.open_tab("/surveys/{id}")
    tab.set_network(:lost_reply(1))
    tab.click("Put back Vent 1")
    let_retries_finish()
    expect names_on_roof(tab) == ["Vent 2"]
      and not tab.has_text(css("body"), "no longer on the list")
    expect put_back(ann, id, 1) fails e and e.message.contains("no longer on the list")
    expect entries(ann, id).map(it => it.certain) == [14, 18, 14, 18]
  })
}

test "the list has the last five, and says why none goes back on a full roof" {
  play(() => {
    (ann, _) = ann_and_dee()
    id = start_survey(ann)
    add_vents(ann, id, 20)
    for number in 1..=6 { remove(ann, id, number) }
    tab = ann.open_tab("/surveys/{id}")
    expect listed_names(tab) == ["Vent 6", "Vent 5", "Vent 4", "Vent 3", "Vent 2"]
    tab.click("Put back Vent 4")
    expect names_on_roof(tab).last() == "Vent 21"

    add_vents(ann, id, 5)
    let_pages_catch_up()
    tab.click("Put back Vent 6")
    expect tab.has_text(css("[role=alert]"), "A roof can have up to 20 chimneys and vents.")
    expect listed_names(tab) == ["Vent 6", "Vent 5", "Vent 3", "Vent 2"]
      and names_on_roof(tab).size == 20
  })
}

test "the list says when a vent was measured from the other corner" {
  play(() => {
    (ann, _) = ann_and_dee()
    id = survey_with_vent(ann)
    remove(ann, id, 1)
    tab = ann.open_tab("/surveys/{id}")
    warning = "Measured from the left edge, before the starting corner changed."
    expect not tab.is_visible(warning)

    set_outline(ann, id, Outline { ..exact_outline, corner: :right })
    let_pages_catch_up()
    expect tab.is_visible(warning)
    tab.click("Put back Vent 1")
    expect tab.has_text(css("[role=alert]"), "Vent 1 can't be put back")
      and names_on_roof(tab) == []
  })
}

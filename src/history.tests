// What a survey's history says, and how it's split into pages.
import calls { Edit, Seen }
import test_tabs { css }
import server/scenarios
import ../share/contents { Home }
import ../share/examples { rough_outline }
import ../share/roof { Outline }
import ./company { Change, ann_and_dee, approved_survey, send_back, sheet, start_survey }
import ./main { play }
import ./measuring
import ./people { invited }

with scenarios

test "the history says who did what, and how many panels were certain then" with test_tabs {
  play(() => {
    (ann, dee) = ann_and_dee()
    _ = start_survey(ann, "9 Oak Lane")
    id = approved_survey(ann, dee)
    for change in [Change.reading, :obstacle] { change.make(ann, id) }
    chimney = Seen.of(sheet(ann, id).contents.roof.obstacles[0])
    ann.send(Server.measuring.remove_obstacle(id, chimney))

    tab = dee.open_tab("/surveys/{id}")
    tab.click("History")
    expect tab.texts(css(".history p")) == [
      "ann made a change",
      "Removed Chimney 1",
      "ann made a change",
      "Chimney 1 distance from the side: 1.8–2.1 m → 1.8–1.9 m",
      "ann made a change, which withdrew the approval",
      "Roof width: 7–8 m → 7.6 m",
      "dee approved it",
      "ann sent it for review",
      "ann made a change",
      "Added Chimney 1: distance from the side 1.8–2.1 m, distance from the eaves 2.4–2.6 m, width 0.5–0.6 m, depth 0.5 m",
      "ann started the survey",
      "Roof width: 7–8 m",
      "Slope length: 5.8–6.2 m",
    ]
    expect tab.texts(css(".history .badge"))
      == [18, 17, 16, 13, 13, 13, 15].map(it => "{it} certain")
    expect invited("bo").0.send(Server.history.of_survey(id, 1)) fails e and e.kind is :not_found
  })
}

test "changes that aren't lengths are recorded too, and so is a designer's request" {
  play(() => {
    (ann, dee) = ann_and_dee()
    id = start_survey(ann)
    turned = Outline { ..rough_outline, corner: :right, orientation: :landscape }
    _ = ann.send(Server.measuring.update_outline(id, Edit.of(rough_outline, turned)))
    moved = Edit.of(Home { address: "4 Elm Row" }, Home { address: "6 Elm Row", notes: "Slate" })
    _ = ann.send(Server.measuring.update_home(id, moved))
    company.submit(ann, id)
    send_back(dee, sheet(dee, id))

    expect ann.send(Server.history.of_survey(id, 1)).entries[..4].flat_map(it => it.details) == [
      "“Any vents?”",
      "Address: 4 Elm Row → 6 Elm Row",
      "Notes: none → “Slate”",
      "Starting corner: left → right",
      "Panels: portrait → landscape",
    ]
  })
}

test "every entry of a long history is on one page, newest first" with test_tabs {
  play(() => {
    (ann, dee) = ann_and_dee()
    (_, id, _) = (start_survey(ann), start_survey(ann, "1"), start_survey(ann))
    (total, page_count) = each((50, 1), (51, 2), (101, 3))
    var expected: List<Text> = ["Roof width: 7–8 m", "Slope length: 5.8–6.2 m"]
    for number in 1..total {
      change = Edit.of(Home { address: "{number}" }, Home { address: "{number + 1}" })
      _ = ann.send(Server.measuring.update_home(id, change))
      expected.insert(0, "Address: {number} → {number + 1}")
    }

    tab = dee.open_tab("/surveys/{id}")
    tab.click("History")
    var shown = tab.texts(css(".history .note"))
    for _ in 1..page_count {
      tab.click("Next page")
      shown.append(tab.texts(css(".history .note")))
    }

    expect shown == expected
    expect dee.send(Server.history.of_survey(id, page_count + 1))
      == HistoryPage { entries: [], page_count }
  })
}

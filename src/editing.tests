// A survey's adviser edits its ranges and its notes, and nobody else can.
import test_tabs { css }
import server/scenarios
import ./company { ann_and_dee, every_change, sheet, survey_with_chimney }
import ./main { play }
import ./page { counts, type_range }
import ./people { invited }

with scenarios, test_tabs

test "only its adviser can change a survey" {
  play(() => {
    ((ann, dee), (bo, _)) = (ann_and_dee(), invited("bo"))
    id = survey_with_chimney(ann)
    before = sheet(ann, id)
    change = every_change()
    expect change.make(bo, id) fails e and e.kind is :not_found
    expect change.make(dee, id) fails e and e.message == "Only this survey's adviser can do that."
    expect sheet(ann, id) == before

    change.make(ann, id)
    expect sheet(ann, id).contents != before.contents
  })
}

test "narrowing ranges settles panels, and removing the chimney frees its own" {
  play(() => {
    (ann, _) = ann_and_dee()
    tab = ann.open_tab("/surveys/{survey_with_chimney(ann)}")
    tab.click("Edit Chimney 1")
    tab.type("Distance from the side to", "1.9")
    expect tab.texts(css("dialog .counts strong")) == ["14", "3"]
    tab.click("Save")
    expect counts(tab) == "14 certain, 3 doubtful"
    tab.click("Edit roof")
    tab.type("Roof width from", "7.6")
    expect tab.texts(css("dialog .counts strong")) == ["17", "0"]
    tab.click("Save")
    expect counts(tab) == "17 certain, 0 doubtful"
    tab.click("Remove Chimney 1")
    tab.click("Remove")
    expect counts(tab) == "18 certain, 0 doubtful"
  })
}

test "the designer sees the notes and is warned of a stray chimney, but can't edit" {
  play(() => {
    (ann, dee) = ann_and_dee()
    address = "/surveys/{survey_with_chimney(ann)}"
    tab = ann.open_tab(address)
    tab.click("Edit Chimney 1")
    type_range(tab, each("Distance from the side", "Distance from the eaves"), "18", "21")
    tab.click("Save")
    tab.click("More")
    tab.click("Edit address and notes")
    tab.type("Notes", "The slates are brittle.")
    tab.click("Save")

    office = dee.open_tab(address)
    expect office.is_visible("Chimney 1 is beyond the edge of the roof. Check where it is.")
    expect office.is_visible("The slates are brittle.")
    office.click("More")
    for button in [
      "Edit roof",
      "Edit Chimney 1",
      "Add vent",
      "Edit address and notes",
      "Delete survey",
    ] {
      expect not office.is_visible(button)
    }
  })
}

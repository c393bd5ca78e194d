// An adviser changes their survey through the page.
import calls { Edit }
import test_tabs { BrowserTab, css }
import server/scenarios
import ../share/examples { rough_outline }
import ../share/roof { Outline }
import ./company { ann_and_dee, sheet, start_survey, survey_with_chimney }
import ./drawing { place }
import ./main { play }
import ./measuring
import ./page { card_values, counts, let_pages_catch_up, let_retries_finish, type_range }

with scenarios, test_tabs

fn type_chimney(tab: BrowserTab) {
  tab.click("Add chimney")
  type_range(tab, "Distance from the side", "1.8", "2.1")
  type_range(tab, "Distance from the eaves", "2.4", "2.6")
  type_range(tab, "Width", "0.5", "0.6")
  type_range(tab, "Depth", "0.5", "0.5")
}

test "a chimney is added once, whatever the network does, and is drawn where it might be" {
  play(() => {
    (ann, _) = ann_and_dee()
    tab = ann.open_tab("/surveys/{start_survey(ann)}")
    type_chimney(tab)
    expect tab.texts(css("dialog .counts strong")) == ["13", "4"]
    tab.set_network(each(:ok, :lost_request(1), :lost_reply(1), :repeat(5s)))
    tab.click("Save")
    let_retries_finish()

    expect counts(tab) == "13 certain, 4 doubtful"
    expect card_values(tab)
      == "7–8 m, 5.8–6.2 m, bottom left, portrait, 0 m, 0 m, 1.8–2.1 m, 2.4–2.6 m, 0.5–0.6 m, 0.5 m"
    expect place(tab, ".obstacle") == "1.95 2.5 0.55 0.5"
    expect place(tab, ".clearance + .maybe") == "1.8 2.4 0.9 0.7"
    expect place(tab, ".clearance") == "1.6 2.2 1.3 1.1"
  })
}

test "a chimney that's measured from the left isn't saved as measured from the right" {
  play(() => {
    (ann, _) = ann_and_dee()
    id = start_survey(ann)
    phone = ann.open_tab("/surveys/{id}")
    type_chimney(phone)
    is_late = each(true, false)
    if is_late {
      phone.set_network(:late_request(5s))
      phone.click("Save")
    }

    flip = Edit.of(rough_outline, Outline { ..rough_outline, corner: :right })
    _ = ann.send(Server.measuring.update_outline(id, flip))
    let_pages_catch_up()
    if not is_late { phone.click("Save") }
    expect sheet(ann, id).contents.roof.obstacles.is_empty()

    // The adviser is told why, and only has to retype that one range.
    phone.set_network(:ok)
    expect phone.is_visible("The starting corner has changed, so measure from the right edge.")
    type_range(phone, "Distance from the side", "4.3", "5.7")
    phone.click("Save")
    expect card_values(phone)
      == "7–8 m, 5.8–6.2 m, bottom right, portrait, 0 m, 0 m, 4.3–5.7 m, 2.4–2.6 m, 0.5–0.6 m, 0.5 m"
  })
}

test "narrowing ranges settles panels, and removing the chimney frees its own" {
  play(() => {
    (ann, _) = ann_and_dee()
    tab = ann.open_tab("/surveys/{survey_with_chimney(ann)}")
    tab.click("Edit Chimney 1")
    tab.type("Distance from the side to", "1.9")
    expect tab.texts(css("dialog .counts strong")) == ["14", "3"]
    tab.click("Save")
    expect counts(tab) == "14 certain, 3 doubtful"
    tab.click("Edit roof")
    tab.type("Roof width from", "7.6")
    expect tab.texts(css("dialog .counts strong")) == ["17", "0"]
    tab.click("Save")
    expect counts(tab) == "17 certain, 0 doubtful"
    tab.click("Remove Chimney 1")
    tab.click("Remove")
    expect counts(tab) == "18 certain, 0 doubtful"
  })
}

test "the designer sees the notes and is warned of a stray chimney, but can't edit" {
  play(() => {
    (ann, dee) = ann_and_dee()
    address = "/surveys/{survey_with_chimney(ann)}"
    tab = ann.open_tab(address)
    tab.click("Edit Chimney 1")
    type_range(tab, each("Distance from the side", "Distance from the eaves"), "18", "21")
    tab.click("Save")
    tab.click("More")
    tab.click("Edit address and notes")
    tab.type("Notes", "The slates are brittle.")
    tab.click("Save")

    office = dee.open_tab(address)
    expect office.is_visible("Chimney 1 is beyond the edge of the roof. Check where it is.")
    expect office.is_visible("The slates are brittle.")
    office.click("More")
    for button in [
      "Edit roof",
      "Edit Chimney 1",
      "Add vent",
      "Edit address and notes",
      "Delete survey",
    ] {
      expect not office.is_visible(button)
    }
  })
}

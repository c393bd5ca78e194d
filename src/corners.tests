// An obstacle is only drawn from the corner that it was measured from, in dialogs too.
import test_tabs { BrowserTab, css }
import server/scenarios { wait }
import ../share/examples { exact_outline }
import ../share/lengths { exactly }
import ../share/roof { Outline }
import ./company {
  add_vents, ann_and_dee, counts, put_back, remove, sheet, survey_with_vent, type_range,
}
import ./main { play }

with scenarios, test_tabs

const notice = "The roof now has an obstacle, so the starting corner has gone back to bottom left."

// Gives how far the dialog draws its one obstacle from the roof's left edge, in meters.
fn drawn_from_left(tab: BrowserTab) -> Text {
  scale = number(tab, ".roof", "height") / 6.2
  ((number(tab, ".obstacle", "x") - number(tab, ".roof", "x")) / scale).to_fixed(1)
}

fn number(tab: BrowserTab, selector: Str, name: Str) -> F64 {
  tab.attribute(css("dialog {selector}"), name)?.to_float() else panic("{selector} has no {name}")
}

test "the roof's dialog goes back to the saved corner when a vent arrives, and can be saved" {
  play(() => {
    (ann, _) = ann_and_dee()
    id = survey_with_vent(ann)
    remove(ann, id, 1)
    tab = ann.open_tab("/surveys/{id}")
    tab.click("Edit roof")
    tab.type("Starting corner", "Bottom right")
    type_range(tab, "Roof width", "7.9", "7.9")

    if each(true, false) { put_back(ann, id, 1) } else { add_vents(ann, id, 1) }
    wait(2s)
    expect drawn_from_left(tab) == "2.6" and tab.is_visible(notice)
    expect tab.value(css("dialog select:disabled")) == "left"

    tab.click("Save")
    expect counts(tab) == "14 certain, 0 doubtful"
    expect sheet(ann, id).contents.roof.outline == Outline { ..exact_outline, width: exactly(7.9) }
  })
}

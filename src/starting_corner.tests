// Obstacles are measured from the starting corner, so each is only saved or drawn from its own.
import calls { Edit, Seen }
import test_tabs { BrowserTab, css }
import server/scenarios { TestClient, wait }
import ../share/examples { small_vent, exact_outline, rough_chimney, rough_outline }
import ../share/lengths { exactly }
import ../share/roof { Corner, Outline }
import ./company {
  add_vents, ann_and_dee, put_back, remove, set_outline, sheet, start_roof, start_survey,
  survey_with_chimney, survey_with_vent,
}
import ./drawing { tape }
import ./main { play }
import ./measuring
import ./page { card_values, counts, let_pages_catch_up, shape_number, type_chimney, type_range }

with scenarios, test_tabs

test "the starting corner is fixed once anything is measured from it" {
  play(() => {
    (ann, _) = ann_and_dee()
    flip = Edit.of(rough_outline, Outline { ..rough_outline, corner: :right })
    expect ann.send(Server.measuring.update_outline(start_survey(ann), flip)).corner is :right
    expect ann.send(Server.measuring.update_outline(survey_with_chimney(ann), flip)) fails e
      and e.message.contains("obstacles are measured from it")
  })
}

test "a survey that starts on the right is measured from the right" {
  play(() => {
    (ann, _) = ann_and_dee()
    id = start_roof(ann, Outline { ..rough_outline, corner: :right })
    ann.send(Server.measuring.add_obstacle(id, :chimney, Seen.of(Corner.right), rough_chimney))
    tab = ann.open_tab("/surveys/{id}")
    tab.click("Chimney 1 distance from the side 1 panel")
    expect tab.is_visible("Measure from the roof's right edge to its right side.")
    expect tape(tab) == "7 2.75 5.05 2.75"
    tab.click(each("Add vent", "Edit Chimney 1"))
    expect tab.has_text(css("dialog"), "right edge to its right side")
  })
}

// ## In the dialogs

const notice = "The roof now has an obstacle, so the starting corner has gone back to bottom left."

// Gives how far the dialog draws its one obstacle from the roof's left edge, in meters.
fn drawn_from_left(tab: BrowserTab) -> Text {
  scale = shape_number(tab, "dialog .roof", "height") / 6.2
  (
    (shape_number(tab, "dialog .obstacle", "x") - shape_number(tab, "dialog .roof", "x")) / scale
  ).to_fixed(1)
}

// Where something 0.1 m wide and 2.6 m from this corner really is, on a roof that's 8 m wide.
table true_place(measured_from: Corner) -> Str {
  :left  => "2.6"
  :right => "5.3"
}

fn turn_round(adviser: TestClient, id: Str) {
  outline = sheet(adviser, id).contents.roof.outline
  set_outline(adviser, id, Outline {
    ..outline,
    corner: if outline.corner is :left { :right } else { :left },
  })
}

test "a chimney that's measured from the left isn't saved as measured from the right" {
  play(() => {
    (ann, _) = ann_and_dee()
    id = start_survey(ann)
    phone = ann.open_tab("/surveys/{id}")
    type_chimney(phone)
    is_late = each(true, false)
    if is_late {
      phone.set_network(:late_request(5s))
      phone.click("Save")
    }

    flip = Edit.of(rough_outline, Outline { ..rough_outline, corner: :right })
    _ = ann.send(Server.measuring.update_outline(id, flip))
    let_pages_catch_up()
    if not is_late { phone.click("Save") }
    expect sheet(ann, id).contents.roof.obstacles.is_empty()

    // The adviser is told why, and only has to retype that one range.
    phone.set_network(:ok)
    expect phone.is_visible("The starting corner has changed, so measure from the right edge.")
    type_range(phone, "Distance from the side", "4.3", "5.7")
    phone.click("Save")
    expect card_values(phone)
      == "7–8 m, 5.8–6.2 m, bottom right, portrait, 0 m, 0 m, 4.3–5.7 m, 2.4–2.6 m, 0.5–0.6 m, 0.5 m"
  })
}

test "a vent that's being entered is drawn again when the corner changes back, and stopped once" {
  play(() => {
    (ann, _) = ann_and_dee()
    id = start_roof(ann, exact_outline)
    tab = ann.open_tab("/surveys/{id}")
    tab.click("Add vent")
    type_range(tab, "Distance from the side", "2.6", "2.6")
    type_range(tab, "Distance from the eaves", "2", "2")
    for label in ["Width", "Depth"] { type_range(tab, label, "0.1", "0.1") }
    expect tab.texts(css("dialog .counts strong")) == ["14", "0"] and drawn_from_left(tab) == "2.6"

    turn_round(ann, id)
    let_pages_catch_up()
    expect tab.texts(css("dialog .counts strong")) == ["18", "0"]
    expect tab.count(css("dialog .obstacle")) == 0
    expect tab.is_visible("The starting corner has changed, so measure from the right edge.")

    turn_round(ann, id)
    let_pages_catch_up()
    expect tab.texts(css("dialog .counts strong")) == ["14", "0"] and drawn_from_left(tab) == "2.6"
    expect tab.count(css("dialog .alert")) == 0

    tab.click("Save")
    expect tab.has_text(css("dialog"), "has changed since")
    expect sheet(ann, id).contents.roof.obstacles.is_empty()
    tab.click("Save")
    expect sheet(ann, id).contents.roof.obstacles.map(it => it.footprint) == [small_vent]
  })
}

test "the warning of a new corner outlasts retyping, and returns if that corner is undone" {
  play(() => {
    (ann, _) = ann_and_dee()
    id = start_roof(ann, exact_outline)
    tab = ann.open_tab("/surveys/{id}")
    type_chimney(tab)
    for (side, distance, is_still_warned) in [("right", "5.5", true), ("left", "2", false)] {
      warning = "The starting corner has changed, so measure from the {side} edge."
      turn_round(ann, id)
      let_pages_catch_up()
      expect tab.is_visible(warning) and tab.count(css("dialog .obstacle")) == 0
      type_range(tab, "Distance from the side", distance, distance)
      expect tab.is_visible(warning) == is_still_warned and tab.count(css("dialog .obstacle")) == 1
    }
  })
}

test "a vent that's being entered is drawn from the corner that it was typed for, or not at all" {
  play(() => {
    (ann, _) = ann_and_dee()
    id = start_roof(ann, exact_outline)
    tab = ann.open_tab("/surveys/{id}")
    tab.click("Add vent")
    for label in ["Distance from the eaves", "Width", "Depth"] {
      type_range(tab, label, "0.1", "0.1")
    }

    type_range(tab, "Distance from the side", "2.6", "2.6")

    var typed_for = Corner.left
    for _ in 0..3 {
      turn_round(ann, id)
      wait(1s)
      corner = sheet(ann, id).contents.roof.outline.corner
      if each(false, true) {
        type_range(tab, "Distance from the side", "2.6", "2.6")
        typed_for = corner
      }

      if typed_for == corner or tab.count(css("dialog .obstacle")) > 0 {
        expect drawn_from_left(tab) == true_place(typed_for)
      }
    }
  })
}

test "the roof's dialog goes back to the saved corner when a vent arrives, and can be saved" {
  play(() => {
    (ann, _) = ann_and_dee()
    id = survey_with_vent(ann)
    remove(ann, id, 1)
    tab = ann.open_tab("/surveys/{id}")
    tab.click("Edit roof")
    tab.type("Starting corner", "Bottom right")
    type_range(tab, "Roof width", "7.9", "7.9")

    if each(true, false) { put_back(ann, id, 1) } else { add_vents(ann, id, 1) }
    wait(2s)
    expect drawn_from_left(tab) == "2.6" and tab.is_visible(notice)
    expect tab.value(css("dialog select:disabled")) == "left"

    tab.click("Save")
    expect counts(tab) == "14 certain, 0 doubtful"
    expect sheet(ann, id).contents.roof.outline == Outline { ..exact_outline, width: exactly(7.9) }
  })
}

test "the roof's dialog unlocks the corner when the vent goes again, and leaves it as it's saved" {
  play(() => {
    (ann, _) = ann_and_dee()
    id = start_roof(ann, exact_outline)
    tab = ann.open_tab("/surveys/{id}")
    tab.click("Edit roof")
    tab.type("Starting corner", "Bottom right")
    add_vents(ann, id, 1)
    let_pages_catch_up()
    expect tab.value(css("dialog select:disabled")) == "left" and tab.is_visible(notice)

    remove(ann, id, 1)
    let_pages_catch_up()
    expect not tab.is_visible(notice) and tab.is_enabled("Starting corner")
    expect tab.value("Starting corner") == "left"

    tab.type("Starting corner", "Bottom right")
    tab.click("Save")
    expect sheet(ann, id).contents.roof.outline == Outline { ..exact_outline, corner: :right }
  })
}

test "a save that's refused for a vent that the dialog hadn't heard of can be sent again" {
  play(() => {
    (ann, _) = ann_and_dee()
    id = start_roof(ann, exact_outline)
    tab = ann.open_tab("/surveys/{id}")
    tab.click("Edit roof")
    tab.type("Starting corner", "Bottom right")
    type_range(tab, "Roof width", "7.9", "7.9")
    tab.set_network(:late_request(5s))
    tab.click("Save")
    add_vents(ann, id, 1)
    let_pages_catch_up()
    expect drawn_from_left(tab) == "2.6" and tab.is_visible(notice)

    tab.click("Save")
    expect sheet(ann, id).contents.roof.outline == Outline { ..exact_outline, width: exactly(7.9) }
  })
}

type Step = choose(Corner) | turn_elsewhere | add_or_remove_elsewhere | turn_and_add_unseen
type Steps = List<Step> where it.size <= 6

test "whatever happens under the roof's dialog, it draws a vent where it is, and can be saved" (
  steps: Steps,
) {
  play(() => {
    (ann, _) = ann_and_dee()
    id = start_roof(ann, exact_outline)
    tab = ann.open_tab("/surveys/{id}")
    tab.click("Edit roof")
    tab.type("Shift up the slope", "0.1")
    for step in steps {
      roof = sheet(ann, id).contents.roof
      match (step, copy roof.obstacles.first()) {
        (:choose(corner), none) => tab.type("Starting corner", "Bottom {corner.name}")
        (:turn_elsewhere, none) => turn_round(ann, id)
        (:add_or_remove_elsewhere, none) => add_vents(ann, id, 1)
        (:add_or_remove_elsewhere, some(vent)) => remove(ann, id, vent.number)
        (:turn_and_add_unseen, none) => {
          tab.hide()
          turn_round(ann, id)
          add_vents(ann, id, 1)
          tab.show()
        }
        else => {}
      }

      wait(1s)
      saved = sheet(ann, id).contents.roof
      if not saved.obstacles.is_empty() {
        expect drawn_from_left(tab) == true_place(saved.outline.corner)
        expect tab.value(css("dialog select:disabled")) == saved.outline.corner.name
      }
    }

    // A corner that was saved elsewhere stops the first press, and may bring a question.
    tab.click("Save")
    wait(1s)
    if steps.any(it => it is :turn_elsewhere | :turn_and_add_unseen)
        and tab.is_visible(css("dialog")) {
      if tab.is_visible("Keep mine") { tab.click("Keep mine") }
      tab.click("Save")
    }

    expect sheet(ann, id).contents.roof.outline.shift_up == 0.1
  })
}

// What a survey's printout has, and that nothing on the screen can change it.
import calls { Edit }
import random
import test_tabs { BrowserTab, css }
import server/scenarios
import ../share/contents { Home }
import ../share/examples { narrow_outline, small_vent, vague_outline }
import ../share/lengths { Range, exactly }
import ../share/roof { Footprint, Outline }
import ./company {
  add_vents, ann_and_dee, approve, approved_snug_survey, cancel, remove, set_edge_clearance, sheet,
  start_roof, submit, survey_with_chimney, survey_with_vent,
}
import ./main { play }
import ./measuring
import ./page { card_values, count_visible, counts, type_range }
import ./people { end_session }

with scenarios, test_tabs

fn expect_whole_printout(tab: BrowserTab) {
  tab.set_printing(true)
  expect counts(tab) == "14 certain, 0 doubtful" and count_visible(tab, ".panel") == 14
  expect count_visible(tab, ".roof, .origin, .dimension") == 4
  frame = tab.bounding_box(css(".drawing-card"))
  for part in tab.bounding_boxes(css(".roof, .origin, .dimension, .panel")) {
    expect frame.x <= part.x and part.x + part.width <= frame.x + frame.width
    expect frame.y <= part.y and part.y + part.height <= frame.y + frame.height
  }

  expect card_values(tab) == "8 m, 6.2 m, bottom left, portrait, 0 m, 0 m, 2.6 m, 2 m, 0.1 m, 0.1 m"
  expect count_visible(tab, ".history, dialog, form") == 0
  tab.set_printing(false)
}

fn open_roof_with_vent() -> BrowserTab {
  (ann, _) = ann_and_dee()
  ann.open_tab("/surveys/{survey_with_vent(ann)}")
}

// ## What's printed

test "everyone's has the notes and the next measurement, and the adviser's says how to take it" {
  play(() => {
    (ann, dee) = ann_and_dee()
    id = start_roof(ann, vague_outline)
    home = sheet(ann, id).contents.home
    noted = Edit.of(home, Home { ..home, notes: "The slates are brittle." })
    _ = ann.send(Server.measuring.update_home(id, noted))

    for (reader, is_adviser) in [(ann, true), (dee, false)] {
      tab = reader.open_tab("/surveys/{id}")
      tab.set_printing(true)
      expect tab.is_visible("The slates are brittle.")
      expect tab.texts(css(".measure-next h2")) == ["Slope length"]
      expect tab.is_visible("Measure up the slope, from the eaves to the ridge.") == is_adviser
    }
  })
}

test "an approval and an older standard are printed, with no button" {
  play(() => {
    (ann, dee) = ann_and_dee()
    id = survey_with_vent(ann)
    submit(ann, id)
    approve(dee, id)
    set_edge_clearance(dee, 0.6)

    tab = dee.open_tab("/surveys/{id}")
    tab.set_printing(true)
    expect tab.texts(css(".alert.note")) is [notice]
      and notice.starts_with("dee approved this drawing")
    expect tab.is_visible("This is drawn with an older panel standard.")
    expect tab.texts(css(".old-standard li")) == [
      "Clearance from edges: 0.5 m here, 0.6 m on the current standard",
      "Certain panels: 14 here, 14 on the current standard",
    ]
    expect count_visible(tab, "button") == 0
  })
}

test "a measurement that's wanted for the saved layout is highlighted in print too" {
  play(() => {
    (ann, _) = ann_and_dee()
    id = survey_with_chimney(ann)
    ann.send(Server.measuring.record_reading(id, :obstacle(1, :across), 1.9))
    tab = ann.open_tab("/surveys/{id}")
    tab.set_printing(true)
    expect tab.texts(css(".asked text")) == ["Width 7–8 m"]
      and count_visible(tab, ".dimension") == 2
  })
}

test "a length that's only wanted for another layout is highlighted on screen, and printed plain" {
  play(() => {
    (ann, _) = ann_and_dee()
    tab = ann.open_tab("/surveys/{survey_with_vent(ann, narrow_outline)}")
    if each(false, true) { tab.click("Preview portrait (0.2, 0)") }
    for is_printing in [true, false] {
      tab.set_printing(is_printing)
      expect tab.texts(css(".dimension text")) == ["Width 7.5–7.7 m", "Slope 5.8 m"]
      expect tab.texts(css(".asked text")).join("")
        == if is_printing { "" } else { "Width 7.5–7.7 m" }
    }
  })
}

test "an obstacle's tape line isn't printed if it's only wanted for another layout" {
  play(() => {
    (ann, _) = ann_and_dee()
    id = survey_with_vent(ann, Outline { ..narrow_outline, width: exactly(7.7) })
    rough = Footprint { ..small_vent, across: Range(2.6, 2.65) }
    _ = ann.send(Server.measuring.update_obstacle(id, 1, Edit.of(small_vent, rough)))
    tab = ann.open_tab("/surveys/{id}")
    expect counts(tab) == "14 certain, 0 doubtful"
      and tab.has_text(css(".measure-next h2"), "Vent 1")
    expect count_visible(tab, ".asked, .halo") == 2
    tab.set_printing(true)
    expect count_visible(tab, ".asked, .halo") == 0 and count_visible(tab, ".dimension") == 2
  })
}

test "a canceled survey's printout says so" {
  play(() => {
    (ann, dee) = ann_and_dee()
    id = approved_snug_survey(ann, dee)
    cancel(ann, id)
    tab = ann.open_tab("/surveys/{id}")
    tab.set_printing(true)
    notice = "This survey has been canceled, so it isn't approved, and can't be changed."
    expect tab.is_visible("Canceled") and tab.is_visible(notice)
  })
}

test "a page that's asking to sign in again prints nothing of the survey" {
  play(() => {
    tab = open_roof_with_vent()
    if each(false, true) { tab.click("Edit roof") }
    end_session("ann")
    tab.set_printing(true)
    expect tab.is_visible("Your session has ended.")
    expect count_visible(tab, ".shell :is(h1, h2, .counts, .drawing, .panel, .measurements, form)")
      == 0
  })
}

// ## Whatever is on the screen

test "printing gives the saved layout alone, even during a preview" {
  play(() => {
    (ann, _) = ann_and_dee()
    tab = ann.open_tab("/surveys/{survey_with_vent(ann, narrow_outline)}")
    tab.click("Preview portrait (0.2, 0)")
    tab.set_printing(true)
    expect counts(tab) == "14 certain, 0 doubtful" and count_visible(tab, ".panel") == 14
    expect tab.texts(css(".grid-position"))
      == ["The grid is 0.5 m from the left edge and 0.5 m from the eaves."]
    expect count_visible(tab, ".offer, .preview, .measure-next") == 0
    tab.set_printing(false)
    expect count_visible(tab, ".offer, .preview, .measure-next") == 3
  })
}

test "the printout has the whole roof after zooming in, and the screen stays zoomed" {
  play(() => {
    tab = open_roof_with_vent()
    whole = tab.bounding_box(css(".roof")).width
    for _ in 0..2 { tab.click("Zoom in") }
    is_previewing = each(false, true)
    if is_previewing { tab.click("Preview portrait (0.2, 0.2)") }
    scenarios.wait(1s)
    expect_whole_printout(tab)

    if is_previewing { tab.click("Back to the saved layout") }
    scenarios.wait(1s)
    expect (tab.bounding_box(css(".roof")).width / whole).to_fixed(2) == "4.00"
  })
}

test "the printout has the measurements while History is open, and that stays open" {
  play(() => {
    tab = open_roof_with_vent()
    tab.click("History")
    expect_whole_printout(tab)
    expect tab.is_visible(css(".history")) and count_visible(tab, ".measurements") == 0
  })
}

test "the printout has the saved roof while it's being edited, and the typing stays" {
  play(() => {
    tab = open_roof_with_vent()
    tab.click("Edit roof")
    type_range(tab, "Roof width", "12", "12")
    expect_whole_printout(tab)
    expect tab.value("Roof width from") == "12" and tab.value("Roof width to") == "12"
    expect count_visible(tab, "dialog .panel") == 26
  })
}

test "the printout names the measurement with the most at stake, whichever was tapped" {
  play(() => {
    (ann, _) = ann_and_dee()
    tab = ann.open_tab("/surveys/{start_roof(ann, vague_outline)}")
    tab.click("Roof width 4 panels")
    tab.type("Tape reading", "7.5")
    tab.set_printing(true)
    expect tab.texts(css(".measure-next hgroup > *"))
      == ["Measure next", "Slope length", "12 panels at stake · now 5.5–8 m"]
    expect tab.texts(css(".asked text")) == ["Slope 5.5–8 m"]
      and count_visible(tab, ".at-stake") == 12

    tab.set_printing(false)
    expect tab.texts(css(".measure-next h2")) == ["Roof width"]
      and count_visible(tab, ".at-stake") == 4
    expect tab.value("Tape reading") == "7.5"
  })
}

test "the printout has no refusal or question that's on the screen" {
  play(() => {
    tab = open_roof_with_vent()
    tab.set_printing(true)
    fresh = as_printed(tab)
    tab.set_printing(false)

    tab.set_network(:offline)
    tab.click("Take the offer")
    scenarios.wait(5s)
    if each(false, true) { tab.click("Remove Vent 1") }
    expect tab.is_visible(css("#notices"))
    tab.set_printing(true)
    expect as_printed(tab) == fresh
  })
}

// This finds the controls on the screen, so it also tries any that are added later.
test "whatever is pressed or typed, the printout is that of the freshly opened survey" {
  set_time_limit(120s)
  play(() => {
    (ann, dee) = ann_and_dee()
    id = survey_with_vent(ann, vague_outline)
    add_vents(ann, id, 1)
    remove(ann, id, 2)
    submit(ann, id)
    approve(dee, id)
    set_edge_clearance(dee, 0.6)

    (person, address) = (if each(true, false) { ann } else { dee }, "/surveys/{id}")
    (tab, untouched) = (person.open_tab(address), person.open_tab(address, browser: "other"))
    untouched.set_printing(true)
    var rng = random.new(each(1, 2, 3))
    for _ in 0..25 {
      menu = tab.texts(css("[role=menuitem]"))
      in_reach = if menu.is_empty() { labels(tab, '[', ']') } else { menu }
      buttons = in_reach.filter(it => not never_pressed.has(it))
      if buttons.is_empty() {
        tab.click(css(".floating-backdrop"))
      } else {
        tab.press_in(buttons[rng.below(buttons.size)], "enter")
      }

      for field in labels(tab, '<', '>').filter(it => not choices.has(it)) {
        if rng.below(3) == 0 { tab.type(field, "{5 + rng.below(5)}") }
      }

      scenarios.wait(1s)
      tab.set_printing(true)
      expect as_printed(tab) == as_printed(untouched)
      tab.set_printing(false)
    }
  })
}

// These leave the survey, print it, or clear a message that should be tried on the printout.
const never_pressed: List<Text> = [
  "Dismiss",
  "Measure Only What Matters",
  "Surveys",
  "Standard",
  "People",
  "Your account",
  "Sign out",
  "Print",
]

const choices: List<Text> = ["Starting corner", "Panels", "New adviser"]

// Reads the enabled controls from `screen`, where one is written as in `[History, on]`.
fn labels(tab: BrowserTab, opening: u8, closing: u8) -> List<Text> {
  controls = tab.screen().split(opening).list()[1..].map(it => Text(it.cut(closing).0))
  controls.filter(it => not it.ends_with("disabled")).map(it => it.cut(':').0.replace(", on", ""))
}

// Gives the printout's words, and where its parts are, from the heading.
fn as_printed(tab: BrowserTab) -> (Text, List<Text>) {
  heading = tab.bounding_box(css("h1"))
  places = tab.bounding_boxes(css(".card, .roof, .panel, .dimension")).map(box => {
    [box.x - heading.x, box.y - heading.y, box.width, box.height]
      .map(it => it.to_fixed(0))
      .join(" ")
  })

  // `screen` calls a link that's behind a dialog disabled, which paper doesn't show.
  (tab.screen().replace(", disabled]", "]"), places + tab.texts(css(".asked, .at-stake")))
}

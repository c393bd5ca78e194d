// Reads the drawing's shapes back, in meters from the bottom left of the smallest possible roof.
import test_tabs { BrowserTab, css }
import server/scenarios
import ./company { ann_and_dee, counts, start_survey, type_range }
import ./main { play }

with scenarios, test_tabs

// A survey's printed sheet has a drawing of its own, which is hidden on the screen.
pub fn on_screen(selector: Str) -> Text { css("{selector}:not(.printed-sheet *)") }

// Gives a rectangle's left, bottom, width and height.
pub fn place(tab: BrowserTab, selector: Str) -> Text {
  (width, height) = (number(tab, selector, "width"), number(tab, selector, "height"))
  corner = from_corner(tab, number(tab, selector, "x"), number(tab, selector, "y") + height)
  in_meters(tab, corner + [width, height])
}

// Gives both ends of the line that shows what to measure.
pub fn tape(tab: BrowserTab) -> Text {
  ends = [1, 2].flat_map(end => {
    from_corner(tab, number(tab, ".asked line", "x{end}"), number(tab, ".asked line", "y{end}"))
  })

  in_meters(tab, ends)
}

fn from_corner(tab: BrowserTab, x: F64, y: F64) -> List<F64> {
  [x - number(tab, ".roof", "x"), number(tab, ".roof", "y") + number(tab, ".roof", "height") - y]
}

// The example roof is at least 7 m wide, which gives the scale.
fn in_meters(tab: BrowserTab, lengths: [F64]) -> Text {
  scale = number(tab, ".roof", "width") / 7.0
  lengths.map(it => (it / scale).to_fixed(3).without_trailing_zeros()).join(" ")
}

fn number(tab: BrowserTab, selector: Str, name: Str) -> F64 {
  tab.attribute(on_screen(selector), name)?.to_float() else panic("{selector} has no {name}")
}

test "the panels are drawn to scale, from the starting corner" {
  play(() => {
    (ann, _) = ann_and_dee()
    tab = ann.open_tab("/surveys/{start_survey(ann)}")
    expect tab.count(on_screen(".panel.certain")) == 15
      and tab.count(on_screen(".panel.doubtful")) == 3
    expect place(tab, "rect:nth-child(1 of .certain)") == "0.5 0.5 1 1.5"
    expect place(tab, "rect:nth-child(3 of .doubtful)") == "6 3.7 1 1.5"
    expect tab.texts(css(".dimension text")) == ["Width 7–8 m", "Slope 5.8–6.2 m"]
    expect tab.is_visible(
      "Panels 1 × 1.5 m, 0.1 m apart, 0.5 m from edges and 0.2 m from obstacles"
    )
  })
}

test "a new survey is drawn as it's typed, and from the right it's mirrored" {
  play(() => {
    tab = ann_and_dee().0.open_tab("/new")
    type_range(tab, "Roof width", "0", "0")
    type_range(tab, "Slope length", "0", "0")
    expect counts(tab) == "0 certain, 0 doubtful"

    type_range(tab, "Roof width", "7", "8")
    type_range(tab, "Slope length", "5.8", "6.2")
    tab.type("Starting corner", "Bottom right")
    tab.type("Panels", "Landscape")
    expect counts(tab) == "12 certain, 4 doubtful"
    expect place(tab, "rect:nth-child(1 of .certain)") == "5 0.5 1.5 1"
  })
}

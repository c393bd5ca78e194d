// Reads the drawing's shapes back, in meters from the bottom left of the smallest possible roof.
import test_tabs { BrowserTab, css }
import server/scenarios
import ./company { ann_and_dee, start_survey }
import ./main { play }
import ./page { counts, outside_printout, shape_number, type_range }

with scenarios, test_tabs

// Gives a rectangle's left, bottom, width and height.
pub fn place(tab: BrowserTab, selector: Str) -> Text {
  (width, height) = (shape_number(tab, selector, "width"), shape_number(tab, selector, "height"))
  corner =
    from_corner(tab, shape_number(tab, selector, "x"), shape_number(tab, selector, "y") + height)
  in_meters(tab, corner + [width, height])
}

// Gives both ends of the line that shows what to measure.
pub fn tape(tab: BrowserTab) -> Text {
  ends = [1, 2].flat_map(end => {
    from_corner(
      tab,
      shape_number(tab, ".asked line", "x{end}"),
      shape_number(tab, ".asked line", "y{end}"),
    )
  })

  in_meters(tab, ends)
}

fn from_corner(tab: BrowserTab, x: F64, y: F64) -> List<F64> {
  [
    x - shape_number(tab, ".roof", "x"),
    shape_number(tab, ".roof", "y") + shape_number(tab, ".roof", "height") - y,
  ]
}

// The example roof is at least 7 m wide, which gives the scale.
fn in_meters(tab: BrowserTab, lengths: [F64]) -> Text {
  scale = shape_number(tab, ".roof", "width") / 7.0
  lengths.map(it => (it / scale).to_fixed(3).without_trailing_zeros()).join(" ")
}

test "the panels are drawn to scale, from the starting corner" {
  play(() => {
    (ann, _) = ann_and_dee()
    tab = ann.open_tab("/surveys/{start_survey(ann)}")
    expect tab.count(outside_printout(".panel.certain")) == 15
      and tab.count(outside_printout(".panel.doubtful")) == 3
    expect place(tab, "rect:nth-child(1 of .certain)") == "0.5 0.5 1 1.5"
    expect place(tab, "rect:nth-child(3 of .doubtful)") == "6 3.7 1 1.5"
    expect tab.texts(css(".dimension text")) == ["Width 7–8 m", "Slope 5.8–6.2 m"]
    expect tab.is_visible(
      "Panels 1 × 1.5 m, 0.1 m apart, 0.5 m from edges and 0.2 m from obstacles"
    )
  })
}

test "a new survey is drawn as it's typed, and from the right it's mirrored" {
  play(() => {
    tab = ann_and_dee().0.open_tab("/new")
    type_range(tab, "Roof width", "0", "0")
    type_range(tab, "Slope length", "0", "0")
    expect counts(tab) == "0 certain, 0 doubtful"

    type_range(tab, "Roof width", "7", "8")
    type_range(tab, "Slope length", "5.8", "6.2")
    tab.type("Starting corner", "Bottom right")
    tab.type("Panels", "Landscape")
    expect counts(tab) == "12 certain, 4 doubtful"
    expect place(tab, "rect:nth-child(1 of .certain)") == "5 0.5 1.5 1"
  })
}

import ./examples { exact_outline, plain_standard, roof_with, small_vent }
import ./lengths { Range, exactly }
import ./roof { Footprint, Outline }

fn described(counted: Tally?) -> Text {
  it = counted else return "none"
  "{it.layout.name()} {it.certain}+{it.doubtful}"
}

// Gives the saved layout, the offer and the layout to measure for, each with its two counts.
fn outcome(
  outline: Outline,
  footprints: [Footprint],
  standard: Standard = plain_standard,
) -> List<Text> {
  found = compare(roof_with(outline, footprints), standard)
  [described(found.saved), described(found.offer), described(found.measured_for)]
}

test "sliding the grid past a vent fits three more panels, from either corner" {
  expect outcome(Outline { ..exact_outline, corner: each(:left, :right) }, [small_vent])
    == ["portrait (0, 0) 14+0", "portrait (0.2, 0.2) 17+0", "none"]
  expect outcome(Outline { ..exact_outline, shift_along: 0.2, shift_up: 0.2 }, [small_vent])
    == ["portrait (0.2, 0.2) 17+0", "none", "none"]
}

test "a layout that may fit more is measured for, and offered only if it does" {
  (slope, offer, measured_for) = each(
    (Range(5, 5.4), "none", "landscape (0, 0) 12+4"),
    (exactly(5.3), "landscape (0, 0) 16+0", "none"),
    (exactly(5.299), "none", "none"),
  )
  expect outcome(Outline { width: exactly(7.5), slope }, [])
    == ["portrait (0, 0) 12+0", offer, measured_for]
}

test "one layout can be offered while another is measured for" {
  (width, offer, measured_for) = each(
    (Range(7.5, 7.7), "landscape (0, 0) 15+0", "portrait (0.2, 0) 13+3"),
    (exactly(7.7), "portrait (0.2, 0) 16+0", "none"),
    (exactly(7.699), "landscape (0, 0) 15+0", "none"),
  )
  expect outcome(Outline { width, slope: exactly(5.8) }, [small_vent])
    == ["portrait (0, 0) 14+0", offer, measured_for]
}

test "a layout that can't win is only measured for while it's the saved one" {
  outline = Outline { width: Range(8.8, 9), slope: exactly(5.8) }
  expect outcome(outline, []) == ["portrait (0, 0) 21+0", "none", "none"]
  expect outcome(Outline { ..outline, orientation: :landscape }, [])
    == ["landscape (0, 0) 16+4", "portrait (0, 0) 21+0", "landscape (0, 0) 16+4"]
}

test "the compared shifts stop short of a panel's side plus the gap" {
  expect shifts(1, 0.1).last() == 1 and shifts(1, 0.101).last() == 1.1
  expect shifts(3, 0.5).last() == 3.4 and shifts(0.5, 0) == [0, 0.1, 0.2, 0.3, 0.4]
}

// Past the wall there's room for two panels. A shift of 0.1 m needs the roof to be 3.25 m for both.
test "nothing is measured just to match a saved layout whose shift is too large to be offered" {
  squares = Standard {
    panel_width: 1.05,
    panel_length: 1.05,
    gap: 0,
    edge_clearance: 0,
    obstacle_clearance: 0,
  }

  wall = Footprint { across: exactly(0), up: exactly(0), width: exactly(1.1), depth: exactly(2) }
  outline = Outline { width: Range(3.2, 3.3), slope: exactly(1.05) }
  expect outcome(outline, [wall], standard: squares)
    == ["portrait (0, 0) 1+0", "none", "portrait (0.1, 0) 1+1"]
  expect outcome(Outline { ..outline, shift_along: 1.1 }, [wall], standard: squares)
    == ["portrait (1.1, 0) 2+0", "none", "none"]
}

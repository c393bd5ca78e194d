// A standard and a roof with round numbers, so that tests can be worked out by hand.
//
// In portrait, the columns cover 0.5–1.5, 1.6–2.6, 2.7–3.7, 3.8–4.8, 4.9–5.9 and 6–7 m, and the
// rows cover 0.5–2, 2.1–3.6 and 3.7–5.2 m.
import ./lengths { Range, exactly }
import ./roof { Footprint, Obstacle, Outline, Roof }
import ./standard { Standard }

pub const plain_standard = Standard {
  panel_width: 1,
  panel_length: 1.5,
  gap: 0.1,
  edge_clearance: 0.5,
  obstacle_clearance: 0.2,
}

// All three rows fit. The sixth column needs 7.5 m, so 15 panels are certain and 3 doubtful.
pub const rough_outline = Outline {
  width: Range(7, 8),
  slope: Range(5.8, 6.2),
  corner: :left,
  orientation: :portrait,
}

// This has 10 certain panels and 14 doubtful. The slope length has 12 at stake, and the width 4.
pub const vague_outline = Outline { width: Range(7, 8), slope: Range(5.5, 8) }

// This takes the second panel of the middle row. It takes the third too if it ends past 2.5 m.
pub const rough_chimney = Footprint {
  across: Range(1.8, 2.1),
  up: Range(2.4, 2.6),
  width: Range(0.5, 0.6),
  depth: exactly(0.5),
}

// With `small_vent` this has 14 certain panels and no doubtful ones. The vent is where four panels
// meet, so shifting the grid by 0.2 m each way gives 17.
pub const exact_outline = Outline { width: exactly(8), slope: exactly(6.2) }

pub const small_vent = Footprint {
  across: exactly(2.6),
  up: exactly(2),
  width: exactly(0.1),
  depth: exactly(0.1),
}

// With `small_vent` this offers landscape (0, 0), and is measured for portrait (0.2, 0).
pub const narrow_outline = Outline { width: Range(7.5, 7.7), slope: exactly(5.8) }

pub fn roof_with(outline: Outline, footprints: [Footprint]) -> Roof {
  var obstacles = List<Obstacle>()
  for i, footprint in footprints {
    obstacles.push(Obstacle { number: i + 1, kind: :chimney, footprint })
  }

  Roof { outline, obstacles }
}

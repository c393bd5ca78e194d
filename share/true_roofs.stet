// What it means for a panel to be certain, doubtful or not drawn, in terms of the roofs that the
// ranges allow. The definitions at the top share no code with grid.stet.
import ./grid { Panel, Span, plan }
import ./guarantees { has_area, is_in }
import ./lengths { Length, Meters }
import ./roof { Footprint, Layout, Roof, Shift }
import ./standard { Clearance, PanelSide, Standard }

pub data TrueObstacle { across: Length, up: Length, width: Length, depth: Length }

// One value for each of a survey's measurements.
pub spec data TrueRoof { width: Length, slope: Length, obstacles: List<TrueObstacle> }

pub spec fn TrueObstacle.is_within(self, footprint: Footprint) -> Bool {
  is_in(@across, footprint.across)
    and is_in(@up, footprint.up)
    and is_in(@width, footprint.width)
    and is_in(@depth, footprint.depth)
}

pub spec fn TrueRoof.is_within(self, roof: Roof) -> Bool {
  is_in(@width, roof.outline.width)
    and is_in(@slope, roof.outline.slope)
    and @obstacles.size == roof.obstacles.size
    and every i in 0..@obstacles.size { @obstacles[i].is_within(roof.obstacles[i].footprint) }
}

pub spec fn clears(panel: Panel, obstacle: TrueObstacle, clearance: Clearance) -> Bool {
  obstacle.across - panel.across.end >= clearance
    or panel.across.start - (obstacle.across + obstacle.width) >= clearance
    or obstacle.up - panel.up.end >= clearance
    or panel.up.start - (obstacle.up + obstacle.depth) >= clearance
}

pub spec fn fits(panel: Panel, actual: TrueRoof, standard: Standard) -> Bool {
  panel.across.start >= standard.edge_clearance
    and panel.up.start >= standard.edge_clearance
    and actual.width - panel.across.end >= standard.edge_clearance
    and actual.slope - panel.up.end >= standard.edge_clearance
    and every obstacle in actual.obstacles { clears(panel, obstacle, standard.obstacle_clearance) }
}

// This grid goes on past the edges of any roof.
pub spec fn is_on_grid(panel: Panel, layout: Layout, standard: Standard) -> Bool {
  (short, long) = (standard.panel_width, standard.panel_length)
  match layout.orientation {
    :portrait => is_in_line(panel.across, short, layout.along, standard)
      and is_in_line(panel.up, long, layout.up, standard)
    :landscape => is_in_line(panel.across, long, layout.along, standard)
      and is_in_line(panel.up, short, layout.up, standard)
  }
}

spec fn is_in_line(span: Span, side: PanelSide, shift: Shift, standard: Standard) -> Bool {
  span.end == span.start + side
    and any place: Size { span.start == start_of(place, side, shift, standard) }
}

spec fn start_of(place: Int, side: PanelSide, shift: Shift, standard: Standard) -> Meters {
  standard.edge_clearance + shift + (side + standard.gap) * place
}

// ## What the drawing says

pub proof fn drawn_panels_are_on_the_grid(roof: Roof, standard: Standard, panel: Panel) {
  require plan(roof, standard).certain.has(panel) or plan(roof, standard).doubtful.has(panel)
  claim is_on_grid(panel, roof.outline.layout(), standard) and has_area(panel)

  candidates_are_the_grid(roof, standard, panel)
}

pub proof fn no_doubtful_panel_is_counted_twice(roof: Roof, standard: Standard) {
  claim plan(roof, standard).doubtful.all_distinct(panel => panel)
}

pub proof fn a_certain_panel_fits_every_roof(
  roof: Roof,
  standard: Standard,
  panel: Panel,
  actual: TrueRoof,
) {
  require plan(roof, standard).certain.has(panel) and actual.is_within(roof)
  claim fits(panel, actual, standard)
}

pub proof fn a_doubtful_panel_fits_some_roofs_and_not_others(
  roof: Roof,
  standard: Standard,
  panel: Panel,
) {
  require plan(roof, standard).doubtful.has(panel)
  claim any actual: TrueRoof { actual.is_within(roof) and fits(panel, actual, standard) }
  claim any actual: TrueRoof { actual.is_within(roof) and not fits(panel, actual, standard) }

  drawn_panels_are_on_the_grid(roof, standard, panel)
  fits_at_best(roof, standard, panel)
  misses_at_worst(roof, standard, panel)
}

pub proof fn an_undrawn_panel_fits_no_roof(
  roof: Roof,
  standard: Standard,
  panel: Panel,
  actual: TrueRoof,
) {
  require is_on_grid(panel, roof.outline.layout(), standard) and actual.is_within(roof)
  claim if fits(panel, actual, standard) {
    plan(roof, standard).certain.has(panel) or plan(roof, standard).doubtful.has(panel)
  }

  candidates_are_the_grid(roof, standard, panel)
  prove if fits(panel, actual, standard) { grid.fit(panel, roof, standard) is not :impossible }
}

// ## The grid that's drawn leaves nothing out

proof fn candidates_are_the_grid(roof: Roof, standard: Standard, panel: Panel) {
  claim grid.candidates(roof.outline, standard).has(panel)
    == (is_on_grid(panel, roof.outline.layout(), standard)
      and panel.across.end + standard.edge_clearance <= roof.outline.width.high
      and panel.up.end + standard.edge_clearance <= roof.outline.slope.high)

  spec size = grid.panel_size(standard, roof.outline.orientation)
  places_are_the_line(
    panel.across, size.0, roof.outline.shift_along, roof.outline.width.high, standard,
  )
  places_are_the_line(panel.up, size.1, roof.outline.shift_up, roof.outline.slope.high, standard)
}

proof fn places_are_the_line(
  span: Span,
  side: PanelSide,
  shift: Shift,
  length: Length,
  standard: Standard,
) {
  spec has_room = span.end + standard.edge_clearance <= length
  claim grid.has_place(span, side, shift, length, standard)
    == (is_in_line(span, side, shift, standard) and has_room)

  prove every place in 0..80 {
    grid.span_at(place, side, shift, standard).start == start_of(place, side, shift, standard)
  }

  prove every place: Size {
    if start_of(place, side, shift, standard) + side <= length {
      place < 80
        and grid.span_at(place, side, shift, standard).start
          == start_of(place, side, shift, standard)
    }
  }
}

// ## The best and the worst roof for a panel, which only the proofs use

// At its best, an obstacle is as small as it can be. It's past the panel if it can be, and
// otherwise as far short of it as it can be.
internal spec fn best_obstacle(
  panel: Panel,
  footprint: Footprint,
  clearance: Clearance,
) -> TrueObstacle {
  Footprint { across, up, width, depth } = footprint
  TrueObstacle {
    across: if across.high - panel.across.end >= clearance { across.high } else { across.low },
    up: if up.high - panel.up.end >= clearance { up.high } else { up.low },
    width: width.low,
    depth: depth.low,
  }
}

internal spec fn best_roof(panel: Panel, roof: Roof, standard: Standard) -> TrueRoof {
  TrueRoof {
    width: roof.outline.width.high,
    slope: roof.outline.slope.high,
    obstacles: roof.obstacles.map(
      it => best_obstacle(panel, it.footprint, standard.obstacle_clearance)
    ),
  }
}

internal proof fn fits_at_best(roof: Roof, standard: Standard, panel: Panel) {
  require plan(roof, standard).doubtful.has(panel)

  spec best = best_roof(panel, roof, standard)
  claim best.is_within(roof) and fits(panel, best, standard)
}

// At its worst, it's as large as it can be, and as near as it can get to being inside the panel.
internal spec fn worst_obstacle(panel: Panel, footprint: Footprint) -> TrueObstacle {
  Footprint { across, up, width, depth } = footprint
  TrueObstacle {
    across: max(across.low, min(panel.across.start + 0.001, across.high)),
    up: max(up.low, min(panel.up.start + 0.001, up.high)),
    width: width.high,
    depth: depth.high,
  }
}

spec fn worst_roof(panel: Panel, roof: Roof) -> TrueRoof {
  TrueRoof {
    width: roof.outline.width.low,
    slope: roof.outline.slope.low,
    obstacles: roof.obstacles.map(it => worst_obstacle(panel, it.footprint)),
  }
}

proof fn misses_at_worst(roof: Roof, standard: Standard, panel: Panel) {
  require has_area(panel) and plan(roof, standard).doubtful.has(panel)

  spec worst = worst_roof(panel, roof)
  claim worst.is_within(roof) and not fits(panel, worst, standard)
}

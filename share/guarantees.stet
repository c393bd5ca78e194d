// What the drawing promises, proved for every roof and every standard. The definitions here speak
// of true measurements, and share no code with grid.stet, which works on the ends of the ranges.
import ./contents { Contents }
import ./grid { Panel, plan }
import ./lengths { Length, Range }
import ./measurements { Measurement }
import ./roof { Footprint, Outline, Roof }
import ./standard { Clearance, Standard }

// ## Every certain panel clears the edges and the obstacles

pub spec fn is_in(value: Length, range: Range) -> Bool { range.low <= value <= range.high }

spec fn always_clears_edges(panel: Panel, outline: Outline, clearance: Clearance) -> Bool {
  every width: Length, slope: Length {
    if is_in(width, outline.width) and is_in(slope, outline.slope) {
      panel.across.start >= clearance
        and panel.up.start >= clearance
        and width - panel.across.end >= clearance
        and slope - panel.up.end >= clearance
    }
  }
}

spec fn always_clears(panel: Panel, footprint: Footprint, clearance: Clearance) -> Bool {
  every across: Length, up: Length, width: Length, depth: Length {
    if is_in(across, footprint.across)
        and is_in(up, footprint.up)
        and is_in(width, footprint.width)
        and is_in(depth, footprint.depth) {
      across - panel.across.end >= clearance
        or panel.across.start - (across + width) >= clearance
        or up - panel.up.end >= clearance
        or panel.up.start - (up + depth) >= clearance
    }
  }
}

spec fn always_fits(panel: Panel, roof: Roof, standard: Standard) -> Bool {
  always_clears_edges(panel, roof.outline, standard.edge_clearance)
    and every obstacle in roof.obstacles {
      always_clears(panel, obstacle.footprint, standard.obstacle_clearance)
    }
}

pub proof fn certain_panels_always_fit(roof: Roof, standard: Standard) {
  claim every panel in plan(roof, standard).certain { always_fits(panel, roof, standard) }
}

// Otherwise a drawing with no panels at all would keep every promise here.
pub proof fn panels_that_always_fit_are_certain(roof: Roof, standard: Standard, panel: Panel) {
  require grid.candidates(roof.outline, standard).has(panel)
  require always_fits(panel, roof, standard)
  claim plan(roof, standard).certain.has(panel)

  spec outline = roof.outline
  prove is_in(outline.width.low, outline.width) and is_in(outline.slope.low, outline.slope)
  prove has_area(panel)
  prove every obstacle in roof.obstacles {
    grid.obstacle_fit(panel, obstacle.footprint, standard.obstacle_clearance) is :certain
  } by {
    worst_case_is_in_range(panel, obstacle.footprint, standard.obstacle_clearance)
  }

  prove grid.fit(panel, roof, standard) is :certain
}

pub spec fn has_area(panel: Panel) -> Bool {
  panel.across.end - panel.across.start >= 0.5 and panel.up.end - panel.up.start >= 0.5
}

// At its worst, an obstacle is as large as it can be, and as near as it can get to being inside the
// panel's corner.
proof fn worst_case_is_in_range(panel: Panel, footprint: Footprint, clearance: Clearance) {
  require has_area(panel) and always_clears(panel, footprint, clearance)
  claim grid.obstacle_fit(panel, footprint, clearance) is :certain

  spec across: Length =
    max(footprint.across.low, min(panel.across.start + 0.001, footprint.across.high))
  spec up: Length = max(footprint.up.low, min(panel.up.start + 0.001, footprint.up.high))
  prove is_in(across, footprint.across) and is_in(footprint.width.high, footprint.width)
  prove is_in(up, footprint.up) and is_in(footprint.depth.high, footprint.depth)
}

// Otherwise a count could include panels that can't all be fitted.
pub proof fn certain_panels_never_overlap(roof: Roof, standard: Standard) {
  spec certain = plan(roof, standard).certain
  claim every later in 0..certain.size {
    every earlier in 0..later {
      certain[earlier].across.end + standard.gap <= certain[later].across.start
        or certain[earlier].up.end + standard.gap <= certain[later].up.start
    }
  }
}

// Otherwise a panel could clear everything just by being drawn too small.
pub proof fn certain_panels_are_full_size(roof: Roof, standard: Standard) {
  claim every panel in plan(roof, standard).certain {
    (across, up) = (panel.across.end - panel.across.start, panel.up.end - panel.up.start)
    match roof.outline.orientation {
      :portrait => across == standard.panel_width and up == standard.panel_length
      :landscape => across == standard.panel_length and up == standard.panel_width
    }
  }
}

// ## Narrowing a range never lowers the count

spec fn is_within(narrow: Range, wide: Range) -> Bool {
  wide.low <= narrow.low and narrow.high <= wide.high
}

pub spec fn is_narrower_outline(narrow: Outline, wide: Outline) -> Bool {
  narrow.layout() == wide.layout()
    and is_within(narrow.width, wide.width)
    and is_within(narrow.slope, wide.slope)
}

pub spec fn is_narrower_footprint(narrow: Footprint, wide: Footprint) -> Bool {
  is_within(narrow.across, wide.across)
    and is_within(narrow.up, wide.up)
    and is_within(narrow.width, wide.width)
    and is_within(narrow.depth, wide.depth)
}

// It's the same roof, with any number of its ranges narrowed.
pub spec fn is_narrowing(narrow: Roof, wide: Roof) -> Bool {
  is_narrower_outline(narrow.outline, wide.outline)
    and narrow.obstacles.size == wide.obstacles.size
    and every i in 0..wide.obstacles.size {
      is_narrower_footprint(narrow.obstacles[i].footprint, wide.obstacles[i].footprint)
    }
}

pub proof fn narrowing_loses_no_panel(narrow: Roof, wide: Roof, standard: Standard) {
  require is_narrowing(narrow, wide)

  spec before = plan(wide, standard).certain
  spec after = plan(narrow, standard).certain
  claim every panel in before { after.has(panel) }
  claim after.size >= before.size

  prove every panel in before { after.has(panel) } by {
    stays_certain(panel, narrow, wide, standard)
  }

  // No panel is listed twice, so keeping every one of them keeps the count.
  certain_panels_never_overlap(wide, standard)
  certain_panels_are_full_size(wide, standard)
  prove before.all_distinct(panel => panel)
  pigeonhole(before, panel => panel, after)
}

proof fn stays_certain(panel: Panel, narrow: Roof, wide: Roof, standard: Standard) {
  require is_narrowing(narrow, wide) and plan(wide, standard).certain.has(panel)
  claim plan(narrow, standard).certain.has(panel)

  prove grid.fit(panel, wide, standard) is :certain
  prove grid.fit(panel, narrow, standard) is :certain
  prove grid.candidates(narrow.outline, standard).has(panel)
}

// Entering a tape reading is one way to narrow a range.
pub proof fn a_reading_loses_no_panel(
  roof: Roof,
  standard: Standard,
  measurement: Measurement,
  reading: Length,
) {
  claim if measurement.pinned_in(roof, reading) is some(after) {
    plan(after, standard).certain.size >= plan(roof, standard).certain.size
  }

  if measurement.pinned_in(roof, reading) is some(pinned) {
    narrowing_loses_no_panel(pinned, roof, standard)
  }
}

// Each survey is drawn with its own copy of the standard.
pub spec fn certain_count(contents: Contents) -> Int {
  opaque
  plan(contents.roof, contents.standard).certain.size
}

// This is the form in which the server's proofs use it.
pub proof fn narrowing_keeps_count(before: Contents, after: Contents) {
  about certain_count(before), certain_count(after)
  claim if is_narrowing(after.roof, before.roof) and after.standard == before.standard {
    certain_count(after) >= certain_count(before)
  }

  if is_narrowing(after.roof, before.roof) {
    narrowing_loses_no_panel(after.roof, before.roof, before.standard)
  }
}

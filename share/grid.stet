// Lays a grid of panels on a roof, and sorts them into certain and doubtful. A panel's place never
// depends on a measurement, which is why measuring can't move one that was certain.
import ./lengths { Length, Meters, Range }
import ./roof { Footprint, Orientation, Outline, Roof }
import ./standard { Clearance, PanelSide, Standard }

// The stretch that something covers in one direction, measured from the starting corner.
pub data Span { start: Meters, end: Meters }

pub data Panel { across: Span, up: Span }

// Whether something holds for all the values within the ranges, for some of them, or for none.
pub type Fit = certain | doubtful | impossible

pub data Plan { certain: List<Panel>, doubtful: List<Panel> }

pub fn plan(roof: Roof, standard: Standard) -> Plan {
  panels = candidates(roof.outline, standard)
  Plan {
    certain: panels.filter(panel => fit(panel, roof, standard) is :certain),
    doubtful: panels.filter(panel => fit(panel, roof, standard) is :doubtful),
  }
}

// ## The grid

// Returns the panels that the largest possible roof has room for, a row at a time.
pub fn candidates(outline: Outline, standard: Standard) -> List<Panel> {
  (width, height) = panel_size(standard, outline.orientation)
  columns = spans(width, outline.width.high, standard)
  rows = spans(height, outline.slope.high, standard)
  rows.flat_map(up => columns.map(across => Panel { across, up }))
}

// Returns a panel's size across the roof, and then up it.
pub fn panel_size(standard: Standard, orientation: Orientation) -> (PanelSide, PanelSide) {
  match orientation {
    :portrait => (standard.panel_width, standard.panel_length)
    :landscape => (standard.panel_length, standard.panel_width)
  }
}

pub fn spans(side: PanelSide, roof_length: Length, standard: Standard) -> List<Span> {
  var found = List<Span>(), start: Meters = standard.edge_clearance
  while start + side + standard.edge_clearance <= roof_length {
    found.push(Span { start, end: start + side })
    start += side + standard.gap
  }

  found
}

// ## Whether a panel fits
// No two of these tests share a measurement, so their answers can simply be combined.

pub fn fit(panel: Panel, roof: Roof, standard: Standard) -> Fit {
  // The grid begins a clearance in from the near edges, so only the far ones are in question.
  edges = both(
    ends_before(panel.across, roof.outline.width, standard.edge_clearance),
    ends_before(panel.up, roof.outline.slope, standard.edge_clearance),
  )
  both(edges, obstacles_fit(panel, roof, standard.obstacle_clearance))
}

fn obstacles_fit(panel: Panel, roof: Roof, clearance: Clearance) -> Fit {
  if roof.obstacles.all(it => obstacle_fit(panel, it.footprint, clearance) is :certain) {
    :certain
  } else if roof.obstacles.any(it => obstacle_fit(panel, it.footprint, clearance) is :impossible) {
    :impossible
  } else {
    :doubtful
  }
}

// A panel is clear of an obstacle if it's far enough away on any one of the four sides.
fn obstacle_fit(panel: Panel, footprint: Footprint, clearance: Clearance) -> Fit {
  either(
    misses(panel.across, footprint.across, footprint.width, clearance),
    misses(panel.up, footprint.up, footprint.depth, clearance),
  )
}

pub fn misses(span: Span, position: Range, size: Range, clearance: Clearance) -> Fit {
  either(ends_before(span, position, clearance), starts_after(span, position, size, clearance))
}

pub fn ends_before(span: Span, position: Range, clearance: Clearance) -> Fit {
  needed = span.end + clearance
  judge(at_worst: needed <= position.low, at_best: needed <= position.high)
}

pub fn starts_after(span: Span, position: Range, size: Range, clearance: Clearance) -> Fit {
  room = span.start - clearance
  judge(at_worst: position.high + size.high <= room, at_best: position.low + size.low <= room)
}

table judge(at_worst: Bool, at_best: Bool) -> Fit {
  true  | _     => :certain
  false | true  => :doubtful
  false | false => :impossible
}

table both(first: Fit, second: Fit) -> Fit {
  :certain    | :certain    => :certain
  :impossible | _           => :impossible
  _           | :impossible => :impossible
  _           | _           => :doubtful
}

table either(first: Fit, second: Fit) -> Fit {
  :impossible | :impossible => :impossible
  :certain    | _           => :certain
  _           | :certain    => :certain
  _           | _           => :doubtful
}

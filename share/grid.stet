// Lays a grid of panels on a roof, and sorts them into certain and doubtful. A panel's place never
// depends on a measurement, which is why measuring can't move one that was certain.
// guarantees.stet and true_roofs.stet prove what this file promises.
import ./lengths { Length, Meters, Range }
import ./roof { Footprint, Orientation, Outline, Roof, Shift }
import ./standard { Clearance, Gap, PanelSide, Standard }

// The stretch that something covers in one direction, measured from the starting corner.
pub data Span { start: Meters, end: Meters }

pub data Panel { across: Span, up: Span }

// The proofs need this to know that no sum overflows.
internal spec fn Panel.is_on_largest_roof(self) -> Bool {
  0 <= @across.start < @across.end <= 40 and 0 <= @up.start < @up.end <= 40
}

// Whether something holds for all the values within the ranges, for some of them, or for none.
pub type Fit = certain | doubtful | impossible

pub data Plan { certain: List<Panel>, doubtful: List<Panel> }

pub fn plan(roof: Roof, standard: Standard) -> Plan {
  claim never panics
  claim terminates
  claim every panel in result.doubtful { panel.is_on_largest_roof() }

  panels = candidates(roof.outline, standard)
  Plan {
    certain: panels.filter(panel => fit(panel, roof, standard) is :certain),
    doubtful: panels.filter(panel => fit(panel, roof, standard) is :doubtful),
  }
}

// ## The grid

// The longest roof has room for this many of the smallest panel.
const max_in_line = 80

// Returns the panels that the largest possible roof has room for, a row at a time.
pub fn candidates(outline: Outline, standard: Standard) -> List<Panel> {
  spec size = panel_size(standard, outline.orientation)
  claim every panel: Panel {
    result.has(panel)
      == (has_place(panel.across, size.0, outline.shift_along, outline.width.high, standard)
        and has_place(panel.up, size.1, outline.shift_up, outline.slope.high, standard))
  }

  (width, height) = panel_size(standard, outline.orientation)
  columns = spans(width, outline.shift_along, outline.width.high, standard)
  rows = spans(height, outline.shift_up, outline.slope.high, standard)
  crossings(columns, rows, standard.gap)
}

fn crossings(columns: [Span], rows: [Span], gap: Gap) -> List<Panel> {
  proved require columns.size <= max_in_line and rows.size <= max_in_line
  proved require are_spaced(columns, gap) and are_spaced(rows, gap)
  claim every panel in result { columns.has(panel.across) and rows.has(panel.up) }
  claim every up in rows {
    every across in columns { result.has(Panel { across, up }) }
  }

  claim are_apart(result, gap)
  claim result == row_by_row(columns, rows)

  var panels = List<Panel>()
  for row, up in rows {
    invariant every panel in panels { columns.has(panel.across) and rows[..row].has(panel.up) }
    invariant every r in 0..row {
      every across in columns { panels.has(Panel { across, up: rows[r] }) }
    }

    invariant are_apart(panels, gap) and panels.size <= row * max_in_line

    panels.append(columns.map(across => Panel { across, up }))
  }

  panels
}

internal spec fn row_by_row(columns: [Span], rows: [Span]) -> [Panel] {
  up = rows.last() else return []
  row_by_row(columns, rows[..rows.size - 1]) + columns.map(across => Panel { across, up })
}

spec fn are_spaced(line: [Span], gap: Gap) -> Bool {
  every later in 0..line.size {
    every earlier in 0..later { line[earlier].end + gap <= line[later].start }
  }
}

spec fn are_apart(panels: [Panel], gap: Gap) -> Bool {
  every later in 0..panels.size {
    every earlier in 0..later {
      panels[earlier].across.end + gap <= panels[later].across.start
        or panels[earlier].up.end + gap <= panels[later].up.start
    }
  }
}

// Returns a panel's size across the roof, and then up it.
pub fn panel_size(standard: Standard, orientation: Orientation) -> (PanelSide, PanelSide) {
  match orientation {
    :portrait => (standard.panel_width, standard.panel_length)
    :landscape => (standard.panel_length, standard.panel_width)
  }
}

// Returns the columns or the rows that fit in `roof_length`.
pub fn spans(side: PanelSide, shift: Shift, roof_length: Length, standard: Standard) -> List<Span> {
  claim every span: Span {
    result.has(span) == has_place(span, side, shift, roof_length, standard)
  }

  claim are_spaced(result, standard.gap) and result.size <= max_in_line
  claim every span in result {
    span.start >= standard.edge_clearance + shift and span.end - span.start == side
  }

  // The last panel needs no gap after it.
  room = roof_length - shift - standard.edge_clearance * 2 + standard.gap
  count = max(0, room.units) / (side + standard.gap).units
  List.filled_by(count, i => span_at(i, side, shift, standard))
}

internal spec fn has_place(
  span: Span,
  side: PanelSide,
  shift: Shift,
  roof_length: Length,
  standard: Standard,
) -> Bool {
  span.end + standard.edge_clearance <= roof_length
    and any i in 0..max_in_line { span == span_at(i, side, shift, standard) }
}

internal fn span_at(index: Int, side: PanelSide, shift: Shift, standard: Standard) -> Span {
  start = standard.edge_clearance + shift + (side + standard.gap) * index
  Span { start, end: start + side }
}

// ## Whether a panel fits
// No two of these tests share a measurement, so their answers can simply be combined.

pub fn fit(panel: Panel, roof: Roof, standard: Standard) -> Fit {
  // The grid begins at least a clearance in from the near edges, so only the far ones are in
  // question.
  edges = both(
    ends_before(panel.across, roof.outline.width, standard.edge_clearance),
    ends_before(panel.up, roof.outline.slope, standard.edge_clearance),
  )
  both(edges, obstacles_fit(panel, roof, standard.obstacle_clearance))
}

fn obstacles_fit(panel: Panel, roof: Roof, clearance: Clearance) -> Fit {
  if roof.obstacles.all(it => obstacle_fit(panel, it.footprint, clearance) is :certain) {
    :certain
  } else if roof.obstacles.any(it => obstacle_fit(panel, it.footprint, clearance) is :impossible) {
    :impossible
  } else {
    :doubtful
  }
}

// A panel is clear of an obstacle if it's far enough away on any one of the four sides.
pub fn obstacle_fit(panel: Panel, footprint: Footprint, clearance: Clearance) -> Fit {
  either(
    misses(panel.across, footprint.across, footprint.width, clearance),
    misses(panel.up, footprint.up, footprint.depth, clearance),
  )
}

pub fn misses(span: Span, position: Range, size: Range, clearance: Clearance) -> Fit {
  either(ends_before(span, position, clearance), starts_after(span, position, size, clearance))
}

pub fn ends_before(span: Span, position: Range, clearance: Clearance) -> Fit {
  needed = span.end + clearance
  judge(at_worst: needed <= position.low, at_best: needed <= position.high)
}

pub fn starts_after(span: Span, position: Range, size: Range, clearance: Clearance) -> Fit {
  room = span.start - clearance
  judge(at_worst: position.high + size.high <= room, at_best: position.low + size.low <= room)
}

table judge(at_worst: Bool, at_best: Bool) -> Fit {
  true  | _     => :certain
  false | true  => :doubtful
  false | false => :impossible
}

table both(first: Fit, second: Fit) -> Fit {
  :certain    | :certain    => :certain
  :impossible | _           => :impossible
  _           | :impossible => :impossible
  _           | _           => :doubtful
}

table either(first: Fit, second: Fit) -> Fit {
  :impossible | :impossible => :impossible
  :certain    | _           => :certain
  _           | :certain    => :certain
  _           | _           => :doubtful
}

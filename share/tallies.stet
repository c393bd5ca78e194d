// Counts the panels that a layout would have, without drawing them. The largest roof's layouts have
// some 450,000 between them, which is too many for a phone to try against every obstacle. But an
// obstacle is only in a panel's way if it's in both its column and its row, so those are tried.
import ./grid { Fit, Span, ends_before, misses }
import ./roof { Layout, Roof }
import ./standard { Standard }

pub data Tally { layout: Layout, certain: Size, doubtful: Size }

// No roof within the ranges fits more. None may fit as many, if two panels can't both fit.
pub fn Tally.total(self) -> Int { @certain + @doubtful }

pub fn tally(roof: Roof, standard: Standard, layout: Layout) -> Tally {
  (width, height) = grid.panel_size(standard, layout.orientation)
  columns = grid.spans(width, layout.along, roof.outline.width.high, standard)
    .map(it => column_at(it, roof, standard))
  rows = grid.spans(height, layout.up, roof.outline.slope.high, standard)
    .map(it => row_at(it, roof, standard))
  Tally {
    layout,
    certain: count_crossings(:certain, columns, rows),
    doubtful: count_crossings(:doubtful, columns, rows),
  }
}

// A column or a row. It has a bit for each obstacle that may reach it, and for each that must.
data Line { clears_edge: Bool, may_reach: u32, must_reach: u32 }

fn column_at(span: Span, roof: Roof, standard: Standard) -> Line {
  clearance = standard.obstacle_clearance
  line(
    ends_before(span, roof.outline.width, standard.edge_clearance),
    roof.obstacles.map(it => misses(span, it.footprint.across, it.footprint.width, clearance)),
  )
}

fn row_at(span: Span, roof: Roof, standard: Standard) -> Line {
  clearance = standard.obstacle_clearance
  line(
    ends_before(span, roof.outline.slope, standard.edge_clearance),
    roof.obstacles.map(it => misses(span, it.footprint.up, it.footprint.depth, clearance)),
  )
}

fn line(edge: Fit, obstacles: [Fit]) -> Line {
  var may_reach: u32 = 0, must_reach: u32 = 0
  for i, fit in obstacles {
    if fit is not :certain { may_reach |= 1 << i }
    if fit is :impossible { must_reach |= 1 << i }
  }

  Line { clears_edge: edge is :certain, may_reach, must_reach }
}

fn count_crossings(fit: Fit, columns: [Line], rows: [Line]) -> Size {
  rows.sum(row => columns.count(column => crossing_fit(column, row) == fit))
}

fn crossing_fit(column: Line, row: Line) -> Fit {
  if (column.must_reach & row.must_reach) != 0 {
    :impossible
  } else if (column.may_reach & row.may_reach) == 0 and column.clears_edge and row.clears_edge {
    :certain
  } else {
    :doubtful
  }
}

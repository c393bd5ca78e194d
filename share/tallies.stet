// Counts the panels that a layout would have, without drawing them. The largest roof's layouts have
// some 450,000 between them, which is too many for a phone to try against every obstacle. But an
// obstacle is only in a panel's way if it's in both its column and its row, so those are tried.
import ./grid { Fit, Panel, Span, ends_before, misses }
import ./lengths { Range }
import ./roof { Layout, Roof }
import ./standard { Standard }

pub data Tally { layout: Layout, certain: Size, doubtful: Size }

// No roof within the ranges fits more. None may fit as many, if two panels can't both fit.
pub fn Tally.total(self) -> Int { @certain + @doubtful }

// These are the counts on the layout's drawing.
pub spec fn certain_in(roof: Roof, standard: Standard, layout: Layout) -> Int {
  opaque
  grid.plan(roof.with_layout(layout), standard).certain.size
}

pub spec fn doubtful_in(roof: Roof, standard: Standard, layout: Layout) -> Int {
  opaque
  grid.plan(roof.with_layout(layout), standard).doubtful.size
}

pub spec fn Tally.is_as_drawn(self, roof: Roof, standard: Standard) -> Bool {
  @certain == certain_in(roof, standard, @layout)
    and @doubtful == doubtful_in(roof, standard, @layout)
}

pub fn tally(roof: Roof, standard: Standard, layout: Layout) -> Tally {
  claim result.layout == layout and result.is_as_drawn(roof, standard)

  (width, height) = grid.panel_size(standard, layout.orientation)
  across = grid.spans(width, layout.along, roof.outline.width.high, standard)
  up = grid.spans(height, layout.up, roof.outline.slope.high, standard)
  columns = across.map(it => column_at(it, roof, standard))
  rows = up.map(it => row_at(it, roof, standard))

  spec laid = roof.with_layout(layout)
  spec panels = grid.row_by_row(across, up)
  proof plan_returns(laid, standard)
  proof a_plan_counts_its_candidates(laid, standard)
  prove grid.candidates(laid.outline, standard) == panels
  prove certain_in(roof, standard, layout) == count_panels(:certain, panels, laid, standard)
  prove doubtful_in(roof, standard, layout) == count_panels(:doubtful, panels, laid, standard)
  proof counts_agree(:certain, across, up, columns, rows, laid, standard)
  proof counts_agree(:doubtful, across, up, columns, rows, laid, standard)
  Tally {
    layout,
    certain: count_crossings(:certain, columns, rows),
    doubtful: count_crossings(:doubtful, columns, rows),
  }
}

// A column or a row. It has a bit for each obstacle that may reach it, and for each that must.
data Line { clears_edge: Bool, may_reach: u32, must_reach: u32 }

fn column_at(span: Span, roof: Roof, standard: Standard) -> Line {
  proved require has_room(span, roof.outline.width, standard)
  claim is_column(result, span, roof, standard)

  clearance = standard.obstacle_clearance
  line(
    ends_before(span, roof.outline.width, standard.edge_clearance),
    roof.obstacles.map(it => misses(span, it.footprint.across, it.footprint.width, clearance)),
  )
}

fn row_at(span: Span, roof: Roof, standard: Standard) -> Line {
  proved require has_room(span, roof.outline.slope, standard)
  claim is_row(result, span, roof, standard)

  clearance = standard.obstacle_clearance
  line(
    ends_before(span, roof.outline.slope, standard.edge_clearance),
    roof.obstacles.map(it => misses(span, it.footprint.up, it.footprint.depth, clearance)),
  )
}

fn line(edge: Fit, obstacles: [Fit]) -> Line {
  proved require obstacles.size <= 32
  claim result.clears_edge == (edge is :certain)
  claim result.has_only(obstacles.size) and every at, fit in obstacles { result.records(at, fit) }

  var may_reach: u32 = 0, must_reach: u32 = 0
  for i, fit in obstacles {
    invariant every at in 0..32 {
      has_bit(may_reach, at) == (at < i and obstacles[at] is not :certain)
    }

    invariant every at in 0..32 {
      has_bit(must_reach, at) == (at < i and obstacles[at] is :impossible)
    }

    if fit is not :certain { may_reach |= 1 << i }
    if fit is :impossible { must_reach |= 1 << i }
  }

  Line { clears_edge: edge is :certain, may_reach, must_reach }
}

fn count_crossings(fit: Fit, columns: [Line], rows: [Line]) -> Size {
  rows.sum(row => columns.count(column => crossing_fit(column, row) == fit))
}

fn crossing_fit(column: Line, row: Line) -> Fit {
  if (column.must_reach & row.must_reach) != 0 {
    :impossible
  } else if (column.may_reach & row.may_reach) == 0 and column.clears_edge and row.clears_edge {
    :certain
  } else {
    :doubtful
  }
}

// ## Lemmas

spec fn has_bit(bits: u32, at: Int) -> Bool { 0 <= at < 32 and ((bits >> at) & 1) == 1 }

spec fn has_room(span: Span, length: Range, standard: Standard) -> Bool {
  0 <= span.start < span.end and span.end + standard.edge_clearance <= length.high
}

spec fn is_column(column: Line, span: Span, roof: Roof, standard: Standard) -> Bool {
  has_room(span, roof.outline.width, standard)
    and column.clears_edge == (span.end + standard.edge_clearance <= roof.outline.width.low)
    and column.has_only(roof.obstacles.size)
    and every at, it in roof.obstacles {
      column.records(
        at,
        misses(span, it.footprint.across, it.footprint.width, standard.obstacle_clearance),
      )
    }
}

spec fn is_row(row: Line, span: Span, roof: Roof, standard: Standard) -> Bool {
  has_room(span, roof.outline.slope, standard)
    and row.clears_edge == (span.end + standard.edge_clearance <= roof.outline.slope.low)
    and row.has_only(roof.obstacles.size)
    and every at, it in roof.obstacles {
      row.records(
        at,
        misses(span, it.footprint.up, it.footprint.depth, standard.obstacle_clearance),
      )
    }
}

spec fn Line.records(self, at: Int, fit: Fit) -> Bool {
  has_bit(@may_reach, at) == (fit is not :certain)
    and has_bit(@must_reach, at) == (fit is :impossible)
}

spec fn Line.has_only(self, obstacles: Int) -> Bool {
  every at in obstacles..32 { not has_bit(@may_reach, at) and not has_bit(@must_reach, at) }
}

proof fn plan_returns(roof: Roof, standard: Standard) { claim grid.plan(roof, standard) returns _ }

// A proof can only count with a test that's known not to overflow.
fn fit_on_roof(panel: Panel, roof: Roof, standard: Standard) -> Fit {
  proved require panel.is_on_largest_roof()
  claim never panics

  grid.fit(panel, roof, standard)
}

spec fn has_fit(fit: Fit, panel: Panel, roof: Roof, standard: Standard) -> Bool {
  opaque
  panel.is_on_largest_roof() and fit_on_roof(panel, roof, standard) == fit
}

spec fn count_panels(fit: Fit, panels: [Panel], roof: Roof, standard: Standard) -> Int {
  panels.count(panel => has_fit(fit, panel, roof, standard))
}

proof fn a_plan_counts_its_candidates(roof: Roof, standard: Standard) {
  spec panels = grid.candidates(roof.outline, standard)
  claim grid.plan(roof, standard).certain.size == count_panels(:certain, panels, roof, standard)
  claim grid.plan(roof, standard).doubtful.size == count_panels(:doubtful, panels, roof, standard)

  prove every panel in panels { panel.is_on_largest_roof() }
  count_same(
    panels,
    panel => grid.fit(panel, roof, standard) is :certain,
    panel => has_fit(:certain, panel, roof, standard),
  )
  count_same(
    panels,
    panel => grid.fit(panel, roof, standard) is :doubtful,
    panel => has_fit(:doubtful, panel, roof, standard),
  )
}

proof fn lines_judge_a_panel(
  wanted: Fit,
  column: Line,
  row: Line,
  panel: Panel,
  roof: Roof,
  standard: Standard,
) {
  require is_column(column, panel.across, roof, standard) and is_row(row, panel.up, roof, standard)
  claim has_fit(wanted, panel, roof, standard) == (crossing_fit(column, row) == wanted)

  prove every at, it in roof.obstacles {
    fit = grid.obstacle_fit(panel, it.footprint, standard.obstacle_clearance)
    (has_bit(column.may_reach, at) and has_bit(row.may_reach, at)) == (fit is not :certain)
      and (has_bit(column.must_reach, at) and has_bit(row.must_reach, at)) == (fit is :impossible)
  }

  // So one `&` tries every obstacle at once.
  prove ((column.may_reach & row.may_reach) == 0) == every it in roof.obstacles {
    grid.obstacle_fit(panel, it.footprint, standard.obstacle_clearance) is :certain
  }

  prove ((column.must_reach & row.must_reach) == 0) == every it in roof.obstacles {
    grid.obstacle_fit(panel, it.footprint, standard.obstacle_clearance) is not :impossible
  }
}

proof fn a_row_agrees(
  fit: Fit,
  across: [Span],
  up: Span,
  columns: [Line],
  row: Line,
  roof: Roof,
  standard: Standard,
) {
  require columns.size == across.size and is_row(row, up, roof, standard)
  require every i in 0..across.size { is_column(columns[i], across[i], roof, standard) }
  claim columns.count(column => crossing_fit(column, row) == fit)
    == count_panels(fit, across.map(it => Panel { across: it, up }), roof, standard)

  if across.size > 0 {
    spec last = across.size - 1
    a_row_agrees(fit, across[..last], up, columns[..last], row, roof, standard)
    lines_judge_a_panel(fit, columns[last], row, Panel { across: across[last], up }, roof, standard)
  }
}

proof fn counts_agree(
  fit: Fit,
  across: [Span],
  up: [Span],
  columns: [Line],
  rows: [Line],
  roof: Roof,
  standard: Standard,
) {
  require columns.size == across.size and rows.size == up.size
  require every i in 0..across.size { is_column(columns[i], across[i], roof, standard) }
  require every i in 0..up.size { is_row(rows[i], up[i], roof, standard) }
  claim rows.sum(row => columns.count(column => crossing_fit(column, row) == fit))
    == count_panels(fit, grid.row_by_row(across, up), roof, standard)

  if up.size > 0 {
    spec last = up.size - 1
    counts_agree(fit, across, up[..last], columns, rows[..last], roof, standard)
    a_row_agrees(fit, across, up[last], columns, rows[last], roof, standard)
  }
}

// Works out which measurements are worth taking. A panel is at stake on a measurement if two roofs
// within the ranges differ in that measurement alone, and the panel fits on just one of them.
import ./grid { Panel, Span, ends_before, misses, starts_after }
import ./lengths { Range }
import ./measurements { Dimension, Measurement }
import ./roof { Footprint, Roof }
import ./standard { Clearance, Standard }

pub data Stake { measurement: Measurement, range: Range, panels: List<Panel> }

// Returns the measurements that have any panels at stake, with the most first. Of two that tie, the
// rougher is first, since measuring it is likelier to settle them.
pub fn ranked(roof: Roof, standard: Standard) -> List<Stake> {
  claim every stake in result { stake.panels.size > 0 and not stake.range.is_exact() }
  claim every stake in result { stake.panels.size <= result[0].panels.size }
  claim every stake in result { stake.measurement.range_in(roof) == stake.range }
  claim every later in 0..result.size {
    every earlier in 0..later { may_come_before(result[earlier], result[later]) }
  }

  // Sorting neither adds a stake nor loses one. worth_measuring.stet proves the rest from these.
  claim every stake in result { stake_in(roof, standard, stake.measurement) == stake }
  claim every measurement: Measurement {
    if stake_in(roof, standard, measurement) is some(stake) { result.has(stake) }
  }

  doubtful = grid.plan(roof, standard).doubtful
  var found = measurements.all_of(roof).filter_map(it => stake_on(it, doubtful, roof, standard))
  prove every measurement in measurements.all_of(roof) {
    if stake_on(measurement, doubtful, roof, standard) is some(stake) { found.has(stake) }
  }

  found.sort_by(stake => (-stake.panels.size, -stake.range.spread()))
  found
}

spec fn may_come_before(first: Stake, second: Stake) -> Bool {
  first.panels.size > second.panels.size
    or (first.panels.size == second.panels.size
      and first.range.high - first.range.low >= second.range.high - second.range.low)
}

internal spec fn stake_in(roof: Roof, standard: Standard, measurement: Measurement) -> Stake? {
  stake_on(measurement, grid.plan(roof, standard).doubtful, roof, standard)
}

fn stake_on(measurement: Measurement, doubtful: [Panel], roof: Roof, standard: Standard) -> Stake? {
  proved require every panel in doubtful { panel.is_on_largest_roof() }
  claim never panics

  range = try measurement.range_in(roof)
  if range.is_exact() { return none }

  panels = match measurement {
    :roof_width =>
      doubtful.filter(it => ends_before(it.across, range, standard.edge_clearance) is :doubtful)
    :roof_slope =>
      doubtful.filter(it => ends_before(it.up, range, standard.edge_clearance) is :doubtful)
    :obstacle(number, dimension) => {
      footprint = roof.obstacles[try roof.index_of(number)].footprint
      doubtful.filter(it => could_decide(dimension, it, footprint, standard.obstacle_clearance))
    }
  }

  if panels.is_empty() { none } else { Stake { measurement, range, panels } }
}

// A measurement in one direction can't matter if the panel is sure to be clear in the other.
internal fn could_decide(
  dimension: Dimension,
  panel: Panel,
  footprint: Footprint,
  clearance: Clearance,
) -> Bool {
  Footprint { across, up, width, depth } = footprint
  may_share_column = misses(panel.across, across, width, clearance) is not :certain
  may_share_row = misses(panel.up, up, depth, clearance) is not :certain
  match dimension {
    :across => may_share_row and position_matters(panel.across, across, width, clearance)
    :up => may_share_column and position_matters(panel.up, up, depth, clearance)
    :width => may_share_row and size_matters(panel.across, across, width, clearance)
    :depth => may_share_column and size_matters(panel.up, up, depth, clearance)
  }
}

// An obstacle's position moves both of its sides.
fn position_matters(span: Span, position: Range, size: Range, clearance: Clearance) -> Bool {
  misses(span, position, size, clearance) is :doubtful
}

// Its size moves only the far side.
fn size_matters(span: Span, position: Range, size: Range, clearance: Clearance) -> Bool {
  starts_after(span, position, size, clearance) is :doubtful
}

// The promise in the app's name, proved for every roof and every standard. A measurement names its
// obstacle by number, so this needs those to be distinct, as they are in every saved survey.
import ./grid { Panel, plan }
import ./guarantees { has_area }
import ./layouts { compare, is_compared }
import ./lengths { Length, Meters, Range }
import ./measurements { Dimension, Measurement }
import ./roof { Footprint, Layout, Roof }
import ./stakes { Stake, ranked, stake_in }
import ./standard { Clearance, Standard }
import ./true_roofs { TrueObstacle, TrueRoof, clears, fits, is_on_grid }

// ## What's at stake

// The panel fits on just one of two roofs that differ in this measurement alone.
spec fn is_at_stake(
  panel: Panel,
  measurement: Measurement,
  roof: Roof,
  standard: Standard,
) -> Bool {
  is_on_grid(panel, roof.outline.layout(), standard)
    and any good: TrueRoof, bad: TrueRoof { decide(good, bad, panel, measurement, roof, standard) }
}

spec fn decide(
  good: TrueRoof,
  bad: TrueRoof,
  panel: Panel,
  measurement: Measurement,
  roof: Roof,
  standard: Standard,
) -> Bool {
  good.is_within(roof)
    and bad.is_within(roof)
    and differ_only_in(measurement, good, bad, roof)
    and fits(panel, good, standard)
    and not fits(panel, bad, standard)
}

spec fn differ_only_in(
  measurement: Measurement,
  first: TrueRoof,
  second: TrueRoof,
  roof: Roof,
) -> Bool {
  require first.is_within(roof) and second.is_within(roof)

  (first.width == second.width or measurement is :roof_width)
    and (first.slope == second.slope or measurement is :roof_slope)
    and every i in 0..roof.obstacles.size {
      first.obstacles[i] == second.obstacles[i]
        or (measurement is :obstacle(number, dimension)
          and number == roof.obstacles[i].number
          and agree_except_in(dimension, first.obstacles[i], second.obstacles[i]))
    }
}

spec fn agree_except_in(dimension: Dimension, first: TrueObstacle, second: TrueObstacle) -> Bool {
  (first.across == second.across or dimension is :across)
    and (first.up == second.up or dimension is :up)
    and (first.width == second.width or dimension is :width)
    and (first.depth == second.depth or dimension is :depth)
}

// ## The list of measurements

// `ranked` itself claims that each has at least one.
pub proof fn each_lists_just_its_panels_at_stake(roof: Roof, standard: Standard, stake: Stake) {
  require roof.has_distinct_numbers() and ranked(roof, standard).has(stake)
  claim stake.panels.all_distinct(panel => panel)
  claim every panel: Panel {
    stake.panels.has(panel) == is_at_stake(panel, stake.measurement, roof, standard)
  } by {
    listed_means_at_stake(panel, stake.measurement, roof, standard)
  }

  no_panel_is_listed_twice(stake.measurement, roof, standard)
}

pub proof fn none_with_a_panel_at_stake_is_left_out(
  roof: Roof,
  standard: Standard,
  measurement: Measurement,
  panel: Panel,
) {
  require roof.has_distinct_numbers() and is_at_stake(panel, measurement, roof, standard)
  claim any stake in ranked(roof, standard) { stake.measurement == measurement }

  listed_means_at_stake(panel, measurement, roof, standard)
}

// However many panels are at stake on some measurement, the first in the list has as many.
pub proof fn the_first_has_the_most_at_stake(
  roof: Roof,
  standard: Standard,
  measurement: Measurement,
  panels: [Panel],
) {
  require roof.has_distinct_numbers() and panels.size > 0 and panels.all_distinct(panel => panel)
  require every panel in panels { is_at_stake(panel, measurement, roof, standard) }
  claim ranked(roof, standard).first() is some(first) and first.panels.size >= panels.size

  prove every panel in panels { is_listed(panel, measurement, roof, standard) } by {
    listed_means_at_stake(panel, measurement, roof, standard)
  }

  prove is_listed(panels[0], measurement, roof, standard)

  if stake_in(roof, standard, measurement) is some(stake) {
    pigeonhole(panels, panel => panel, stake.panels)
  }
}

// ## "Nothing left to measure"

pub proof fn it_asks_just_while_panels_are_doubtful(roof: Roof, standard: Standard) {
  require roof.has_distinct_numbers()
  claim ranked(roof, standard).is_empty() == plan(roof, standard).doubtful.is_empty()

  if plan(roof, standard).doubtful.first() is some(panel) {
    doubt_has_a_cause(roof, standard, panel)
  }
}

// The certain panels are then just those that fit, wherever in the ranges the true lengths lie.
// None is listed twice, so the count is the same too.
pub proof fn nothing_to_measure_settles_the_count(
  roof: Roof,
  standard: Standard,
  actual: TrueRoof,
) {
  require roof.has_distinct_numbers() and ranked(roof, standard).is_empty()
  require actual.is_within(roof)

  spec certain = plan(roof, standard).certain
  claim certain.all_distinct(panel => panel)
  claim every panel: Panel {
    certain.has(panel)
      == (is_on_grid(panel, roof.outline.layout(), standard) and fits(panel, actual, standard))
  } by {
    if certain.has(panel) {
      true_roofs.drawn_panels_are_on_the_grid(roof, standard, panel)
      true_roofs.a_certain_panel_fits_every_roof(roof, standard, panel, actual)
    } else if is_on_grid(panel, roof.outline.layout(), standard) {
      true_roofs.an_undrawn_panel_fits_no_roof(roof, standard, panel, actual)
    }
  }

  it_asks_just_while_panels_are_doubtful(roof, standard)
}

// The page says it only once the saved layout's own list is empty, so the proof above applies. And
// it never names a layout without a measurement to take.
pub proof fn it_asks_just_while_a_layout_is_measured_for(roof: Roof, standard: Standard) {
  require roof.has_distinct_numbers()

  spec found = compare(roof, standard)
  claim found.to_measure(roof, standard).is_empty() == (found.measured_for is none)
  claim if found.measured_for is none { ranked(roof, standard).is_empty() }

  it_asks_just_while_panels_are_doubtful(roof, standard)
}

// An adviser who drives away leaves no panel behind. Wherever in the ranges the true lengths lie,
// no compared layout fits more than they were told were certain.
pub proof fn nothing_to_measure_means_no_layout_fits_more(
  roof: Roof,
  standard: Standard,
  actual: TrueRoof,
  layout: Layout,
  panels: [Panel],
) {
  require roof.has_distinct_numbers()
    and compare(roof, standard).to_measure(roof, standard).is_empty()
  require actual.is_within(roof) and is_compared(layout, roof, standard)
  require panels.all_distinct(panel => panel)
  require every panel in panels {
    is_on_grid(panel, layout, standard) and fits(panel, actual, standard)
  }

  claim panels.size <= compare(roof, standard).most_certain()

  it_asks_just_while_a_layout_is_measured_for(roof, standard)
  no_more_fit_than_are_drawn(roof.with_layout(layout), standard, actual, panels)
}

// ## Lemmas

proof fn no_more_fit_than_are_drawn(
  roof: Roof,
  standard: Standard,
  actual: TrueRoof,
  panels: [Panel],
) {
  require actual.is_within(roof) and panels.all_distinct(panel => panel)
  require every panel in panels {
    is_on_grid(panel, roof.outline.layout(), standard) and fits(panel, actual, standard)
  }

  spec drawn = plan(roof, standard)
  claim panels.size <= drawn.certain.size + drawn.doubtful.size

  prove every panel in panels { (drawn.certain + drawn.doubtful).has(panel) } by {
    true_roofs.an_undrawn_panel_fits_no_roof(roof, standard, panel, actual)
  }

  pigeonhole(panels, panel => panel, drawn.certain + drawn.doubtful)
}

spec fn is_listed(panel: Panel, measurement: Measurement, roof: Roof, standard: Standard) -> Bool {
  stake_in(roof, standard, measurement) is some(stake) and stake.panels.has(panel)
}

proof fn doubt_has_a_cause(roof: Roof, standard: Standard, panel: Panel) {
  require roof.has_distinct_numbers() and plan(roof, standard).doubtful.has(panel)
  claim any measurement: Measurement { is_listed(panel, measurement, roof, standard) }

  spec clearance = standard.obstacle_clearance
  if roof.obstacles.find_where(it => grid.obstacle_fit(panel, it.footprint, clearance) is :doubtful)
      is some(at) {
    spec number = roof.obstacles[at].number
    prove roof.index_of(number) == at
    prove is_listed(panel, :obstacle(number, :across), roof, standard)
      or is_listed(panel, :obstacle(number, :up), roof, standard)
      or is_listed(panel, :obstacle(number, :width), roof, standard)
      or is_listed(panel, :obstacle(number, :depth), roof, standard)
  } else {
    prove is_listed(panel, :roof_width, roof, standard)
      or is_listed(panel, :roof_slope, roof, standard)
  }
}

proof fn no_panel_is_listed_twice(measurement: Measurement, roof: Roof, standard: Standard) {
  claim if stake_in(roof, standard, measurement) is some(stake) {
    stake.panels.all_distinct(panel => panel)
  }

  true_roofs.no_doubtful_panel_is_counted_twice(roof, standard)
}

proof fn listed_means_at_stake(
  panel: Panel,
  measurement: Measurement,
  roof: Roof,
  standard: Standard,
) {
  require roof.has_distinct_numbers()
  claim is_listed(panel, measurement, roof, standard)
    == is_at_stake(panel, measurement, roof, standard)

  if is_listed(panel, measurement, roof, standard) {
    two_roofs_decide(panel, measurement, roof, standard)
  } else if is_on_grid(panel, roof.outline.layout(), standard) {
    prove every good: TrueRoof, bad: TrueRoof {
      not decide(good, bad, panel, measurement, roof, standard)
    } by {
      decided_is_listed(good, bad, panel, measurement, roof, standard)
    }
  }
}

proof fn decided_is_listed(
  good: TrueRoof,
  bad: TrueRoof,
  panel: Panel,
  measurement: Measurement,
  roof: Roof,
  standard: Standard,
) {
  require roof.has_distinct_numbers() and is_on_grid(panel, roof.outline.layout(), standard)
  require decide(good, bad, panel, measurement, roof, standard)
  claim is_listed(panel, measurement, roof, standard)

  prove plan(roof, standard).doubtful.has(panel) by {
    true_roofs.an_undrawn_panel_fits_no_roof(roof, standard, panel, good)
    if plan(roof, standard).certain.has(panel) {
      true_roofs.a_certain_panel_fits_every_roof(roof, standard, panel, bad)
    }
  }

  spec clearance = standard.obstacle_clearance
  if bad.obstacles.find_where(it => not clears(panel, it, clearance)) is some(at) {
    prove clears(panel, good.obstacles[at], clearance)
    prove roof.index_of(roof.obstacles[at].number) == at
    prove measurement is :obstacle(number, dimension)
      and number == roof.obstacles[at].number
      and not dimension.range_in(roof.obstacles[at].footprint).is_exact()
      and stakes.could_decide(dimension, panel, roof.obstacles[at].footprint, clearance)
  }
}

// Both roofs are the best one for the panel, apart from the edge or the obstacle that's measured.
proof fn two_roofs_decide(panel: Panel, measurement: Measurement, roof: Roof, standard: Standard) {
  require is_listed(panel, measurement, roof, standard)
  claim is_at_stake(panel, measurement, roof, standard)

  true_roofs.drawn_panels_are_on_the_grid(roof, standard, panel)
  true_roofs.fits_at_best(roof, standard, panel)
  spec best = true_roofs.best_roof(panel, roof, standard)
  if measurement is :roof_width {
    prove decide(
      best,
      TrueRoof { ..best, width: roof.outline.width.low },
      panel,
      measurement,
      roof,
      standard,
    )
  } else if measurement is :roof_slope {
    prove decide(
      best,
      TrueRoof { ..best, slope: roof.outline.slope.low },
      panel,
      measurement,
      roof,
      standard,
    )
  } else if measurement is :obstacle(number, dimension) and roof.index_of(number) is some(at) {
    spec footprint = roof.obstacles[at].footprint
    spec pair = clear_and_blocking(dimension, panel, footprint, standard.obstacle_clearance)
    two_obstacles_decide(dimension, panel, footprint, standard.obstacle_clearance)
    spec good = TrueRoof { ..best, obstacles: best.obstacles.with_item_at(at, pair.0) }
    spec bad = TrueRoof { ..best, obstacles: best.obstacles.with_item_at(at, pair.1) }
    prove not clears(panel, bad.obstacles[at], standard.obstacle_clearance)
    prove decide(good, bad, panel, measurement, roof, standard)
  }
}

proof fn two_obstacles_decide(
  dimension: Dimension,
  panel: Panel,
  footprint: Footprint,
  clearance: Clearance,
) {
  require has_area(panel) and panel.is_on_largest_roof()
  require not dimension.range_in(footprint).is_exact()
  require stakes.could_decide(dimension, panel, footprint, clearance)

  spec pair = clear_and_blocking(dimension, panel, footprint, clearance)
  claim pair.0.is_within(footprint) and pair.1.is_within(footprint)
  claim agree_except_in(dimension, pair.0, pair.1)
  claim clears(panel, pair.0, clearance) and not clears(panel, pair.1, clearance)
}

spec fn clear_and_blocking(
  dimension: Dimension,
  panel: Panel,
  footprint: Footprint,
  clearance: Clearance,
) -> (TrueObstacle, TrueObstacle) {
  Footprint { across, up, width, depth } = footprint
  best = true_roofs.best_obstacle(panel, footprint, clearance)
  worst = true_roofs.worst_obstacle(panel, footprint)
  (room_across, room_up) = (panel.across.start - clearance, panel.up.start - clearance)

  // The other length in the same direction takes up as much of the room before the panel as it can.
  match dimension {
    :across => {
      blocking = TrueObstacle { ..worst, width: nearest(room_across - across.low, width) }
      (TrueObstacle { ..blocking, across: best.across }, blocking)
    }
    :up => {
      blocking = TrueObstacle { ..worst, depth: nearest(room_up - up.low, depth) }
      (TrueObstacle { ..blocking, up: best.up }, blocking)
    }
    :width => {
      blocking = TrueObstacle { ..worst, across: nearest(room_across - width.low, across) }
      (TrueObstacle { ..blocking, width: best.width }, blocking)
    }
    :depth => {
      blocking = TrueObstacle { ..worst, up: nearest(room_up - depth.low, up) }
      (TrueObstacle { ..blocking, depth: best.depth }, blocking)
    }
  }
}

spec fn nearest(wanted: Meters, range: Range) -> Length { max(range.low, min(wanted, range.high)) }

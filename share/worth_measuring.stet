// The promise in the app's name, proved for every roof and every standard. A measurement names its
// obstacle by number, so this needs those to be distinct, as they are in every saved survey.
import ./grid { Panel, plan }
import ./measurements { Measurement }
import ./roof { Roof }
import ./stakes { ranked, stake_in }
import ./standard { Standard }
import ./true_roofs { TrueRoof, fits, is_on_grid }

// ## "Nothing left to measure"

pub proof fn it_asks_just_while_panels_are_doubtful(roof: Roof, standard: Standard) {
  require roof.has_distinct_numbers()
  claim ranked(roof, standard).is_empty() == plan(roof, standard).doubtful.is_empty()

  if plan(roof, standard).doubtful.first() is some(panel) {
    doubt_has_a_cause(roof, standard, panel)
  }
}

// The certain panels are then just those that fit, wherever in the ranges the true lengths lie.
// None is listed twice, so the count is the same too.
pub proof fn nothing_to_measure_settles_the_count(
  roof: Roof,
  standard: Standard,
  actual: TrueRoof,
) {
  require roof.has_distinct_numbers() and ranked(roof, standard).is_empty()
  require actual.is_within(roof)

  spec certain = plan(roof, standard).certain
  claim certain.all_distinct(panel => panel)
  claim every panel: Panel {
    certain.has(panel)
      == (is_on_grid(panel, roof.outline.orientation, standard) and fits(panel, actual, standard))
  } by {
    if certain.has(panel) {
      true_roofs.drawn_panels_are_on_the_grid(roof, standard, panel)
      true_roofs.a_certain_panel_fits_every_roof(roof, standard, panel, actual)
    } else if is_on_grid(panel, roof.outline.orientation, standard) {
      true_roofs.an_undrawn_panel_fits_no_roof(roof, standard, panel, actual)
    }
  }

  it_asks_just_while_panels_are_doubtful(roof, standard)
}

spec fn is_listed(panel: Panel, measurement: Measurement, roof: Roof, standard: Standard) -> Bool {
  stake_in(roof, standard, measurement) is some(stake) and stake.panels.has(panel)
}

proof fn doubt_has_a_cause(roof: Roof, standard: Standard, panel: Panel) {
  require roof.has_distinct_numbers() and plan(roof, standard).doubtful.has(panel)
  claim any measurement: Measurement { is_listed(panel, measurement, roof, standard) }

  spec clearance = standard.obstacle_clearance
  if roof.obstacles.find_where(it => grid.obstacle_fit(panel, it.footprint, clearance) is :doubtful)
      is some(at) {
    spec number = roof.obstacles[at].number
    prove roof.index_of(number) == at
    prove is_listed(panel, :obstacle(number, :across), roof, standard)
      or is_listed(panel, :obstacle(number, :up), roof, standard)
      or is_listed(panel, :obstacle(number, :width), roof, standard)
      or is_listed(panel, :obstacle(number, :depth), roof, standard)
  } else {
    prove is_listed(panel, :roof_width, roof, standard)
      or is_listed(panel, :roof_slope, roof, standard)
  }
}

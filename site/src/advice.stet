// What the page advises about a survey: which layout to take, and what to measure. It's worked out
// once, from what's saved, and the screen and the printout both read it.
import ../../share/contents { Contents }
import ../../share/grid { Panel }
import ../../share/layouts { Comparison }
import ../../share/measurements { Measurement }
import ../../share/roof { Layout, Roof }
import ../../share/stakes { Stake }
import ../../share/tallies { Tally }

// `ranked` has the measurements that are worth taking, with the most at stake first.
pub type Advice = canceled | given(comparison: Comparison, ranked: List<Stake>)

pub fn for_survey(contents: Contents, is_canceled: Bool) -> Advice {
  if is_canceled { return :canceled }

  comparison = layouts.compare(contents.roof, contents.standard)
  ranked = comparison.to_measure(contents.roof, contents.standard)
  :given(comparison, ranked)
}

pub fn Advice.offer(self) -> Tally? {
  :given(comparison, _) = self else return none
  comparison.offer
}

pub fn Advice.may_preview(self, layout: Layout) -> Bool {
  self is :given(comparison, _) and comparison.may_preview(layout)
}

// A canceled survey asks for nothing either, but that doesn't settle its count.
pub fn Advice.has_nothing_left(self) -> Bool { self is :given(_, ranked) and ranked.is_empty() }

// The one measurement that's being asked for.
pub data Asked {
  stake: Stake,
  is_first: Bool,        // whether it heads the list
  layout: Layout,        // the one that its panels at stake belong to
  other_layout: Tally?,  // that layout's counts, unless it's the saved one
}

pub fn Asked.name_in(self, roof: Roof) -> Text { @stake.measurement.name_in(roof) }

// `roof` has the saved layout, or else one that's being previewed.
pub fn Asked.is_for(self, roof: Roof) -> Bool { @layout == roof.outline.layout() }

pub fn Asked.panels_on(self, roof: Roof) -> List<Panel> {
  if @is_for(roof) { @stake.panels } else { [] }
}

// Asks for the first measurement, unless the person has `tapped` another that's still listed.
pub fn Advice.asked(self, tapped: Measurement? = none) -> Asked? {
  :given(comparison, ranked) = self else return none
  index = ranked.find_where(it => it.measurement == tapped) else 0
  Asked {
    stake: try ranked.get(index),
    is_first: index == 0,
    layout: try comparison.measured_for?.layout,
    other_layout: comparison.other_measured_for(),
  }
}

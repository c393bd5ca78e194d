// Compares a roof's layouts, to find the one to offer and the one to measure for.
import ./grid
import ./lengths { Meters }
import ./roof { Layout, Orientation, Roof, Shift }
import ./stakes { Stake }
import ./standard { Gap, PanelSide, Standard }
import ./tallies { Tally, tally }

// `measured_for` is none if there's nothing left to measure.
pub data Comparison { saved: Tally, offer: Tally?, measured_for: Tally? }

pub fn compare(roof: Roof, standard: Standard) -> Comparison {
  saved = tally(roof, standard, roof.outline.layout())
  orientation = saved.layout.orientation
  var surest = saved, fullest = saved
  for layout in alternatives(standard) {
    other = tally(roof, standard, layout)
    if is_surer(other, surest, orientation) { surest = other }
    if is_fuller(other, fullest, orientation) { fullest = other }
  }

  Comparison {
    saved,
    offer: if surest.certain > saved.certain { surest } else { none },
    measured_for: if saved.doubtful > 0 {
      saved
    } else if fullest.total() > surest.certain {
      fullest
    } else {
      none
    },
  }
}

// Returns the layout that's being measured for, unless it's the saved one.
pub fn Comparison.other_measured_for(self) -> Tally? {
  if @measured_for == @saved { none } else { @measured_for }
}

pub fn Comparison.may_preview(self, layout: Layout) -> Bool {
  @offer?.layout == layout or @other_measured_for()?.layout == layout
}

// The page says "Nothing left to measure" when this is empty.
pub fn Comparison.to_measure(self, roof: Roof, standard: Standard) -> List<Stake> {
  target = @measured_for else return []
  stakes.ranked(roof.with_layout(target.layout), standard)
}

fn is_surer(one: Tally, other: Tally, saved: Orientation) -> Bool {
  (one.certain, one.doubtful, ease(one.layout, saved))
    > (other.certain, other.doubtful, ease(other.layout, saved))
}

fn is_fuller(one: Tally, other: Tally, saved: Orientation) -> Bool {
  if one.total() == other.total() {
    is_surer(one, other, saved)
  } else {
    one.total() > other.total()
  }
}

// Of two layouts with the same counts, the one that changes less wins.
fn ease(layout: Layout, saved: Orientation) -> (Bool, Meters, Meters) {
  (layout.orientation == saved, -layout.up, -layout.along)
}

fn alternatives(standard: Standard) -> List<Layout> {
  Orientation.all.flat_map(orientation => {
    (width, height) = grid.panel_size(standard, orientation)
    (alongs, ups) = (shifts(width, standard.gap), shifts(height, standard.gap))
    ups.flat_map(up => alongs.map(along => Layout { orientation, along, up }))
  })
}

const step: Meters = 0.1

// Returns the shifts that are less than a panel's side plus the gap.
fn shifts(side: PanelSide, gap: Gap) -> List<Shift> {
  List.filled_by((side + gap).units.ceil_div(step.units), i => Shift(step * i))
}

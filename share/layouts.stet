// Compares a roof's layouts, to find the one to offer and the one to measure for.
import ./grid
import ./lengths { Meters }
import ./roof { Layout, Orientation, Roof, Shift }
import ./stakes { Stake }
import ./standard { Gap, PanelSide, Standard }
import ./tallies { Tally, certain_in, doubtful_in, tally }

// `measured_for` is none if there's nothing left to measure.
pub data Comparison { saved: Tally, offer: Tally?, measured_for: Tally? }

pub spec fn is_compared(layout: Layout, roof: Roof, standard: Standard) -> Bool {
  layout == roof.outline.layout() or has_small_shifts(layout, standard)
}

spec fn has_small_shifts(layout: Layout, standard: Standard) -> Bool {
  (short, long) = (standard.panel_width + standard.gap, standard.panel_length + standard.gap)
  match layout.orientation {
    :portrait => layout.along < short and layout.up < long
    :landscape => layout.along < long and layout.up < short
  }
}

// The offer's certain count, or the saved layout's if there's no offer.
pub spec fn Comparison.most_certain(self) -> Int { @offer?.certain else @saved.certain }

pub fn compare(roof: Roof, standard: Standard) -> Comparison {
  claim never panics

  // Each count is that of the layout's drawing.
  claim result.saved.layout == roof.outline.layout() and result.saved.is_as_drawn(roof, standard)
  claim if result.offer is some(offer) {
    is_compared(offer.layout, roof, standard)
      and offer.is_as_drawn(roof, standard)
      and offer.certain > result.saved.certain
  }

  claim if result.measured_for is some(target) {
    is_compared(target.layout, roof, standard)
      and target.is_as_drawn(roof, standard)
      and target.doubtful > 0
  }

  // No layout has more certain panels than the offer.
  claim every layout: Layout {
    if is_compared(layout, roof, standard) {
      certain_in(roof, standard, layout) <= result.most_certain()
    }
  }

  // The saved layout is measured for first, and then the one that may fit the most, if it may win.
  claim if result.saved.doubtful > 0 { result.measured_for == result.saved }
  claim if result.saved.doubtful == 0 and result.measured_for is some(target) {
    target.total() > result.most_certain()
  }

  claim every layout: Layout {
    if result.saved.doubtful == 0 and is_compared(layout, roof, standard) {
      certain_in(roof, standard, layout) + doubtful_in(roof, standard, layout)
        <= (result.measured_for?.total() else result.most_certain())
    }
  }

  saved = tally(roof, standard, roof.outline.layout())
  orientation = saved.layout.orientation
  var surest = saved, fullest = saved
  others = alternatives(standard)
  for at, layout in others {
    // So far, `surest` has the most certain panels, and `fullest` the most of both kinds.
    invariant is_compared(surest.layout, roof, standard) and surest.is_as_drawn(roof, standard)
    invariant is_compared(fullest.layout, roof, standard) and fullest.is_as_drawn(roof, standard)
    invariant surest.certain >= saved.certain and fullest.total() >= saved.total()
    invariant every done in others[..at] {
      certain_in(roof, standard, done) <= surest.certain
        and certain_in(roof, standard, done) + doubtful_in(roof, standard, done) <= fullest.total()
    }

    other = tally(roof, standard, layout)
    if is_surer(other, surest, orientation) { surest = other }
    if is_fuller(other, fullest, orientation) { fullest = other }
  }

  Comparison {
    saved,
    offer: if surest.certain > saved.certain { surest } else { none },
    measured_for: if saved.doubtful > 0 {
      saved
    } else if fullest.total() > surest.certain {
      fullest
    } else {
      none
    },
  }
}

// Returns the layout that's being measured for, unless it's the saved one.
pub fn Comparison.other_measured_for(self) -> Tally? {
  if @measured_for == @saved { none } else { @measured_for }
}

pub fn Comparison.may_preview(self, layout: Layout) -> Bool {
  @offer?.layout == layout or @other_measured_for()?.layout == layout
}

// The page says "Nothing left to measure" when this is empty.
pub fn Comparison.to_measure(self, roof: Roof, standard: Standard) -> List<Stake> {
  target = @measured_for else return []
  stakes.ranked(roof.with_layout(target.layout), standard)
}

fn is_surer(one: Tally, other: Tally, saved: Orientation) -> Bool {
  (one.certain, one.doubtful, ease(one.layout, saved))
    > (other.certain, other.doubtful, ease(other.layout, saved))
}

fn is_fuller(one: Tally, other: Tally, saved: Orientation) -> Bool {
  if one.total() == other.total() {
    is_surer(one, other, saved)
  } else {
    one.total() > other.total()
  }
}

// Of two layouts with the same counts, the one that changes less wins.
fn ease(layout: Layout, saved: Orientation) -> (Bool, Meters, Meters) {
  (layout.orientation == saved, -layout.up, -layout.along)
}

fn alternatives(standard: Standard) -> List<Layout> {
  claim every layout: Layout { result.has(layout) == has_small_shifts(layout, standard) }

  shifted(:portrait, standard) + shifted(:landscape, standard)
}

fn shifted(orientation: Orientation, standard: Standard) -> List<Layout> {
  claim every layout: Layout {
    result.has(layout) == (layout.orientation == orientation and has_small_shifts(layout, standard))
  }

  (width, height) = grid.panel_size(standard, orientation)
  (alongs, ups) = (shifts(width, standard.gap), shifts(height, standard.gap))
  var found = List<Layout>()
  for at, up in ups {
    invariant every layout in found {
      layout.orientation == orientation and alongs.has(layout.along) and ups.has(layout.up)
    }

    invariant every done in ups[..at] {
      every along in alongs { found.has(Layout { orientation, along, up: done }) }
    }

    found.append(alongs.map(along => Layout { orientation, along, up }))
  }

  found
}

const step: Meters = 0.1

fn shifts(side: PanelSide, gap: Gap) -> List<Shift> {
  claim every shift: Shift { result.has(shift) == (shift < side + gap) }

  List.filled_by((side + gap).units.ceil_div(step.units), i => Shift(step * i))
}

// Counts the panels that a layout would have.
import ./grid
import ./roof { Layout, Roof }
import ./standard { Standard }

pub data Tally { layout: Layout, certain: Size, doubtful: Size }

// No roof within the ranges fits more. None may fit as many, if two panels can't both fit.
pub fn Tally.total(self) -> Int { @certain + @doubtful }

pub fn tally(roof: Roof, standard: Standard, layout: Layout) -> Tally {
  drawn = grid.plan(roof.with_layout(layout), standard)
  Tally { layout, certain: drawn.certain.size, doubtful: drawn.doubtful.size }
}

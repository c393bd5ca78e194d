// A roof as the adviser knows it. Positions are measured from the corner of the eaves where the
// grid starts: across along the eaves, and up the slope.
import ./lengths { Meters, Range }

pub const max_obstacles = 20

// As seen from the ground. This only mirrors the drawing, since positions are measured from it.
pub type Corner = left | right
pub type Orientation = portrait | landscape

// How far the whole grid is moved from the starting corner, on top of the edge clearance.
pub type Shift = Meters
  where 0 <= it <= 3.5 and it.units % 100 == 0, "Enter a shift from 0 to 3.5 m, in steps of 0.1 m."

pub data Layout { orientation: Orientation, along: Shift, up: Shift }

pub fn Layout.name(self) -> Text {
  "{@orientation.name} ({lengths.number(@along)}, {lengths.number(@up)})"
}

pub data Outline {
  width: Range,
  slope: Range,
  corner: Corner = :left,
  orientation: Orientation = :portrait,
  shift_along: Shift = 0,
  shift_up: Shift = 0,
}

pub fn Outline.layout(self) -> Layout {
  Layout { orientation: @orientation, along: @shift_along, up: @shift_up }
}

pub table Kind | title: Str {
  chimney      | "Chimney"
  vent         | "Vent"
}

// `across` and `up` are to the sides of the obstacle that are nearest to the starting corner.
pub data Footprint { across: Range, up: Range, width: Range, depth: Range }

pub fn Footprint.is_beyond(self, outline: Outline) -> Bool {
  @across.low >= outline.width.high or @up.low >= outline.slope.high
}

pub data Obstacle { key number: Int, kind: Kind, footprint: Footprint }

pub fn Obstacle.name(self) -> Text { "{@kind.title} {@number}" }

pub data Roof { outline: Outline, obstacles: List<Obstacle> = [] }
  where obstacles.size <= max_obstacles

pub fn Roof.with_layout(self, layout: Layout) -> Roof {
  Layout { orientation, along, up } = layout
  Roof { ..self, outline: Outline { ..@outline, orientation, shift_along: along, shift_up: up } }
}

pub fn Roof.index_of(self, number: Int) -> Size? {
  @obstacles.find_where(obstacle => obstacle.number == number)
}

// Readings, edits and stakes all find an obstacle by its number. The server's `State.invariants`
// keeps this true of every roof that it saves.
pub fn Roof.has_distinct_numbers(self) -> Bool {
  every later in 0..@obstacles.size {
    every earlier in 0..later { @obstacles[earlier].number != @obstacles[later].number }
  }
}

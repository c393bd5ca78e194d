// A roof as the adviser knows it. Positions are measured from the corner of the eaves where the
// grid starts: across along the eaves, and up the slope.
import ./lengths { Range }

pub const max_obstacles = 20

// As seen from the ground. This only mirrors the drawing, since positions are measured from it.
pub type Corner = left | right
pub type Orientation = portrait | landscape

pub data Outline {
  width: Range,
  slope: Range,
  corner: Corner = :left,
  orientation: Orientation = :portrait,
}

pub table Kind | title: Str {
  chimney      | "Chimney"
  vent         | "Vent"
}

// `across` and `up` are to the sides of the obstacle that are nearest to the starting corner.
pub data Footprint { across: Range, up: Range, width: Range, depth: Range }

pub fn Footprint.is_beyond(self, outline: Outline) -> Bool {
  @across.low >= outline.width.high or @up.low >= outline.slope.high
}

pub data Obstacle { key number: Int, kind: Kind, footprint: Footprint }

pub fn Obstacle.name(self) -> Text { "{@kind.title} {@number}" }

pub data Roof { outline: Outline, obstacles: List<Obstacle> = [] }
  where obstacles.size <= max_obstacles

pub fn Roof.index_of(self, number: Int) -> Size? {
  @obstacles.find_where(obstacle => obstacle.number == number)
}

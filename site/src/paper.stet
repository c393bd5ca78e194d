// Turns places on a roof into places in the drawing, where y runs down from the top.
import ../../share/grid { Span }
import ../../share/lengths { Meters, Range }
import ../../share/measurements { Dimension }
import ../../share/roof { Footprint, Roof }

pub const paper_width = 800.0
const tallest_roof = 460.0
const top_margin = 40.0
const margin = 66.0  // This leaves room for the dimension lines, at the sides and below.

pub data Point { x: F64, y: F64 }
pub data Rectangle { x: F64, y: F64, width: F64, height: F64 }

pub fn Rectangle.center(self) -> Point { Point { x: @x + @width / 2.0, y: @y + @height / 2.0 } }

// `origin` is the starting corner, and `direction` is -1 if distances run leftward from it.
pub data Paper { scale: F64, origin: Point, direction: F64, height: F64 }

pub fn Paper.new(roof: Roof) -> Paper {
  (across, up) = extent(roof)
  scale = min((paper_width - 2.0 * margin) / across, tallest_roof / up)
  direction = if roof.outline.corner is :left { 1.0 } else { -1.0 }
  origin = Point { x: (paper_width - direction * across * scale) / 2.0, y: top_margin + up * scale }
  Paper { scale, origin, direction, height: origin.y + margin }
}

// An obstacle that's off the roof is kept in view, since it may be a slip that someone should see.
fn extent(roof: Roof) -> (F64, F64) {
  var across: Meters = max(1, roof.outline.width.high), up: Meters = max(1, roof.outline.slope.high)
  for obstacle in roof.obstacles {
    across = max(across, reach(obstacle.footprint.across, obstacle.footprint.width).end)
    up = max(up, reach(obstacle.footprint.up, obstacle.footprint.depth).end)
  }

  (F64(across), F64(up))
}

pub fn Paper.point(self, across: Meters, up: Meters) -> Point {
  Point { x: @origin.x + @direction * F64(across) * @scale, y: @origin.y - F64(up) * @scale }
}

pub fn Paper.rectangle(self, across: Span, up: Span) -> Rectangle {
  (near, far) = (@point(across.start, up.start), @point(across.end, up.end))
  Rectangle {
    x: min(near.x, far.x),
    y: far.y,
    width: (far.x - near.x).abs(),
    height: near.y - far.y,
  }
}

pub fn Paper.from_corner(self, across: Meters, up: Meters) -> Rectangle {
  @rectangle(Span { start: 0, end: across }, Span { start: 0, end: up })
}

// Returns where the two ends of a tape go, to take one of an obstacle's measurements.
pub fn Paper.tape(self, footprint: Footprint, dimension: Dimension) -> (Point, Point) {
  across = likeliest(footprint.across, footprint.width)
  up = likeliest(footprint.up, footprint.depth)
  (x, y) = (halfway(across.start, across.end), halfway(up.start, up.end))
  match dimension {
    :across => (@point(0, y), @point(across.start, y))
    :up => (@point(x, 0), @point(x, up.start))
    :width => (@point(across.start, y), @point(across.end, y))
    :depth => (@point(x, up.start), @point(x, up.end))
  }
}

// Everywhere that an obstacle might be, in one direction, with `extra` added on both sides.
pub fn reach(position: Range, size: Range, extra: Meters = 0) -> Span {
  Span { start: position.low - extra, end: position.high + size.high + extra }
}

// Where it is if each measurement is in the middle of its range.
pub fn likeliest(position: Range, size: Range) -> Span {
  start = halfway(position.low, position.high)
  Span { start, end: start + halfway(size.low, size.high) }
}

fn halfway(from: Meters, to: Meters) -> Meters { (from + to).div(2, :down) }

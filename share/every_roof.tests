// Compares the drawing and the stakes with a slow, plain model, which tries every roof that the
// ranges allow. To keep those few, a case either has wide ranges in quarter meters, or ranges of a
// few millimeters round the very lengths at which a panel stops fitting.
import random
import ./examples { roof_with }
import ./grid { Panel, Span }
import ./lengths { Meters, Range }
import ./measurements { Dimension, Measurement }
import ./roof { Footprint, Orientation, Outline, Roof }
import ./stakes
import ./standard { Standard }

// `across` and `up` are a panel's sides as it lies on the roof.
data Sizes { across: Int, up: Int, gap: Int, edge: Int, obstacle: Int }

// The ranges are the roof's width and slope, and then each obstacle's across, up, width and depth.
// The shifts are along and then up. Every length is a count of `unit` millimeters.
data Case { unit: Int, sizes: Sizes, shifts: (Int, Int), ranges: List<(Int, Int)> }

fn rough_case(seed: u64) -> Case {
  var rng = random.new(seed)
  sizes = Sizes {
    across: 2 + rng.below(3),
    up: 2 + rng.below(3),
    gap: rng.below(3),
    edge: rng.below(3),
    obstacle: rng.below(2),
  }

  var lows: List<Int> = [3 + rng.below(12), 3 + rng.below(12)]
  for _ in 0..rng.below(4) {
    lows.extend([rng.below(12), rng.below(12), rng.below(4), rng.below(4)])
  }

  var ranges = lows.map(low => (low, low))
  for _ in 0..5 { ranges[rng.below(lows.size)].1 += rng.below(4) }

  // A shift has to be whole tenths of a meter too, so these are half meters.
  Case { unit: 250, sizes, shifts: (2 * rng.below(2), 2 * rng.below(2)), ranges }
}

// Each edge of the roof, and each side of an obstacle, is about one clearance from some panel.
fn close_case(seed: u64) -> Case {
  var rng = random.new(seed)
  sizes = Sizes {
    across: 500 + rng.below(2501),
    up: 500 + rng.below(2501),
    gap: rng.below(2) * rng.below(501),
    edge: rng.below(2) * rng.below(3001),
    obstacle: rng.below(2) * rng.below(501),
  }

  shifts = (rng.below(2) * rng.below(36) * 100, rng.below(2) * rng.below(36) * 100)
  var snug = List<Int>()
  for (side, shift) in [(sizes.across, shifts.0), (sizes.up, shifts.1)] {
    snug.push(shift + start_of(1 + rng.below(3), side, sizes) + side + sizes.edge)
  }

  for _ in 0..rng.below(3) {
    (across, width) = wedged(rng.below(2), 1 + rng.below(2), sizes.across, sizes)
    (up, depth) = wedged(rng.below(2), 1 + rng.below(2), sizes.up, sizes)
    snug.extend([shifts.0 + across, shifts.1 + up, width, depth])
  }

  var ranges = List<(Int, Int)>()
  for length in snug {
    low = max(0, length + 1 - rng.below(3))
    ranges.push((low, low))
  }

  for _ in 0..5 { ranges[rng.below(snug.size)].1 += rng.below(3) }

  Case { unit: 1, sizes, shifts, ranges }
}

// Returns the position and the size of an obstacle that just clears two panels, `apart` places
// apart.
fn wedged(first: Int, apart: Int, side: Int, sizes: Sizes) -> (Int, Int) {
  position = start_of(first, side, sizes) + side + sizes.obstacle
  (position, start_of(first + apart, side, sizes) - sizes.obstacle - position)
}

fn start_of(index: Int, side: Int, sizes: Sizes) -> Int { sizes.edge + index * (side + sizes.gap) }

fn every_roof(ranges: [(Int, Int)]) -> List<List<Int>> {
  var roofs: List<List<Int>> = [[]]
  for (low, high) in ranges {
    roofs = roofs.flat_map(start => List.filled_by(high - low + 1, i => start + [low + i]))
  }

  roofs
}

fn fits(x: Int, y: Int, sizes: Sizes, values: [Int]) -> Bool {
  (right, top, margin) = (x + sizes.across, y + sizes.up, sizes.obstacle)
  collides = values[2..].chunks(4).any(it => {
    x < it[0] + it[2] + margin
      and it[0] - margin < right
      and y < it[1] + it[3] + margin
      and it[1] - margin < top
  })

  right <= values[0] - sizes.edge and top <= values[1] - sizes.edge and not collides
}

data Answer { certain: List<Panel> = [], doubtful: List<Panel> = [], at_stake: List<List<Panel>> }

fn slow_answer(case: Case) -> Answer {
  (sizes, roofs) = (case.sizes, every_roof(case.ranges))
  var answer = Answer { at_stake: case.ranges.map(_ => List<Panel>()) }
  for row in 0..15 {
    for column in 0..15 {
      x = case.shifts.0 + start_of(column, sizes.across, sizes)
      y = case.shifts.1 + start_of(row, sizes.up, sizes)
      if x > case.ranges[0].1 or y > case.ranges[1].1 { continue }

      panel = Panel { across: case.span(x, sizes.across), up: case.span(y, sizes.up) }
      fitting = roofs.count(values => fits(x, y, sizes, values))
      if fitting == roofs.size {
        answer.certain.push(panel)
      } else if fitting > 0 {
        answer.doubtful.push(panel)
        for i in 0..case.ranges.size {
          if roofs.any(values => hangs_on(i, x, y, case, values)) { answer.at_stake[i].push(panel) }
        }
      }
    }
  }

  answer
}

fn hangs_on(index: Int, x: Int, y: Int, case: Case, values: List<Int>) -> Bool {
  var other = copy values
  other[index] = case.ranges[index].0
  fits(x, y, case.sizes, values) != fits(x, y, case.sizes, other)
}

test "the drawing and the stakes are what trying every roof gives" (seed: u64) {
  compare(rough_case(seed))
}

test "trying every roof gives the same when a millimeter decides" (seed: u64) {
  compare(close_case(seed))
}

fn compare(case: Case) {
  (roof, standard, expected) = (case.roof(), case.standard(), slow_answer(case))
  drawn = grid.plan(roof, standard)
  expect drawn.certain == expected.certain and drawn.doubtful == expected.doubtful

  ranked = stakes.ranked(roof, standard)
  expect ranked.is_empty() == drawn.doubtful.is_empty()
  for i, panels in expected.at_stake {
    expect ranked.filter(it => it.measurement == measurement(i)).flat_map(it => it.panels) == panels
  }
}

// ## From the model's numbers to the app's types

fn Case.meters(self, count: Int) -> Meters { Meters.units(count * @unit) }

fn Case.span(self, start: Int, size: Int) -> Span {
  Span { start: @meters(start), end: @meters(start + size) }
}

fn measurement(index: Int) -> Measurement {
  match index {
    0 => :roof_width
    1 => :roof_slope
    else => :obstacle((index + 2) / 4, Dimension.all[(index + 2) % 4])
  }
}

fn Case.roof(self) -> Roof {
  ranges = @ranges.map(((low, high)) => Range(@meters(low), @meters(high)))
  orientation: Orientation = if @sizes.across > @sizes.up { :landscape } else { :portrait }
  (shift_along, shift_up) = (@meters(@shifts.0), @meters(@shifts.1))
  roof_with(
    Outline {
      width: ranges[0],
      slope: ranges[1],
      corner: :left,
      orientation,
      shift_along,
      shift_up,
    },
    ranges[2..].chunks(4)
      .map(it => Footprint { across: it[0], up: it[1], width: it[2], depth: it[3] }),
  )
}

fn Case.standard(self) -> Standard {
  Standard {
    panel_width: @meters(min(@sizes.across, @sizes.up)),
    panel_length: @meters(max(@sizes.across, @sizes.up)),
    gap: @meters(@sizes.gap),
    edge_clearance: @meters(@sizes.edge),
    obstacle_clearance: @meters(@sizes.obstacle),
  }
}

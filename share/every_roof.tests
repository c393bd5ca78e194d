// Compares the drawing and the stakes with a slow, plain model, which tries every roof that the
// ranges allow. To keep those few, each length here is a whole number of quarter meters.
import random
import ./examples { roof_with }
import ./grid { Panel, Span }
import ./lengths { Meters, Range }
import ./measurements { Dimension, Measurement }
import ./roof { Footprint, Outline, Roof }
import ./stakes
import ./standard { Standard }

data Sizes { width: Int, length: Int, gap: Int, edge: Int, obstacle: Int }

// The ranges are the roof's width and slope, and then each obstacle's across, up, width and depth.
data Case { sizes: Sizes, ranges: List<(Int, Int)> }

fn random_case(seed: u64) -> Case {
  var rng = random.new(seed)
  width = 2 + rng.below(2)
  sizes = Sizes {
    width,
    length: width + rng.below(2),
    gap: rng.below(3),
    edge: rng.below(3),
    obstacle: rng.below(2),
  }

  var lows: List<Int> = [3 + rng.below(12), 3 + rng.below(12)]
  for _ in 0..rng.below(4) {
    lows.extend([rng.below(12), rng.below(12), rng.below(4), rng.below(4)])
  }

  var ranges = lows.map(low => (low, low))
  for _ in 0..5 { ranges[rng.below(lows.size)].1 += rng.below(4) }

  Case { sizes, ranges }
}

fn every_roof(ranges: [(Int, Int)]) -> List<List<Int>> {
  var roofs: List<List<Int>> = [[]]
  for (low, high) in ranges {
    roofs = roofs.flat_map(start => List.filled_by(high - low + 1, i => start + [low + i]))
  }

  roofs
}

fn fits(x: Int, y: Int, sizes: Sizes, values: [Int]) -> Bool {
  (right, top, margin) = (x + sizes.width, y + sizes.length, sizes.obstacle)
  collides = values[2..].chunks(4).any(it => {
    x < it[0] + it[2] + margin
      and it[0] - margin < right
      and y < it[1] + it[3] + margin
      and it[1] - margin < top
  })

  right <= values[0] - sizes.edge and top <= values[1] - sizes.edge and not collides
}

data Answer { certain: List<Panel> = [], doubtful: List<Panel> = [], at_stake: List<List<Panel>> }

fn slow_answer(case: Case) -> Answer {
  (sizes, roofs) = (case.sizes, every_roof(case.ranges))
  var answer = Answer { at_stake: case.ranges.map(_ => List<Panel>()) }
  for row in 0..15 {
    for column in 0..15 {
      x = sizes.edge + column * (sizes.width + sizes.gap)
      y = sizes.edge + row * (sizes.length + sizes.gap)
      if x > case.ranges[0].1 or y > case.ranges[1].1 { continue }

      panel = Panel { across: span(x, sizes.width), up: span(y, sizes.length) }
      fitting = roofs.count(values => fits(x, y, sizes, values))
      if fitting == roofs.size {
        answer.certain.push(panel)
      } else if fitting > 0 {
        answer.doubtful.push(panel)
        for i in 0..case.ranges.size {
          if roofs.any(values => hangs_on(i, x, y, case, values)) { answer.at_stake[i].push(panel) }
        }
      }
    }
  }

  answer
}

fn hangs_on(index: Int, x: Int, y: Int, case: Case, values: List<Int>) -> Bool {
  var other = copy values
  other[index] = case.ranges[index].0
  fits(x, y, case.sizes, values) != fits(x, y, case.sizes, other)
}

test "the drawing and the stakes are what trying every roof gives" (seed: u64) {
  case = random_case(seed)
  (roof, standard, expected) = (real_roof(case), real_standard(case.sizes), slow_answer(case))
  drawn = grid.plan(roof, standard)
  expect drawn.certain == expected.certain and drawn.doubtful == expected.doubtful

  ranked = stakes.ranked(roof, standard)
  expect ranked.is_empty() == drawn.doubtful.is_empty()
  for i, panels in expected.at_stake {
    expect ranked.filter(it => it.measurement == measurement(i)).flat_map(it => it.panels) == panels
  }
}

// ## From the model's numbers to the app's types

fn meters(quarters: Int) -> Meters { Meters.units(quarters * 250) }
fn span(start: Int, size: Int) -> Span { Span { start: meters(start), end: meters(start + size) } }

fn measurement(index: Int) -> Measurement {
  match index {
    0 => :roof_width
    1 => :roof_slope
    else => :obstacle((index + 2) / 4, Dimension.all[(index + 2) % 4])
  }
}

fn real_roof(case: Case) -> Roof {
  ranges = case.ranges.map(((low, high)) => Range(meters(low), meters(high)))
  roof_with(
    Outline { width: ranges[0], slope: ranges[1], corner: :left, orientation: :portrait },
    ranges[2..].chunks(4)
      .map(it => Footprint { across: it[0], up: it[1], width: it[2], depth: it[3] }),
  )
}

fn real_standard(sizes: Sizes) -> Standard {
  Standard {
    panel_width: meters(sizes.width),
    panel_length: meters(sizes.length),
    gap: meters(sizes.gap),
    edge_clearance: meters(sizes.edge),
    obstacle_clearance: meters(sizes.obstacle),
  }
}

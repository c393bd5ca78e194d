// Compares the offer and the layout to measure for with a slow, plain model, which draws every
// layout and then narrows them down one tie-break at a time.
import random
import ./examples { roof_with }
import ./grid
import ./layouts { Comparison }
import ./lengths { Meters, Range }
import ./roof { Footprint, Layout, Orientation, Outline, Roof }
import ./standard { Standard }
import ./tallies { Tally }

test "the comparison is what drawing every layout gives" (seed: u64) {
  (roof, standard) = house(seed)
  expect layouts.compare(roof, standard) == slow_comparison(roof, standard)
}

fn slow_comparison(roof: Roof, standard: Standard) -> Comparison {
  saved = drawn(roof, standard)
  var all: List<Tally> = [saved]
  for (orientation, across, up) in [
    (Orientation.portrait, standard.panel_width, standard.panel_length),
    (Orientation.landscape, standard.panel_length, standard.panel_width),
  ] {
    for shift_along in every_shift.filter(it => it < across + standard.gap) {
      for shift_up in every_shift.filter(it => it < up + standard.gap) {
        outline = Outline { ..roof.outline, orientation, shift_along, shift_up }
        all.push(drawn(Roof { ..roof, outline }, standard))
      }
    }
  }

  surest = tie_winner(most(most(all, it => it.certain), it => it.doubtful), roof)
  fullest = tie_winner(most(most(all, it => it.certain + it.doubtful), it => it.certain), roof)
  var answer = Comparison { saved, offer: none, measured_for: none }
  if all.any(it => it.certain > saved.certain) { answer.offer = surest }
  if all.all(it => fullest.certain + fullest.doubtful > it.certain) {
    answer.measured_for = fullest
  }

  if saved.doubtful > 0 { answer.measured_for = saved }
  answer
}

const every_shift = List.filled_by(36, i => Meters.units(i * 100))

fn drawn(roof: Roof, standard: Standard) -> Tally {
  plan = grid.plan(roof, standard)
  Tally { layout: roof.outline.layout(), certain: plan.certain.size, doubtful: plan.doubtful.size }
}

fn most(all: [Tally], score: fn(Tally) -> Int) -> List<Tally> {
  highest = all.map(it => score(it)).max()
  all.filter(it => score(it) == highest)
}

fn tie_winner(tied: [Tally], roof: Roof) -> Tally {
  unturned = most(tied, it => Int(it.layout.orientation == roof.outline.orientation))
  most(most(unturned, it => -it.layout.up.units), it => -it.layout.along.units)[0]
}

// ## Random houses

// In half of them every length is in tenths of a meter, so that many panels only just fit.
fn house(seed: u64) -> (Roof, Standard) {
  var dice = Dice { rng: random.new(seed), unit: if seed % 2 == 0 { 100 } else { 1 } }
  panel_width = 0.5 + dice.up_to(1)
  standard = Standard {
    panel_width,
    panel_length: panel_width + dice.up_to(1),
    gap: dice.up_to(0.2),
    edge_clearance: dice.up_to(0.6),
    obstacle_clearance: dice.up_to(0.3),
  }

  outline = Outline {
    width: dice.range(3, 9),
    slope: dice.range(2, 6),
    orientation: Orientation.all[dice.rng.below(2)],
    shift_along: every_shift[dice.rng.below(2) * dice.rng.below(36)],
    shift_up: every_shift[dice.rng.below(2) * dice.rng.below(36)],
  }

  footprints = List.filled_by([0, 1, 1, 2, 3, 5, 20][dice.rng.below(7)], _ => Footprint {
    across: dice.range(0, 9),
    up: dice.range(0, 6),
    width: dice.range(0, 0.6),
    depth: dice.range(0, 0.6),
  })

  (roof_with(outline, footprints), standard)
}

type Dice { rng: random.Rng, unit: Int }

fn Dice.up_to(edit self, limit: Meters) -> Meters {
  Meters.units(@rng.below(limit.units / @unit + 1) * @unit)
}

// Half of the ranges are exact.
fn Dice.range(edit self, least: Meters, greatest: Meters) -> Range {
  low = least + @up_to(greatest - least)
  Range(low, low + @up_to(0.4) * @rng.below(2))
}

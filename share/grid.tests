import ./examples {
  exact_outline, plain_standard, roof_with, rough_chimney, rough_outline, small_vent,
}
import ./lengths { exactly }

fn counts(outline: Outline, footprints: [Footprint]) -> (Int, Int) {
  drawn = plan(roof_with(outline, footprints), plain_standard)
  (drawn.certain.size, drawn.doubtful.size)
}

test "the last column is doubtful until the width is known" {
  expect counts(rough_outline, []) == (15, 3)
  expect counts(Outline { ..rough_outline, width: Range(7.5, 8) }, []) == (18, 0)
  expect counts(Outline { ..rough_outline, width: Range(7.499, 7.5) }, []) == (15, 3)
  expect counts(Outline { ..rough_outline, width: Range(7, 7.499) }, []) == (15, 0)
}

test "a chimney takes the panel that it stands on, and casts doubt on the next" {
  drawn = plan(roof_with(rough_outline, [rough_chimney]), plain_standard)
  expect drawn.certain.size == 13
  expect drawn.doubtful.map(it => (it.across.start, it.up.start))
    == [(6, 0.5), (2.7, 2.1), (6, 2.1), (6, 3.7)]
}

test "a panel that's exactly the clearance from an obstacle fits, on every side" {
  snug = Footprint {
    across: exactly(1.7),
    up: exactly(2.2),
    width: exactly(0.8),
    depth: exactly(1.3),
  }

  expect counts(rough_outline, [snug]) == (14, 3)

  a_millimeter_over = each(
    Footprint { ..snug, across: exactly(1.699) },
    Footprint { ..snug, up: exactly(2.199) },
    Footprint { ..snug, width: exactly(0.801) },
    Footprint { ..snug, depth: exactly(1.301) },
  )
  expect counts(rough_outline, [a_millimeter_over]) == (13, 3)
}

test "in landscape there are four rows, and the fourth column needs 7.3 m" {
  expect counts(Outline { ..rough_outline, orientation: :landscape }, []) == (12, 4)
}

test "a roof that's too small has no panels" {
  expect counts(Outline { ..rough_outline, width: Range(0, 1.999) }, [rough_chimney]) == (0, 0)
}

test "a shift moves the grid, and not the obstacles" {
  expect counts(exact_outline, [small_vent]) == (14, 0)
  expect counts(Outline { ..exact_outline, shift_along: 0.2, shift_up: 0.2 }, [small_vent])
    == (17, 0)
}

test "no panel goes in the strip that a shift leaves, even if there's room" {
  drawn = plan(
    roof_with(Outline { ..exact_outline, shift_along: 3.5, shift_up: 2.3 }, []),
    plain_standard,
  )
  expect drawn.certain.map(it => (it.across.start, it.up.start))
    == [(4, 2.8), (5.1, 2.8), (6.2, 2.8)]
  expect counts(Outline { ..exact_outline, width: exactly(2), shift_along: 3.5 }, []) == (0, 0)
}

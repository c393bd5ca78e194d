import ./examples { plain_standard, roof_with, rough_chimney, rough_outline }
import ./lengths { exactly }
import ./roof { Outline }

fn ranking(outline: Outline, footprints: [Footprint]) -> List<Text> {
  roof = roof_with(outline, footprints)
  ranked(roof, plain_standard).map(it => "{it.measurement.name_in(roof)}: {it.panels.size}")
}

test "the width comes first, and ranges that can't change the count aren't asked for" {
  expect ranking(rough_outline, [rough_chimney])
    == ["Roof width: 3", "Chimney 1 distance from the side: 1", "Chimney 1 width: 1"]
}

test "of two measurements that tie, the rougher comes first" {
  chimney = Footprint { ..rough_chimney, width: Range(0.5, 1) }
  expect ranking(rough_outline, [chimney])
    == ["Roof width: 3", "Chimney 1 width: 1", "Chimney 1 distance from the side: 1"]
}

test "the width isn't asked for if a chimney takes the last column anyway" {
  stack = Footprint { across: exactly(6.3), up: exactly(1), width: exactly(0.5), depth: exactly(3) }
  expect ranking(rough_outline, [stack]).is_empty()
}

test "a corner panel is at stake on both the width and the slope" {
  expect ranking(Outline { ..rough_outline, slope: Range(5.5, 6) }, [])
    == ["Slope length: 6", "Roof width: 3"]
}

// Either reading gives 13, but until there is one, only 12 panels are certain.
test "a measurement is asked for even if it only decides which of two panels fits" {
  chimney = Footprint { ..rough_chimney, across: Range(1.699, 1.7), width: exactly(0.801) }
  roof = roof_with(Outline { ..rough_outline, width: exactly(7) }, [chimney])
  expect ranking(roof.outline, [chimney]) == ["Chimney 1 distance from the side: 2"]
  expect grid.plan(roof, plain_standard).certain.size == 12

  measured =
    Measurement.obstacle(1, :across).pinned_in(roof, each(1.699, 1.7)) else panic("it's in range")
  expect grid.plan(measured, plain_standard).certain.size == 13
}

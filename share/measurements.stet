// Names each of a roof's ranges, so that one can be asked for, read and replaced.
import ./lengths { Length, Range, exactly }
import ./roof { Footprint, Roof }

pub table Dimension | title: Str {
  across            | "distance from the side"
  up                | "distance from the eaves"
  width             | "width"
  depth             | "depth"
}

pub type Measurement = roof_width | roof_slope | obstacle(number: Int, dimension: Dimension)

pub fn all_of(roof: Roof) -> List<Measurement> {
  claim every measurement: Measurement {
    result.has(measurement) == (measurement.range_in(roof) is not none)
  }

  var found: List<Measurement> = [:roof_width, :roof_slope]
  for obstacle in roof.obstacles {
    for dimension in Dimension.all { found.push(:obstacle(obstacle.number, dimension)) }
  }

  found
}

pub fn Dimension.range_in(self, footprint: Footprint) -> Range {
  match self {
    :across => footprint.across
    :up => footprint.up
    :width => footprint.width
    :depth => footprint.depth
  }
}

// This is none if the measurement's obstacle has been removed.
pub fn Measurement.range_in(self, roof: Roof) -> Range? {
  match self {
    :roof_width => roof.outline.width
    :roof_slope => roof.outline.slope
    :obstacle(number, dimension) =>
      dimension.range_in(roof.obstacles[try roof.index_of(number)].footprint)
  }
}

pub fn Measurement.name_in(self, roof: Roof) -> Text {
  match self {
    :roof_width => "Roof width"
    :roof_slope => "Slope length"
    :obstacle(number, dimension) => {
      index = roof.index_of(number) else return "A removed obstacle's {dimension.title}"
      "{roof.obstacles[index].name()} {dimension.title}"
    }
  }
}

// Returns the roof with this measurement known exactly, or none if `reading` is outside its range.
pub fn Measurement.pinned_in(self, roof: Roof, reading: Length) -> Roof? {
  claim (result is not none) == (@range_in(roof) is some(was) and was.low <= reading <= was.high)
  claim if result is some(after) { @range_in(after) == exactly(reading) }
  claim if result is some(after) {
    every other: Measurement {
      other == self or other.range_in(after) == other.range_in(roof)
    }
  }

  claim if result is some(after) {
    after.outline.corner == roof.outline.corner
      and after.outline.layout() == roof.outline.layout()
      and after.obstacles.size == roof.obstacles.size
      and after.has_distinct_numbers() == roof.has_distinct_numbers()
      and every i, was in roof.obstacles {
        after.obstacles[i].number == was.number and after.obstacles[i].kind == was.kind
      }
  }

  if not (try @range_in(roof)).has(reading) { return none }

  var pinned = roof
  match self {
    :roof_width => pinned.outline.width = exactly(reading)
    :roof_slope => pinned.outline.slope = exactly(reading)
    :obstacle(number, dimension) => {
      index = try roof.index_of(number)
      dimension.set_in(edit pinned.obstacles[index].footprint, exactly(reading))
    }
  }

  pinned
}

fn Dimension.set_in(self, edit footprint: Footprint, range: Range) {
  match self {
    :across => footprint.across = range
    :up => footprint.up = range
    :width => footprint.width = range
    :depth => footprint.depth = range
  }
}

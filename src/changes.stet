// Says in words what has changed in a survey, for its history.
import ../share/contents { Contents }
import ../share/lengths { with_unit }
import ../share/measurements { Dimension }
import ../share/roof { Layout, Obstacle, Roof }

pub fn between(before: Contents, after: Contents) -> List<Text> {
  var lines = List<Text>()
  compare(edit lines, "Address", before.home.address, after.home.address)
  compare(edit lines, "Notes", quoted(before.home.notes), quoted(after.home.notes))
  compare(edit lines, "Standard", before.standard.summary(), after.standard.summary())
  lines + between_roofs(before.roof, after.roof)
}

pub fn at_start(contents: Contents) -> List<Text> {
  outline = contents.roof.outline
  ["Roof width: {outline.width.label()}", "Slope length: {outline.slope.label()}"]
}

pub fn put_back(was: Obstacle, now: Obstacle) -> Text {
  "Put back {was.name()} as {described(now)}"
}

fn between_roofs(before: Roof, after: Roof) -> List<Text> {
  var lines = List<Text>()
  compare(edit lines, "Starting corner", before.outline.corner.name, after.outline.corner.name)
  compare_layouts(edit lines, before.outline.layout(), after.outline.layout())
  for measurement in measurements.all_of(after) {
    if measurement.range_in(before) is some(was) and measurement.range_in(after) is some(now) {
      compare(edit lines, measurement.name_in(after), was.label(), now.label())
    }
  }

  added = after.obstacles.filter(it => before.index_of(it.number) is none)
  removed = before.obstacles.filter(it => after.index_of(it.number) is none)
  lines + added.map(it => "Added {described(it)}") + removed.map(it => "Removed {it.name()}")
}

fn compare_layouts(edit lines: List<Text>, was: Layout, now: Layout) {
  compare(edit lines, "Panels", was.orientation.name, now.orientation.name)
  compare(edit lines, "Shift along the eaves", with_unit(was.along), with_unit(now.along))
  compare(edit lines, "Shift up the slope", with_unit(was.up), with_unit(now.up))
}

fn compare(edit lines: List<Text>, name: Str, was: Str, now: Str) {
  if was != now { lines.push("{name}: {was} → {now}") }
}

fn quoted(notes: Str) -> Text {
  if notes.is_empty() { "none" } else { "“{notes}”" }
}

fn described(obstacle: Obstacle) -> Text {
  ranges = Dimension.all.map(it => "{it.title} {it.range_in(obstacle.footprint).label()}")
  "{obstacle.name()}: {ranges.join(", ")}"
}

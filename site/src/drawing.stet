// The roof to scale, as it's seen from the ground, with its obstacles and its panels.
import ../../share/grid { Panel, Plan }
import ../../share/roof { Obstacle, Outline, Roof }
import ../../share/standard { Clearance, Standard }
import ./advice { Asked }
import ./paper { Paper, Point, Rectangle, likeliest, paper_width, reach }

// It points out the measurement that's `asked` for on any layout, and its panels only on their own.
pub view Drawing(roof: Roof, standard: Standard, asked: Asked?) {
  live paper = Paper(roof)
  live plan = grid.plan(roof, standard)
  live at_stake = Set.of(asked?.panels_on(roof) else List<Panel>())

  <svg
    class="drawing"
    viewBox="0 0 {paper_width} {@paper.height}"
    role="img"
    aria-label="The roof, with {@plan.certain.size} certain and {@plan.doubtful.size} doubtful panels"
  >
    <Surface paper={@paper} outline={roof.outline}/>
    for i, panel in @plan.certain key i {
      <Shape class="panel certain" at={@paper.rectangle(panel.across, panel.up)}/>
    }
    for i, panel in @plan.doubtful key i {
      place = @paper.rectangle(panel.across, panel.up)
      <Shape class="panel doubtful" class.at-stake={@at_stake.has(panel)} at={place}/>
      <text
        class="query"
        x={place.center().x}
        y={place.center().y}
        font-size={min(26.0, place.width / 2.0)}
      >
        "?"
      </text>
    }
    for obstacle in roof.obstacles {
      <ObstacleShape paper={@paper} obstacle={obstacle} clearance={standard.obstacle_clearance}/>
    }
    <RoofDimensions paper={@paper} outline={roof.outline} asked={asked}/>
    if asked?.stake.measurement is some(:obstacle(number, dimension))
        and roof.index_of(number) is some(i) {
      (from, to) = @paper.tape(roof.obstacles[i].footprint, dimension)
      <g class="halo"><DimensionLine from={from} to={to}/></g>
      <g class="dimension asked"><DimensionLine from={from} to={to}/></g>
    }
  </svg>
}

// Every drawing uses this pattern. It's apart from them, since it wouldn't paint from a hidden one.
pub view Hatching() {
  <svg class="patterns" aria-hidden="true">
    <pattern
      id="hatch"
      width="7"
      height="7"
      patternUnits="userSpaceOnUse"
      patternTransform="rotate(45)"
    >
      <line class="hatch" x1="1" y1="0" x2="1" y2="7"/>
    </pattern>
  </svg>
}

view Surface(paper: Paper, outline: Outline) {
  largest = paper.from_corner(outline.width.high, outline.slope.high)

  <Shape class="maybe" at={largest}/>
  <Shape class="roof" at={paper.from_corner(outline.width.low, outline.slope.low)}/>
  <text class="caption" x={largest.center().x} y={largest.y - 16.0}>"RIDGE"</text>
  <circle class="origin" cx={paper.origin.x} cy={paper.origin.y} r="6"/>
}

view ObstacleShape(paper: Paper, obstacle: Obstacle, clearance: Clearance) {
  (across, up) = (obstacle.footprint.across, obstacle.footprint.up)
  (width, depth) = (obstacle.footprint.width, obstacle.footprint.depth)
  kept_clear = paper.rectangle(reach(across, width, clearance), reach(up, depth, clearance))
  anywhere = paper.rectangle(reach(across, width), reach(up, depth))

  <Shape class="clearance" at={kept_clear}/>
  <Shape class="maybe" at={anywhere}/>
  <Shape
    class="obstacle {obstacle.kind.name}"
    at={paper.rectangle(likeliest(across, width), likeliest(up, depth))}
  />
  <text class="name" x={anywhere.center().x} y={anywhere.y} dy="-0.65em">{obstacle.name()}</text>
}

view RoofDimensions(paper: Paper, outline: Outline, asked: Asked?) {
  (near, far) = (paper.origin, paper.point(outline.width.high, outline.slope.high))
  (below, beside) = (near.y + 22.0, near.x - 22.0 * paper.direction)

  <g class="dimension" class.asked={asked?.stake.measurement == :roof_width}>
    <DimensionLine from={Point { ..near, y: below }} to={Point { ..far, y: below }}/>
    <text x={(near.x + far.x) / 2.0} y={below + 20.0}>"Width {outline.width.label()}"</text>
  </g>
  <g class="dimension" class.asked={asked?.stake.measurement == :roof_slope}>
    <DimensionLine from={Point { ..near, x: beside }} to={Point { ..far, x: beside }}/>
    <text transform="translate({beside - 20.0 * paper.direction} {(near.y + far.y) / 2.0}) rotate(-90)">
      "Slope {outline.slope.label()}"
    </text>
  </g>
}

// A line with a slanted tick at each end, as on an architect's plan.
view DimensionLine(from: Point, to: Point) {
  <line x1={from.x} y1={from.y} x2={to.x} y2={to.y}/>
  <path d="M {from.x - 5.0} {from.y + 5.0} l 10 -10 M {to.x - 5.0} {to.y + 5.0} l 10 -10"/>
}

view Shape(at: Rectangle, ...rect) {
  <rect x={at.x} y={at.y} width={at.width} height={at.height} .../>
}

pub view Counts(plan: Plan) {
  <p class="counts" role="status">
    <span class="certain"><strong>"{plan.certain.size}"</strong>" certain"</span>
    <span class="doubtful"><strong>"{plan.doubtful.size}"</strong>" doubtful"</span>
  </p>
}

pub view Legend(has_stake: Bool) {
  <p class="legend">
    <span class="key-origin">"Starting corner"</span>
    <span class="key-maybe">"Might reach here"</span>
    <span class="key-clearance">"Clearance"</span>
    if has_stake { <span class="key-stake">"At stake"</span> }
  </p>
}

// The drawing in a frame that zooms, with its counts, its legend and the standard that it uses.
import extra/zoomable { Zoomable }
import ../../share/grid { Panel }
import ../../share/lengths { with_unit }
import ../../share/roof { Outline, Roof }
import ../../share/stakes { Stake }
import ../../share/standard { Standard }
import ./drawing { Counts, Drawing, Legend }

// `marks_stake` is false if the focus's panels belong to another layout.
pub view DrawingCard(
  roof: Roof,
  standard: Standard,
  focus: Stake? = none,
  marks_stake: Bool = false,
) {
  live at_stake = if marks_stake and focus is some(stake) { stake.panels } else { List<Panel>() }

  <figure class="card stack drawing-card">
    <Counts plan={grid.plan(roof, standard)}/>
    <Zoomable label="Drawing">
      <Drawing
        roof={roof}
        standard={standard}
        asked={focus?.measurement}
        panels_at_stake={@at_stake}
      />
    </Zoomable>
    <figcaption class="stack muted">
      <Legend has_stake={not @at_stake.is_empty()}/>
      <small class="grid-position">{grid_position(roof.outline, standard)}</small>
      <small>{standard.summary()}</small>
    </figcaption>
  </figure>
}

fn grid_position(outline: Outline, standard: Standard) -> Text {
  from_side = with_unit(standard.edge_clearance + outline.shift_along)
  from_eaves = with_unit(standard.edge_clearance + outline.shift_up)
  "The grid is {from_side} from the {outline.corner.name} edge and {from_eaves} from the eaves."
}

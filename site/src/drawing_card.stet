// The drawing in a frame that zooms, with its counts, its legend and the standard that it uses.
import extra/zoomable { Zoomable }
import ../../share/grid
import ../../share/lengths { with_unit }
import ../../share/roof { Outline, Roof }
import ../../share/standard { Standard }
import ./advice { Asked }
import ./drawing { Counts, Drawing, Legend }

pub view DrawingCard(roof: Roof, standard: Standard, asked: Asked? = none) {
  <figure class="card stack drawing-card">
    <Counts plan={grid.plan(roof, standard)}/>
    <Zoomable label="Drawing"><Drawing roof={roof} standard={standard} asked={asked}/></Zoomable>
    <figcaption class="stack muted">
      <Legend has_stake={asked?.is_for(roof) == true}/>
      <small class="grid-position">{grid_position(roof.outline, standard)}</small>
      <small>{standard.summary()}</small>
    </figcaption>
  </figure>
}

fn grid_position(outline: Outline, standard: Standard) -> Text {
  from_side = with_unit(standard.edge_clearance + outline.shift_along)
  from_eaves = with_unit(standard.edge_clearance + outline.shift_up)
  "The grid is {from_side} from the {outline.corner.name} edge and {from_eaves} from the eaves."
}

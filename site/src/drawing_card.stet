// The drawing in a frame that zooms, with its counts, its legend and the standard that it uses.
import extra/zoomable { Zoomable }
import ../../share/grid
import ../../share/roof { Roof }
import ../../share/stakes { Stake }
import ../../share/standard { Standard }
import ./drawing { Counts, Drawing, Legend }

pub view DrawingCard(roof: Roof, standard: Standard, focus: Stake? = none) {
  <figure class="card stack drawing-card">
    <Counts plan={grid.plan(roof, standard)}/>
    <Zoomable label="Drawing"><Drawing roof={roof} standard={standard} focus={focus}/></Zoomable>
    <figcaption class="stack muted">
      <Legend has_focus={focus is not none}/>
      <small>{standard.summary()}</small>
    </figcaption>
  </figure>
}

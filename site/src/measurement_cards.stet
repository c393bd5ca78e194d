// A card of measurements for the roof, one for each obstacle, and one for each that was removed.
import icons { Icon }
import widgets/dialog
import ../../share/lengths { Range, with_unit }
import ../../share/measurements { Dimension }
import ../../share/roof { Footprint, Obstacle }
import ../../src/measuring
import ../../src/survey { Removal }
import ../../src/surveys { Sheet, ShownSurvey }
import ./decisions
import ./edit_dialogs { ObstacleDialog, OutlineDialog }

pub view MeasurementCards(shown: ShownSurvey) {
  live may_change = shown.allowed.has(:change)

  <RoofCards sheet={shown.sheet} may_change={@may_change}/>
  if not shown.removals.is_empty() {
    <section class="stack removals" aria-label="Removed" tabindex="-1">
      <h2>"Removed"</h2>
      <div class="cards">
        for removal in shown.removals key removal.obstacle.number {
          <RemovalCard sheet={shown.sheet} removal={removal} may_change={@may_change}/>
        }
      </div>
    </section>
  }
}

pub view RoofCards(sheet: Sheet, may_change: Bool) {
  <div class="cards" tabindex="-1">
    <OutlineCard sheet={sheet} may_change={may_change}/>
    for obstacle in sheet.contents.roof.obstacles {
      <ObstacleCard sheet={sheet} obstacle={obstacle} may_change={may_change}/>
    }
  </div>
}

view OutlineCard(sheet: Sheet, may_change: Bool) {
  live outline = sheet.contents.roof.outline
  var is_editing = false

  <article class="card stack">
    <div class="row">
      <h3>"Roof"</h3>
      if may_change {
        <button class="ghost icon end" aria-label="Edit roof" on.click={@is_editing = true}>
          <Icon name={icons.pencil}/>
        </button>
      }
    </div>
    <dl class="measurements">
      <RangeRow label="width" range={@outline.width}/>
      <RangeRow label="slope length" range={@outline.slope}/>
      <div><dt>"starting corner"</dt><dd>"bottom {@outline.corner.name}"</dd></div>
      <div><dt>"panels"</dt><dd>{@outline.orientation.name}</dd></div>
      <div><dt>"shift along the eaves"</dt><dd>{with_unit(@outline.shift_along)}</dd></div>
      <div><dt>"shift up the slope"</dt><dd>{with_unit(@outline.shift_up)}</dd></div>
    </dl>
  </article>
  if @is_editing {
    <OutlineDialog key={sheet.id} sheet={sheet} on.close={@is_editing = false}/>
  }
}

view ObstacleCard(sheet: Sheet, obstacle: Obstacle, may_change: Bool) {
  live decision = decisions.deciding_on(obstacle)
  live name = obstacle.name()
  var is_editing = false

  <article class="card stack">
    <div class="row">
      <h3>{@name}</h3>
      if may_change {
        <button class="ghost icon end" aria-label="Edit {@name}" on.click={@is_editing = true}>
          <Icon name={icons.pencil}/>
        </button>
        <button
          class="ghost icon"
          aria-label="Remove {@name}"
          on.click={
            if await dialog.confirm("Remove {@name}?", accept: "Remove", is_destructive: true) {
              await Server.measuring.remove_obstacle(sheet.id, @decision.seen())
            }
          }
        >
          <Icon name={icons.trash_2}/>
        </button>
      }
    </div>
    <FootprintRows footprint={obstacle.footprint}/>
  </article>
  if @is_editing {
    <ObstacleDialog
      key={obstacle.number}
      sheet={sheet}
      obstacle={obstacle}
      on.close={@is_editing = false}
    />
  }
}

view RemovalCard(sheet: Sheet, removal: Removal, may_change: Bool) {
  live name = removal.obstacle.name()

  <article class="card stack">
    <div class="row">
      <h3>{@name}</h3>
      if may_change {
        <button
          class="small end"
          aria-label="Put back {@name}"
          on.click={await Server.measuring.put_back(sheet.id, removal.obstacle.number)}
        >
          <Icon name={icons.undo_2}/>"Put back"
        </button>
      }
    </div>
    <FootprintRows footprint={removal.obstacle.footprint}/>
    if removal.corner != sheet.contents.roof.outline.corner {
      <small class="warning">
        "Measured from the {removal.corner.name} edge, before the starting corner changed."
      </small>
    }
  </article>
}

view FootprintRows(footprint: Footprint) {
  <dl class="measurements">
    for dimension in Dimension.all {
      <RangeRow label={dimension.title} range={dimension.range_in(footprint)}/>
    }
  </dl>
}

view RangeRow(label: Str, range: Range) {
  <div><dt>{label}</dt><dd>{range.label()}</dd></div>
}

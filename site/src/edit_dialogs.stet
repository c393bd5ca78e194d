// The dialogs in which an adviser changes a survey. Those for the roof draw it as it's typed.
import editing { Draft }
import widgets/dialog { AlertDialog }
import ../../share/roof { Footprint, Kind, Obstacle, Roof, max_obstacles }
import ../../src/measuring
import ../../src/surveys { Sheet }
import ./decisions
import ./drawing_card { DrawingCard }
import ./form_fields { Field }
import ./roof_fields { FootprintFields, OutlineFields, ShiftFields }

pub view HomeDialog(sheet: Sheet, on.close) {
  var draft = Draft.of(sheet.contents.home)

  <AlertDialog aria-label="Address and notes" on.close={on.close()}>
    <form
      edits={edit @draft}
      key={sheet.id}
      on.submit={
        await Server.measuring.update_home(sheet.id, form)
        on.close()
      }
    >
      <h2>"Address and notes"</h2>
      <Field label="Address" value={edit @draft.address} required/>
      <div><label>"Notes" <textarea value={edit @draft.notes}></textarea></label></div>
      <SaveButtons on.cancel={on.close()}/>
    </form>
  </AlertDialog>
}

pub view OutlineDialog(sheet: Sheet, on.close) {
  live roof = sheet.contents.roof
  var draft = Draft.of(sheet.contents.roof.outline)
  live is_corner_fixed = not @roof.obstacles.is_empty()
  var has_gone_back = false

  // An obstacle can arrive from another screen, and locking the field doesn't undo what was chosen.
  task keep_saved_corner {
    restart on @is_corner_fixed, @draft.corner.value(), @roof.outline.corner

    if not @is_corner_fixed {
      @has_gone_back = false
    } else if @draft.corner.value() != @roof.outline.corner {
      @draft.corner.set(@roof.outline.corner)
      @has_gone_back = true
    }
  }

  <RoofDialog
    label="Roof"
    sheet={sheet}
    preview={Roof { ..@roof, outline: @draft.value() else @roof.outline }}
    on.close={on.close()}
  >
    <form
      edits={edit @draft}
      key={sheet.id}
      on.submit={
        await Server.measuring.update_outline(sheet.id, form)
        on.close()
      }
    >
      <OutlineFields outline={edit @draft} is_corner_fixed={@is_corner_fixed}/>
      if @has_gone_back {
        <p class="alert warning" role="alert">
          "The roof now has an obstacle, so the starting corner has gone back to bottom {@roof.outline.corner.name}."
        </p>
      }
      <ShiftFields outline={edit @draft}/>
      <SaveButtons on.cancel={on.close()}/>
    </form>
  </RoofDialog>
}

pub view NewObstacleDialog(sheet: Sheet, kind: Kind, number: Int, on.close) {
  var draft = Draft<Footprint>.blank()
  live corner = sheet.contents.roof.outline.corner
  live decision = decisions.deciding_on_corner(@corner, @draft.across)
  live typed = if @decision.may_draw { @draft.value() } else { none }
  live preview = with_typed(sheet.contents.roof, number, kind, @typed)

  <RoofDialog label="New {kind.name}" sheet={sheet} preview={@preview} on.close={on.close()}>
    <form
      edits={edit @draft}
      key={sheet.id}
      on.submit={
        await Server.measuring.add_obstacle(sheet.id, kind, @decision.seen(), form)
        on.close()
      }
    >
      <FootprintFields footprint={edit @draft} corner={@corner}/>
      if @decision.needs_warning {
        <p class="alert warning" role="alert">
          "The starting corner has changed, so measure from the {@corner.name} edge."
        </p>
      }
      <SaveButtons on.cancel={on.close()}/>
    </form>
  </RoofDialog>
}

pub view ObstacleDialog(sheet: Sheet, obstacle: Obstacle, on.close) {
  var draft = Draft.of(obstacle.footprint)
  live preview = with_typed(sheet.contents.roof, obstacle.number, obstacle.kind, @draft.value())

  <RoofDialog label={obstacle.name()} sheet={sheet} preview={@preview} on.close={on.close()}>
    <form
      edits={edit @draft}
      key={obstacle.number}
      on.submit={
        await Server.measuring.update_obstacle(sheet.id, obstacle.number, form)
        on.close()
      }
    >
      <FootprintFields footprint={edit @draft} corner={sheet.contents.roof.outline.corner}/>
      <SaveButtons on.cancel={on.close()}/>
    </form>
  </RoofDialog>
}

// Returns the roof as it would be with the obstacle that's being typed, once that's complete.
fn with_typed(take roof: Roof, number: Int, kind: Kind, typed: Footprint?) -> Roof {
  footprint = typed else return roof
  roof.obstacles.retain(other => other.number != number)
  if roof.obstacles.size < max_obstacles {
    roof.obstacles.push(Obstacle { number, kind, footprint })
  }

  roof
}

// A click outside an AlertDialog doesn't close it, so a stray tap can't lose eight numbers.
view RoofDialog(label: Str, sheet: Sheet, preview: Roof, children: view(), on.close) {
  <AlertDialog aria-label={label} class="roof-dialog" on.close={on.close()}>
    <h2>{label}</h2>
    <div class="with-preview">
      children()
      <DrawingCard roof={preview} standard={sheet.contents.standard}/>
    </div>
  </AlertDialog>
}

view SaveButtons(on.cancel) {
  <footer>
    <button type="button" on.click={on.cancel()}>"Cancel"</button>
    <button class="primary">"Save"</button>
  </footer>
}

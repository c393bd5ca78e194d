// What someone should know before they rely on a drawing.
import widgets/dialog
import ../../share/grid
import ../../share/lengths { with_unit }
import ../../share/roof { Roof }
import ../../share/standard { differences }
import ../../src/standards
import ../../src/surveys { ShownSurvey }
import ./decisions

// This isn't refused, since a neighbor's chimney can be close enough to matter.
pub view StrayObstacles(roof: Roof, is_canceled: Bool) {
  for obstacle in roof.obstacles if obstacle.footprint.is_beyond(roof.outline) {
    <p class="alert warning">
      "{obstacle.name()} is beyond the edge of the roof."
      if not is_canceled { " Check where it is." }
    </p>
  }
}

// This stays when it has nothing to say, so that `on_standard` counts the change that brings it.
pub view OldStandard(shown: ShownSurvey) {
  live contents = shown.sheet.contents
  live current = shown.newer_standard else @contents.standard
  live certain_here = grid.plan(@contents.roof, @contents.standard).certain.size
  live certain_if_redrawn = grid.plan(@contents.roof, @current).certain.size
  live on_survey = decisions.deciding_on(shown.sheet)
  live on_standard = decisions.deciding_on_standard(@current)

  action redraw() {
    skip if running

    detail = "Its approval is withdrawn, and {shown.adviser} has to send it for review again."
    if shown.status is not :approved
        or await dialog.confirm("Redraw this survey?", detail, accept: "Redraw") {
      await Server.standards.redraw(@on_survey.seen(), @on_standard.seen()) catch error {
        @on_standard.note_failure(error)
        fail error
      }
    }
  }

  if shown.newer_standard is none { return }

  <div class="alert warning row spread old-standard">
    <div>
      <p><strong>"This is drawn with an older panel standard."</strong></p>
      <ul>
        for size in differences(@contents.standard, @current) {
          <li>
            "{size.name}: {with_unit(size.older)} here, {with_unit(size.current)} on the current standard"
          </li>
        }
        <li>
          "Certain panels: {@certain_here} here, {@certain_if_redrawn} on the current standard"
        </li>
      </ul>
      if shown.status.is_in_progress() {
        <p>"It can't be approved until a designer redraws it."</p>
      }
    </div>
    if shown.allowed.has(:redraw) {
      <button class="small screen-only" on.click={redraw()}>"Use the current standard"</button>
    }
  </div>
}

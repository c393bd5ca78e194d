// What someone should know before they rely on a drawing.
import calls
import widgets/dialog
import ../../share/grid
import ../../share/lengths { with_unit }
import ../../share/roof { Roof }
import ../../share/standard { Standard, differences }
import ../../src/standards
import ../../src/surveys { ShownSurvey }
import ./decisions

// This isn't refused, since a neighbor's chimney can be close enough to matter.
pub view StrayObstacles(roof: Roof, is_canceled: Bool) {
  for obstacle in roof.obstacles if obstacle.footprint.is_beyond(roof.outline) {
    <p class="alert warning">
      "{obstacle.name()} is beyond the edge of the roof."
      if not is_canceled { " Check where it is." }
    </p>
  }
}

// This stays when it has nothing to say, so that it notices the change that brings the warning.
pub view OldStandard(shown: ShownSurvey) {
  live contents = shown.sheet.contents
  live current = shown.newer_standard else @contents.standard
  live certain_here = grid.plan(@contents.roof, @contents.standard).certain.size
  live certain_if_redrawn = grid.plan(@contents.roof, @current).certain.size
  live decision = decisions.deciding_on(shown.sheet)

  // This is none from when the standard changes until a redraw has been refused for that.
  var seen_standard: Standard? = @current
  var refusals = 0

  task notice_new_standard {
    restart on @current

    if @seen_standard != @current { @seen_standard = none }
  }

  // `redraw` can't do this itself, since an action keeps the `shown` that it began with.
  task start_afresh {
    restart on @refusals

    @seen_standard = @current
  }

  action redraw() {
    skip if running

    detail = "Its approval is withdrawn, and {shown.adviser} has to send it for review again."
    if shown.status is not :approved
        or await dialog.confirm("Redraw this survey?", detail, accept: "Redraw") {
      // allow(unchecked-edit): A decision wouldn't count the change that brought the button.
      await Server.standards.redraw(@decision.seen(), calls.Seen.of(@seen_standard)) catch error {
        if error.code == "changed_elsewhere" { @refusals += 1 }
        fail error
      }
    }
  }

  if shown.newer_standard is none { return }

  <div class="alert warning row spread old-standard">
    <div>
      <p><strong>"This is drawn with an older panel standard."</strong></p>
      <ul>
        for size in differences(@contents.standard, @current) {
          <li>
            "{size.name}: {with_unit(size.older)} here, {with_unit(size.current)} on the current standard"
          </li>
        }
        <li>
          "Certain panels: {@certain_here} here, {@certain_if_redrawn} on the current standard"
        </li>
      </ul>
      if shown.status.is_in_progress() {
        <p>"It can't be approved until a designer redraws it."</p>
      }
    </div>
    if shown.allowed.has(:redraw) {
      <button class="small screen-only" on.click={redraw()}>"Use the current standard"</button>
    }
  </div>
}

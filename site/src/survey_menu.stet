// The things that are done to a survey less often.
import icons { Icon }
import router
import widgets/dialog
import widgets/menus { Menu, MenuItem }
import ../../src/surveys { ShownSurvey }
import ./cancel_dialog { CancelDialog }
import ./decisions
import ./edit_dialogs { HomeDialog }
import ./hand_over_dialog { HandOverDialog }

pub view SurveyMenu(shown: ShownSurvey) {
  live decision = decisions.deciding_on(shown.sheet)
  var is_editing = false
  var is_handing_over = false
  var is_canceling = false

  action delete() {
    skip if running

    detail = "Its measurements and its history go too, and can't be brought back."
    if await dialog.confirm("Delete this survey?", detail, accept: "Delete", is_destructive: true) {
      await Server.surveys.delete(@decision.seen())
      router.push("/")
    }
  }

  <Menu class="icon" aria-label="More">
    view label() { <Icon name={icons.ellipsis}/> }
    if shown.allowed.has(:change) {
      <MenuItem on.click={@is_editing = true}>"Edit address and notes"</MenuItem>
    }
    if shown.allowed.has(:hand_over) {
      <MenuItem on.click={@is_handing_over = true}>"Hand over"</MenuItem>
    }
    <MenuItem on.click={Window.print()}>"Print"</MenuItem>
    if shown.allowed.has(:delete) { <MenuItem on.click={delete()}>"Delete survey"</MenuItem> }
    if shown.allowed.has(:cancel) {
      <MenuItem on.click={@is_canceling = true}>"Cancel survey"</MenuItem>
    }
  </Menu>
  if @is_canceling {
    <CancelDialog
      on.confirm={
        await Server.surveys.cancel(@decision.seen(), value.reason)
        @is_canceling = false
      }
      on.close={@is_canceling = false}
    />
  }
  if @is_handing_over {
    <HandOverDialog shown={shown} on.close={@is_handing_over = false}/>
  }
  if @is_editing {
    <HomeDialog key={shown.sheet.id} sheet={shown.sheet} on.close={@is_editing = false}/>
  }
}

// A survey's status, and the buttons that move it on.
import calls
import icons { Icon }
import locale
import widgets/dialog { AlertDialog }
import widgets/toasts
import ../../share/grid { Plan }
import ../../share/status { Status }
import ../../share/tallies { Tally }
import ../../src/reviews
import ../../src/surveys { ShownSurvey }
import ./decisions

table tone(status: Status) -> Literal {
  :surveying => "neutral"
  :in_review => "primary"
  :approved  => "success"
  :sent_back => "warning"
  :withdrawn => "danger"
  :canceled  => "neutral"
}

pub view StatusBadge(status: Status) { <span class="badge {tone(status)}">{status.title}</span> }

pub view ReviewNotice(shown: ShownSurvey) {
  review = shown.review else return
  when = locale.date_time(review.at)

  if shown.status is :approved | :withdrawn | :canceled or not review.request.is_empty() {
    <p class="alert note {tone(shown.status)}" role="status">
      match shown.status {
        :approved => "{review.designer} approved this drawing on {when}. Any change withdraws the approval."
        :withdrawn => "This survey has changed since {review.designer} approved it, so it needs another review."
        :sent_back => "{review.designer} sent this back: “{review.request}”"
        :canceled => "This survey has been canceled, so it isn't approved, and can't be changed."
        else => "At the last review, {review.designer} asked: “{review.request}”"
      }
    </p>
  }
}

// If the survey changes while it's on a designer's screen, their next press is stopped and they're
// told why, so they can't approve a drawing that was swapped under their eyes.
pub view ReviewButtons(shown: ShownSurvey, offer: Tally?, is_previewing: Bool) {
  live decision = decisions.deciding_on(shown.sheet)
  live plan = grid.plan(shown.sheet.contents.roof, shown.sheet.contents.standard)
  var is_sending_back = false

  action approve() {
    skip if running

    certain = @plan.certain.size.with_noun("certain panel", "certain panels")
    warnings = before_approving(@plan, offer)
    if warnings.is_empty()
        or await dialog.confirm(
          "Approve {certain}?",
          warnings.join(" "),
          accept: "Approve anyway",
        ) {
      await Server.reviews.approve(@decision.seen())
    }
  }

  if shown.allowed.has(:submit) {
    <button
      class.primary={@plan.doubtful.is_empty()}
      disabled={is_previewing}
      on.click={
        // allow(unchecked-edit): The review that they're answering mustn't stop the adviser.
        await Server.reviews.submit(calls.Seen.of(shown.sheet))
        toasts.show("It's with the designers now.", kind: :success)
      }
    >
      <Icon name={icons.send}/>"Send for review"
    </button>
  }
  if shown.allowed.has(:send_back) {
    <button on.click={@is_sending_back = true}><Icon name={icons.undo_2}/>"Send back"</button>
  }
  if shown.allowed.has(:approve) {
    <button class="primary" disabled={is_previewing} on.click={approve()}>
      <Icon name={icons.check}/>"Approve"
    </button>
  }
  if @is_sending_back {
    <AlertDialog aria-label="Send back" on.close={@is_sending_back = false}>
      <form
        on.submit={
          await Server.reviews.send_back(@decision.seen(), form)
          @is_sending_back = false
        }
      >
        <h2>"Send back to {shown.adviser}"</h2>
        <div>
          <label>"What's needed?" <textarea name="request" required autofocus></textarea></label>
        </div>
        <footer>
          <button type="button" on.click={@is_sending_back = false}>"Cancel"</button>
          <button class="primary">"Send"</button>
        </footer>
      </form>
    </AlertDialog>
  }
}

fn before_approving(plan: Plan, offer: Tally?) -> List<Text> {
  var warnings = List<Text>()
  if not plan.doubtful.is_empty() {
    doubtful = plan.doubtful.size.with_noun("doubtful panel", "doubtful panels")
    warnings.push("That leaves out {doubtful}, which more measuring might show to fit.")
  }

  if offer is some(better) {
    warnings.push(
      "This layout has {plan.certain.size} certain, against {better.certain} in {better.layout.name()}."
    )
  }

  warnings
}

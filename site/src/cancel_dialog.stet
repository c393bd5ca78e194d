// Where an adviser closes a survey that can't be deleted, since it has been approved.
import widgets/dialog { AlertDialog }
import ../../src/surveys { Reason }

pub data Canceling { reason: Reason }

pub view CancelDialog(on.confirm: Canceling, on.close) {
  <AlertDialog aria-label="Cancel this survey?" on.close={on.close()}>
    <form on.submit={await on.confirm(form)}>
      <h2>"Cancel this survey?"</h2>
      <p>
        "This is final. Any approval ends, and nobody can change the survey again. Its drawing and its history are kept."
      </p>
      <div><label>"Reason" <textarea name="reason" required autofocus></textarea></label></div>
      <footer>
        <button type="button" on.click={on.close()}>"Go back"</button>
        <button class="danger">"Cancel survey"</button>
      </footer>
    </form>
  </AlertDialog>
}

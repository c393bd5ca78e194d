// Where a designer gives a survey to someone else, as when its adviser is away or has left.
import widgets/dialog { Dialog }
import ../../src/people
import ../../src/surveys { ShownSurvey }
import ./decisions

pub view HandOverDialog(shown: ShownSurvey, on.close) {
  live everyone = Server.people.list()
  live active =
    (@everyone else []).filter(person => not person.is_disabled and not person.is_invited)
  live decision = decisions.deciding_on(shown.sheet)

  <Dialog aria-label="Hand over" on.close={on.close()}>
    <form
      on.submit={
        await Server.surveys.hand_over(@decision.seen(), form)
        on.close()
      }
    >
      <h2>"Hand over this survey"</h2>
      <p>
        "Its measurements and any approval stay as they are, and {shown.adviser} can't change it any more."
      </p>
      <div>
        <label>
          "New adviser"
          <select name="adviser_id" required>
            <option value="">"Choose someone"</option>
            for person in @active if person.id != shown.sheet.adviser_id {
              <option value={person.id}>"{person.name} ({person.email})"</option>
            }
          </select>
        </label>
      </div>
      <footer>
        <button type="button" on.click={on.close()}>"Cancel"</button>
        <button class="primary">"Hand it over"</button>
      </footer>
    </form>
  </Dialog>
}

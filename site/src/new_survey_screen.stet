// Starts a survey from an address and the roof's rough size.
import editing { Draft }
import router
import ../../share/roof { Outline, Roof }
import ../../src/standards
import ../../src/surveys
import ./drawing_card { DrawingCard }
import ./form_fields { Field }
import ./layout { Shell }
import ./roof_fields { OutlineFields }

view NewSurveyScreen() at "/new" in Shell {
  live current = await Server.standards.current()
  var draft = Draft<Outline>.blank()

  <title>"New survey"</title>
  <hgroup>
    <h1>"New survey"</h1>
    <p>"Pace it out or judge by eye. Make each range wide enough that you're sure of it."</p>
  </hgroup>
  <div class="with-preview">
    <form
      class="card"
      edits={edit @draft}
      key={1}
      on.submit={
        id = await Server.surveys.start(form)
        router.push("/surveys/{id}")
      }
    >
      <Field label="Address" name="address" required autocomplete="off" autofocus/>
      <OutlineFields outline={edit @draft}/>
      <footer>
        <button type="button" on.click={router.push("/")}>"Cancel"</button>
        <button class="primary">"Start survey"</button>
      </footer>
    </form>
    if @current.set_by is not none and @draft.value() is some(outline) {
      <DrawingCard roof={Roof { outline }} standard={@current.standard}/>
    } else {
      <p class="empty">"The roof is drawn here as you type. Chimneys and vents come next."</p>
    }
  </div>
}

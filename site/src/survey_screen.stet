// One survey.
import ../../src/surveys
import ./drawing_card { DrawingCard }
import ./layout { Shell }

view SurveyScreen(id: Text) at "/surveys/{id}" in Shell {
  live shown = await Server.surveys.get(id)
  live contents = @shown.sheet.contents

  <title>{@contents.home.address}</title>
  <hgroup><h1>{@contents.home.address}</h1><p>"Adviser: {@shown.adviser}"</p></hgroup>
  <div class="with-sidebar"><DrawingCard roof={@contents.roof} standard={@contents.standard}/></div>
}

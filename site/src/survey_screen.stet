// One survey.
import ../../share/grid
import ../../src/surveys
import ./layout { Shell }

view SurveyScreen(id: Text) at "/surveys/{id}" in Shell {
  live shown = await Server.surveys.get(id)
  live contents = @shown.sheet.contents
  live plan = grid.plan(@contents.roof, @contents.standard)

  <title>{@contents.home.address}</title>
  <hgroup><h1>{@contents.home.address}</h1><p>"Adviser: {@shown.adviser}"</p></hgroup>
  <p class="counts">
    <span class="certain"><strong>"{@plan.certain.size}"</strong>" certain"</span>
    <span class="doubtful"><strong>"{@plan.doubtful.size}"</strong>" doubtful"</span>
  </p>
}

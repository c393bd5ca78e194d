// One survey, where its adviser measures and a designer reviews.
import widgets/tabs
import ../../share/measurements { Measurement }
import ../../share/stakes
import ../../src/history
import ../../src/surveys { ShownSurvey }
import ./drawing_card { DrawingCard }
import ./history_list { HistoryList }
import ./layout { Shell }
import ./measure_next { MeasureNext, NothingToMeasure }
import ./measurement_cards { MeasurementCards }
import ./review { ReviewButtons, ReviewNotice, StatusBadge }
import ./survey_menu { SurveyMenu }
import ./warnings { OldStandard, StrayObstacles }

table Section  | title: Str {
  measurements | "Measurements"
  history      | "History"
}

view SurveyScreen(id: Text) at "/surveys/{id}" in Shell {
  live shown = await Server.surveys.get(id)
  live contents = @shown.sheet.contents
  live entries = await Server.history.of_survey(id)
  var section = Section.measurements

  <title>{@contents.home.address}</title>
  <header>
    <hgroup>
      <h1>{@contents.home.address}</h1>
      <p class="row"><StatusBadge status={@shown.status}/>"Adviser: {@shown.adviser}"</p>
    </hgroup>
    <div class="row screen-only" tabindex="-1">
      <ReviewButtons shown={@shown}/><SurveyMenu shown={@shown}/>
    </div>
  </header>
  <ReviewNotice shown={@shown}/>
  if @shown.has_old_standard { <OldStandard shown={@shown}/> }
  <StrayObstacles roof={@contents.roof}/>
  <Workbench shown={@shown}/>
  <tabs.Tabs
    id="sections"
    aria-label="Sections"
    items={Section.all}
    selected={@section}
    on.select={@section = value}
  >
    view label(item) { {item.title} }
  </tabs.Tabs>
  <tabs.Panel id="sections">
    match @section {
      :measurements => <MeasurementCards shown={@shown}/>
      :history => <HistoryList entries={@entries}/>
    }
  </tabs.Panel>
}

// The drawing, and beside it the measurement that it points out.
view Workbench(shown: ShownSurvey) {
  live contents = shown.sheet.contents
  var chosen: Measurement? = none
  live ranked = stakes.ranked(@contents.roof, @contents.standard)
  live focus = @ranked.first_where(it => it.measurement == @chosen) else @ranked.first()

  <div class="with-sidebar">
    <DrawingCard roof={@contents.roof} standard={@contents.standard} focus={@focus}/>
    <aside class="stack" tabindex="-1">
      if @focus is some(focus) {
        <MeasureNext
          sheet={shown.sheet}
          ranked={@ranked}
          focus={focus}
          may_change={shown.allowed.has(:change)}
          on.choose={@chosen = value}
        />
      } else {
        <NothingToMeasure/>
      }
      if not @contents.home.notes.is_blank() {
        <div class="card stack">
          <h2>"Adviser's notes"</h2><p class="note">{@contents.home.notes}</p>
        </div>
      }
    </aside>
  </div>
}

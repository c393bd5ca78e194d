// One survey, where its adviser measures and a designer reviews.
import extra/data_table/pagination { Pagination }
import widgets/tabs
import ../../share/measurements { Measurement }
import ../../share/roof { Layout }
import ../../src/history
import ../../src/surveys
import ./advice { for_survey }
import ./history_list { HistoryList }
import ./layout { Shell }
import ./measure_next { MeasureNextLink }
import ./measurement_cards { MeasurementCards }
import ./offer { Offer }
import ./printout { Printout }
import ./review { ReviewButtons, ReviewNotice, StatusBadge }
import ./survey_menu { SurveyMenu }
import ./warnings { OldStandard, StrayObstacles }
import ./workbench { Workbench }

table Section  | title: Str {
  measurements | "Measurements"
  history      | "History"
}

view SurveyScreen(id: Text, edit page: Size = 1) at "/surveys/{id}" in Shell {
  live shown = await Server.surveys.get(id)
  live contents = @shown.sheet.contents
  live past = await Server.history.of_survey(id, max(1, @page))
  var section = Section.measurements
  live is_canceled = @shown.status is :canceled
  live advice = for_survey(@contents, is_canceled: @is_canceled)
  var tapped: Measurement? = none
  var preview: Layout? = none

  task end_outdated_preview {
    run while @preview is some(layout) and not @advice.may_preview(layout)

    @preview = none
  }

  <title>{@contents.home.address}</title>
  <header>
    <hgroup>
      <h1>{@contents.home.address}</h1>
      <p class="row"><StatusBadge status={@shown.status}/>"Adviser: {@shown.adviser}"</p>
    </hgroup>
    <div class="row screen-only" tabindex="-1">
      <ReviewButtons shown={@shown} offer={@advice.offer()} is_previewing={@preview is not none}/>
      <SurveyMenu shown={@shown}/>
    </div>
  </header>

  // These two come before any notice, so that they're on a phone's first screen.
  if @advice.asked() is some(asked) {
    <MeasureNextLink roof={@contents.roof} asked={asked} on.follow={@tapped = none}/>
  }
  if @advice is :given(comparison, _) and comparison.offer is some(offer) {
    <Offer shown={@shown} saved={comparison.saved} offer={offer} preview={edit @preview}/>
  }
  <ReviewNotice shown={@shown}/>
  <OldStandard shown={@shown}/>
  <StrayObstacles roof={@contents.roof} is_canceled={@is_canceled}/>
  <Workbench shown={@shown} advice={@advice} tapped={edit @tapped} preview={edit @preview}/>
  <tabs.Tabs
    id="sections"
    class="screen-only"
    aria-label="Sections"
    items={Section.all}
    selected={@section}
    on.select={@section = value}
  >
    view label(item) { {item.title} }
  </tabs.Tabs>
  <tabs.Panel id="sections" class="screen-only">
    match @section {
      :measurements => <MeasurementCards shown={@shown}/>
      :history => {
        <HistoryList entries={@past.entries}/>
        if @past.page_count > 1 {
          <Pagination page={@page} page_count={@past.page_count} on.change={@page = value}/>
        }
      }
    }
  </tabs.Panel>
  <Printout shown={@shown} advice={@advice}/>
}

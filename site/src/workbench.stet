// The drawing, and beside it the measurement that it points out.
import icons { Icon }
import ../../share/measurements { Measurement }
import ../../share/roof { Kind, Layout, max_obstacles }
import ../../src/surveys { ShownSurvey }
import ./advice { Advice }
import ./drawing_card { DrawingCard }
import ./edit_dialogs { NewObstacleDialog }
import ./measure_next { MeasureNext, NothingToMeasure, StakeList }
import ./preview { PreviewFrame }

// `tapped` is the measurement that the person chose in the list, if any.
pub view Workbench(
  shown: ShownSurvey,
  advice: Advice,
  edit tapped: Measurement?,
  edit preview: Layout?,
) {
  live contents = shown.sheet.contents
  live asked = advice.asked(tapped: @tapped)

  <div class="with-sidebar screen-only">
    <div class="stack" tabindex="-1">
      // This keeps its zoom during a preview.
      <div hidden={@preview is not none}>
        <DrawingCard roof={@contents.roof} standard={@contents.standard} asked={@asked}/>
      </div>
      if @preview is some(layout) {
        <PreviewFrame layout={layout} on.close={@preview = none}>
          <DrawingCard
            roof={@contents.roof.with_layout(layout)}
            standard={@contents.standard}
            asked={@asked}
          />
        </PreviewFrame>
      }
      if shown.allowed.has(:change) { <AddObstacle shown={shown}/> }
    </div>
    <aside class="stack" tabindex="-1">
      if @asked is some(asked) {
        <MeasureNext
          sheet={shown.sheet}
          asked={asked}
          may_change={shown.allowed.has(:change)}
          preview={edit @preview}
        />
        if advice is :given(_, ranked) and ranked.size > 1 {
          <StakeList roof={@contents.roof} ranked={ranked} asked={asked} on.tap={@tapped = value}/>
        }
      } else if advice.has_nothing_left() {
        <NothingToMeasure offer={advice.offer()}/>
      }
      <Notes notes={@contents.home.notes}/>
    </aside>
  </div>
}

pub view Notes(notes: Str) {
  if not notes.is_blank() {
    <div class="card stack"><h2>"Adviser's notes"</h2><p class="note">{notes}</p></div>
  }
}

view AddObstacle(shown: ShownSurvey) {
  live obstacles = shown.sheet.contents.roof.obstacles
  var adding: Kind? = none

  <div class="row add-obstacle">
    <p>
      if @obstacles.is_empty() {
        "Add any chimneys and vents before you measure."
      } else if @obstacles.size < max_obstacles {
        "Is anything else on this roof?"
      } else {
        "A roof can have up to {max_obstacles} chimneys and vents."
      }
    </p>
    <div class="row">
      for kind in Kind.all {
        <button disabled={@obstacles.size >= max_obstacles} on.click={@adding = kind}>
          <Icon name={icons.plus}/>"Add {kind.name}"
        </button>
      }
    </div>
  </div>
  if @adding is some(kind) {
    <NewObstacleDialog
      key={shown.sheet.id}
      sheet={shown.sheet}
      kind={kind}
      number={shown.next_obstacle}
      on.close={@adding = none}
    />
  }
}

// What's printed under a survey's heading and its notices. It's drawn from the saved survey alone,
// and is never on the screen, so nothing that's pressed or typed can reach it.
import ../../src/surveys { ShownSurvey }
import ./advice { Advice }
import ./drawing_card { DrawingCard }
import ./measure_next { NothingToMeasure, PrintedMeasureNext }
import ./measurement_cards { RoofCards }
import ./workbench { Notes }

pub view Printout(shown: ShownSurvey, advice: Advice) {
  live contents = shown.sheet.contents

  // A measurement for another layout is left out, since nothing here would say why it's wanted.
  live asked = if advice.asked() is some(first) and first.is_for(@contents.roof) {
    first
  } else {
    none
  }

  <div class="printout">
    <div class="with-sidebar">
      <DrawingCard roof={@contents.roof} standard={@contents.standard} asked={@asked}/>
      <aside class="stack">
        if @asked is some(asked) {
          <PrintedMeasureNext
            roof={@contents.roof}
            asked={asked}
            may_change={shown.allowed.has(:change)}
          />
        } else if advice.has_nothing_left() {
          <NothingToMeasure offer={none}/>
        }
        <Notes notes={@contents.home.notes}/>
      </aside>
    </div>
    <RoofCards sheet={shown.sheet} may_change={false}/>
  </div>
}

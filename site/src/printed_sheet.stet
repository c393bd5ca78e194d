// What's printed under a survey's heading and its notices. It's drawn from the saved survey alone,
// and is never on the screen, so nothing that's pressed or typed can reach it.
import ../../share/layouts { Comparison }
import ../../share/stakes { Stake }
import ../../src/surveys { ShownSurvey }
import ./drawing_card { DrawingCard }
import ./measure_next { NothingToMeasure, PrintedMeasureNext }
import ./measurement_cards { RoofCards }
import ./workbench { Notes }

pub view PrintedSheet(shown: ShownSurvey, comparison: Comparison?, ranked: [Stake]) {
  live contents = shown.sheet.contents

  // A measurement for another layout is left out, since the sheet wouldn't say why it's wanted.
  live next = if comparison?.other_measured_for() is none { ranked.first() } else { none }

  <div class="printed-sheet">
    <div class="with-sidebar">
      <DrawingCard roof={@contents.roof} standard={@contents.standard} focus={@next} marks_stake/>
      <aside class="stack">
        if @next is some(next) {
          <PrintedMeasureNext
            roof={@contents.roof}
            next={next}
            may_change={shown.allowed.has(:change)}
          />
        } else if comparison is not none and ranked.is_empty() {
          <NothingToMeasure offer={none}/>
        }
        <Notes notes={@contents.home.notes}/>
      </aside>
    </div>
    <RoofCards sheet={shown.sheet} may_change={false}/>
  </div>
}

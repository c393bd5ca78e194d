// Names the measurement that's most worth taking, and takes the adviser's reading of it.
import icons { Icon }
import ../../share/grid
import ../../share/lengths { Length }
import ../../share/measurements { Measurement }
import ../../share/roof { Corner, Layout, Roof }
import ../../share/stakes { Stake }
import ../../share/tallies { Tally }
import ../../src/measuring
import ../../src/surveys { Sheet }
import ./advice { Asked }
import ./form_fields { MetersField }
import ./preview { PreviewButton }

pub view MeasureNext(sheet: Sheet, asked: Asked, may_change: Bool, edit preview: Layout?) {
  live roof = sheet.contents.roof

  <div id="measure-next" class="card stack measure-next" tabindex="-1">
    <hgroup aria-live="polite"><AskedHeading roof={@roof} asked={asked}/></hgroup>
    if asked.other_layout is some(other) {
      <PreviewButton layout={other.layout} preview={edit @preview}/>
    }
    if may_change {
      <p>{directions(asked.stake.measurement, @roof.outline.corner)}</p>
      <ReadingForm key={asked.name_in(@roof)} sheet={sheet} asked={asked}/>
    }
  </div>
}

pub view PrintedMeasureNext(roof: Roof, asked: Asked, may_change: Bool) {
  <div class="card stack measure-next">
    <hgroup><AskedHeading roof={roof} asked={asked}/></hgroup>
    if may_change {
      <p>{directions(asked.stake.measurement, roof.outline.corner)}</p>
    }
  </div>
}

view AskedHeading(roof: Roof, asked: Asked) {
  panels = asked.stake.panels.size.with_noun("panel", "panels")

  <p class="eyebrow">
    if asked.is_first { "Measure next" } else { "Also worth measuring" }
  </p>
  <h2>{asked.name_in(roof)}</h2>
  <p>"{panels} at stake · now {asked.stake.range.label()}"</p>
  if asked.other_layout is some(other) {
    <p>
      "For {other.layout.name()}, which has {other.certain} certain and may fit up to {other.total()}."
    </p>
  }
}

pub view StakeList(roof: Roof, ranked: [Stake], asked: Asked, on.tap: Measurement) {
  <div class="stakes" role="group" aria-label="Panels at stake">
    for stake in ranked key stake.measurement.name_in(roof) {
      <button
        class="plain"
        aria-pressed={stake.measurement == asked.stake.measurement}
        on.click={on.tap(stake.measurement)}
      >
        <span>"{stake.measurement.name_in(roof)} "</span>
        <span class="muted">{stake.panels.size.with_noun("panel", "panels")}</span>
      </button>
    }
  </div>
}

// On a narrow screen `MeasureNext` is below the drawing, so this names it at the top. `on.follow`
// has to turn that to the measurement that's named.
pub view MeasureNextLink(roof: Roof, asked: Asked, on.follow) {
  <button
    class="measure-next-link"
    on.click={
      on.follow()
      Window.focus("measure-next")
    }
  >
    <span class="eyebrow">"Measure next "</span>
    <strong>{asked.name_in(roof)}</strong>
    <Icon name={icons.arrow_down}/>
  </button>
}

view ReadingForm(sheet: Sheet, asked: Asked) {
  live measurement = asked.stake.measurement
  var reading: Length? = none

  <form on.submit={await Server.measuring.record_reading(sheet.id, @measurement, form)}>
    <MetersField label="Tape reading" name="reading" value={edit @reading}/>
    if @reading is some(typed)
        and @measurement.pinned_in(sheet.contents.roof, typed) is some(roof) {
      plan = grid.plan(roof.with_layout(asked.layout), sheet.contents.standard)
      place = asked.other_layout.map(it => " in {it.layout.name()}") else ""
      <output>
        "That makes {plan.certain.size} certain and {plan.doubtful.size} doubtful{place}."
      </output>
    }
    <button class="primary">"Save reading"</button>
  </form>
}

fn directions(measurement: Measurement, corner: Corner) -> Text {
  match measurement {
    :roof_width => "Measure along the eaves, from edge to edge."
    :roof_slope => "Measure up the slope, from the eaves to the ridge."
    :obstacle(_, :across) => "Measure from the roof's {corner.name} edge to its {corner.name} side."
    :obstacle(_, :up) => "Measure up the slope, from the eaves to its lower side."
    :obstacle(_, :width) => "Measure it from side to side, in line with the eaves."
    :obstacle(_, :depth) => "Measure it up the slope, from its lower side to its upper."
  }
}

// The last reading can bring an offer, and on a phone that's out of sight from here.
pub view NothingToMeasure(offer: Tally?) {
  <div class="card stack settled">
    <Icon name={icons.circle_check}/>
    <hgroup>
      <h2>"Nothing left to measure"</h2>
      <p>"The count is the same wherever in these ranges the true lengths lie."</p>
    </hgroup>
    if offer is some(better) {
      <strong>"But see the offer above: {better.layout.name()} fits {better.certain}."</strong>
    }
  </div>
}

// Names the measurement that's most worth taking, and takes the adviser's reading of it.
import icons { Icon }
import ../../share/grid
import ../../share/lengths { Length }
import ../../share/measurements { Measurement }
import ../../share/roof { Corner, Layout, Roof }
import ../../share/stakes { Stake }
import ../../share/tallies { Tally }
import ../../src/measuring
import ../../src/surveys { Sheet }
import ./form_fields { MetersField }
import ./preview { PreviewButton }

// `focus` is the first of `ranked`, unless the person has chosen another. `other_layout` is the
// one that they're ranked for, if that isn't the saved one.
pub view MeasureNext(
  sheet: Sheet,
  ranked: [Stake],
  focus: Stake,
  other_layout: Tally?,
  may_change: Bool,
  edit preview: Layout?,
  on.choose: Measurement,
) {
  live roof = sheet.contents.roof
  live is_first = ranked.first()?.measurement == focus.measurement

  <div id="measure-next" class="card stack measure-next" tabindex="-1">
    <hgroup aria-live="polite">
      <StakeHeading roof={@roof} stake={focus} is_first={@is_first}/>
      if other_layout is some(other) {
        <p>
          "For {other.layout.name()}, which has {other.certain} certain and may fit up to {other.total()}."
        </p>
      }
    </hgroup>
    if other_layout is some(other) {
      <PreviewButton layout={other.layout} preview={edit @preview}/>
    }
    if may_change {
      <p>{directions(focus.measurement, @roof.outline.corner)}</p>
      <ReadingForm
        key={focus.measurement.name_in(@roof)}
        sheet={sheet}
        stake={focus}
        other_layout={other_layout?.layout}
      />
    }
  </div>
  if ranked.size > 1 {
    <div class="stakes" role="group" aria-label="Panels at stake">
      for stake in ranked key stake.measurement.name_in(@roof) {
        <button
          class="plain"
          aria-pressed={stake.measurement == focus.measurement}
          on.click={on.choose(stake.measurement)}
        >
          <span>"{stake.measurement.name_in(@roof)} "</span>
          <span class="muted">{stake.panels.size.with_noun("panel", "panels")}</span>
        </button>
      }
    </div>
  }
}

pub view PrintedMeasureNext(roof: Roof, next: Stake, may_change: Bool) {
  <div class="card stack measure-next">
    <hgroup><StakeHeading roof={roof} stake={next} is_first/></hgroup>
    if may_change { <p>{directions(next.measurement, roof.outline.corner)}</p> }
  </div>
}

view StakeHeading(roof: Roof, stake: Stake, is_first: Bool) {
  <p class="eyebrow">
    if is_first { "Measure next" } else { "Also worth measuring" }
  </p>
  <h2>{stake.measurement.name_in(roof)}</h2>
  <p>"{stake.panels.size.with_noun("panel", "panels")} at stake · now {stake.range.label()}"</p>
}

// On a narrow screen `MeasureNext` is below the drawing, so this names it at the top. `on.follow`
// has to turn that to the measurement that's named.
pub view MeasureNextLink(name: Str, on.follow) {
  <button
    class="measure-next-link"
    on.click={
      on.follow()
      Window.focus("measure-next")
    }
  >
    <span class="eyebrow">"Measure next "</span>
    <strong>{name}</strong>
    <Icon name={icons.arrow_down}/>
  </button>
}

view ReadingForm(sheet: Sheet, stake: Stake, other_layout: Layout?) {
  var reading: Length? = none

  <form on.submit={await Server.measuring.record_reading(sheet.id, stake.measurement, form)}>
    <MetersField label="Tape reading" name="reading" value={edit @reading}/>
    if @reading is some(typed)
        and stake.measurement.pinned_in(sheet.contents.roof, typed) is some(roof) {
      plan = grid.plan(
        roof.with_layout(other_layout else roof.outline.layout()),
        sheet.contents.standard,
      )
      place = other_layout.map(it => " in {it.name()}") else ""
      <output>
        "That makes {plan.certain.size} certain and {plan.doubtful.size} doubtful{place}."
      </output>
    }
    <button class="primary">"Save reading"</button>
  </form>
}

fn directions(measurement: Measurement, corner: Corner) -> Text {
  match measurement {
    :roof_width => "Measure along the eaves, from edge to edge."
    :roof_slope => "Measure up the slope, from the eaves to the ridge."
    :obstacle(_, :across) => "Measure from the roof's {corner.name} edge to its {corner.name} side."
    :obstacle(_, :up) => "Measure up the slope, from the eaves to its lower side."
    :obstacle(_, :width) => "Measure it from side to side, in line with the eaves."
    :obstacle(_, :depth) => "Measure it up the slope, from its lower side to its upper."
  }
}

// The last reading can bring an offer, and on a phone that's out of sight from here.
pub view NothingToMeasure(offer: Tally?) {
  <div class="card stack settled">
    <Icon name={icons.circle_check}/>
    <hgroup>
      <h2>"Nothing left to measure"</h2>
      <p>"The count is the same wherever in these ranges the true lengths lie."</p>
    </hgroup>
    if offer is some(better) {
      <strong>"But see the offer above: {better.layout.name()} fits {better.certain}."</strong>
    }
  </div>
}

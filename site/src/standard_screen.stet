// The screen where a designer sets the panel size and the clearances, and an adviser reads them.
import editing { Draft }
import locale
import widgets/toasts
import ../../share/lengths { Range, exactly }
import ../../share/roof { Footprint, Obstacle, Outline, Roof }
import ../../share/standard { Standard }
import ../../src/account
import ../../src/standards
import ./drawing_card { DrawingCard }
import ./form_fields { MetersField }
import ./layout { Shell }

view StandardScreen() at "/standard" in Shell {
  live current = await Server.standards.current()
  live me = await Server.account.me()

  <title>"Panel standard"</title>
  <hgroup>
    <h1>"Panel standard"</h1>
    <p>
      if @current.set_by is some(set_by) {
        "Set by {set_by.name} on {locale.date_time(set_by.at)}"
      } else if @me.is_designer {
        "These sizes are only suggestions. Check them and save, so that advisers can start."
      } else {
        "A designer hasn't set the standard yet."
      }
    </p>
  </hgroup>
  if @me.is_designer or @current.set_by is not none {
    <div class="with-preview">
      <StandardForm standard={@current.standard} may_set={@me.is_designer}/>
    </div>
  }
}

view StandardForm(standard: Standard, may_set: Bool) {
  var draft = Draft.of(standard)

  <form
    class="card"
    edits={edit @draft}
    key={1}
    on.submit={
      await Server.standards.set(form)
      toasts.show("The standard is saved.", kind: :success)
    }
  >
    <h2>"Panels"</h2>
    <div class="pair">
      <MetersField label="Panel width" value={edit @draft.panel_width} disabled={not may_set}/>
      <MetersField label="Panel length" value={edit @draft.panel_length} disabled={not may_set}/>
    </div>
    <MetersField label="Gap between panels" value={edit @draft.gap} disabled={not may_set}/>
    <h2>"Clearances"</h2>
    <MetersField
      label="Clearance from edges"
      value={edit @draft.edge_clearance}
      disabled={not may_set}
    />
    <MetersField
      label="Clearance from obstacles"
      value={edit @draft.obstacle_clearance}
      disabled={not may_set}
    />
    if may_set {
      <p class="muted">"Saving redraws every survey that isn't approved or canceled."</p>
      <footer><button class="primary">"Save standard"</button></footer>
    }
  </form>
  <div class="stack">
    <DrawingCard roof={example_roof} standard={@draft.value() else standard}/>
    <p class="muted">"This is an example roof, to show what the sizes do."</p>
  </div>
}

const example_roof = Roof {
  outline: Outline { width: Range(8.4, 8.9), slope: Range(4.2, 4.5) },
  obstacles: [
    Obstacle {
      number: 1,
      kind: :chimney,
      footprint: Footprint {
        across: Range(3, 3.2),
        up: Range(2.7, 2.9),
        width: exactly(0.4),
        depth: exactly(0.6),
      },
    },
  ],
}

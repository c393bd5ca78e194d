// The screen where a designer sets the panel size and the clearances, and an adviser reads them.
import editing { Draft }
import locale
import widgets/toasts
import ../../share/standard { Standard }
import ../../src/account
import ../../src/standards
import ./form_fields { MetersField }
import ./layout { Shell }

view StandardScreen() at "/standard" in Shell {
  live current = await Server.standards.current()
  live me = await Server.account.me()

  <title>"Panel standard"</title>
  <hgroup>
    <h1>"Panel standard"</h1>
    <p>
      if @current.set_by is some(set_by) {
        "Set by {set_by.name} on {locale.date_time(set_by.at)}"
      } else if @me.is_designer {
        "These sizes are only suggestions. Check them and save, so that advisers can start."
      } else {
        "A designer hasn't set the standard yet."
      }
    </p>
  </hgroup>
  if @me.is_designer or @current.set_by is not none {
    <StandardForm standard={@current.standard} may_set={@me.is_designer}/>
  }
}

view StandardForm(standard: Standard, may_set: Bool) {
  var draft = Draft.of(standard)

  <form
    class="card"
    edits={edit @draft}
    key={1}
    on.submit={
      await Server.standards.set(form)
      toasts.show("The standard is saved.", kind: :success)
    }
  >
    <h2>"Panels"</h2>
    <div class="pair">
      <MetersField label="Panel width" value={edit @draft.panel_width} disabled={not may_set}/>
      <MetersField label="Panel length" value={edit @draft.panel_length} disabled={not may_set}/>
    </div>
    <MetersField label="Gap between panels" value={edit @draft.gap} disabled={not may_set}/>
    <h2>"Clearances"</h2>
    <MetersField
      label="Clearance from edges"
      value={edit @draft.edge_clearance}
      disabled={not may_set}
    />
    <MetersField
      label="Clearance from obstacles"
      value={edit @draft.obstacle_clearance}
      disabled={not may_set}
    />
    if may_set {
      <footer><button class="primary">"Save standard"</button></footer>
    }
  </form>
}

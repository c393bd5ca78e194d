// The screen where a designer sets the panel size and the clearances.
import editing { Draft }
import ../../share/standard { Standard }
import ../../src/standards
import ./layout { Layout }

view StandardScreen() at "/" in Layout {
  live current = await Server.standards.current()

  <title>"Panel standard"</title>
  <header>
    <h1>"Panel standard"</h1>
    <button on.click={Server.sign_out("/")}>"Sign out"</button>
  </header>
  <StandardForm standard={@current.standard}/>
}

view StandardForm(standard: Standard) {
  var draft = Draft.of(standard)

  <form class="card" edits={edit @draft} key={1} on.submit={await Server.standards.set(form)}>
    <MetersField label="Panel width" value={edit @draft.panel_width}/>
    <MetersField label="Panel length" value={edit @draft.panel_length}/>
    <MetersField label="Gap between panels" value={edit @draft.gap}/>
    <MetersField label="Clearance from edges" value={edit @draft.edge_clearance}/>
    <MetersField label="Clearance from obstacles" value={edit @draft.obstacle_clearance}/>
    <footer><button class="primary">"Save standard"</button></footer>
  </form>
}

view MetersField(label: Str, ...input) {
  <div>
    <label>
      {label}
      <span class="input">
        <input inputmode="decimal" autocomplete="off" aria-label={label} required .../>
        "m"
      </span>
    </label>
  </div>
}

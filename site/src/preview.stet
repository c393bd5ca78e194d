// Looking at a layout that isn't the saved one.
import icons { Icon }
import ../../share/roof { Layout }

pub view PreviewButton(layout: Layout, edit preview: Layout?) {
  <button
    aria-label="Preview {layout.name()}"
    aria-pressed={@preview == layout}
    on.click={
      @preview = if @preview == layout { none } else { layout }
      if @preview is not none { Window.scroll_into_view("preview") }
    }
  >
    <Icon name={icons.eye}/>"Preview"
  </button>
}

// Goes round the drawing of a preview, so that it can't be taken for the saved one.
pub view PreviewFrame(layout: Layout, children: view(), on.close) {
  <div id="preview" class="stack preview">
    <div class="row spread">
      <p role="status">
        <strong>"Preview of {layout.name()}."</strong>
        " It isn't saved, so it can't be sent for review or approved."
      </p>
      <button class="primary small" on.click={on.close()}>"Back to the saved layout"</button>
    </div>
    children()
  </div>
}

// The groups of fields that describe a roof.
import editing { Draft }
import ../../share/lengths { Range }
import ../../share/roof { Outline }

pub view OutlineFields(edit outline: Draft<Outline>) {
  <RangeField label="Roof width" hint="along the eaves" range={edit @outline.width}/>
  <RangeField label="Slope length" hint="from the eaves to the ridge" range={edit @outline.slope}/>
  <div class="pair">
    <label>
      "Starting corner"
      <select value={edit @outline.corner}>
        <option value="left">"Bottom left"</option>
        <option value="right">"Bottom right"</option>
      </select>
    </label>
    <label>
      "Panels"
      <select value={edit @outline.orientation}>
        <option value="portrait">"Portrait"</option>
        <option value="landscape">"Landscape"</option>
      </select>
    </label>
  </div>
}

view RangeField(label: Str, hint: Str, edit range: Draft<Range>) {
  <fieldset class="range" form-part={edit @range}>
    <legend>{label}<span class="muted">" {hint}"</span></legend>
    <div class="pair">
      <RangeEnd label={label} word="from" value={edit @range.low}/>
      <RangeEnd label={label} word="to" value={edit @range.high}/>
    </div>
  </fieldset>
}

view RangeEnd(label: Str, word: Str, ...input) {
  <div>
    <label class="input">
      <span>{word}</span>
      <input inputmode="decimal" autocomplete="off" aria-label="{label} {word}" required .../>
      <span>"m"</span>
    </label>
  </div>
}

// The groups of fields that describe a roof.
import editing { Draft }
import ../../share/lengths { Range }
import ../../share/roof { Corner, Footprint, Outline }
import ./form_fields { MetersField }

pub view OutlineFields(edit outline: Draft<Outline>, is_corner_fixed: Bool = false) {
  <RangeField label="Roof width" hint="along the eaves" range={edit @outline.width}/>
  <RangeField label="Slope length" hint="from the eaves to the ridge" range={edit @outline.slope}/>
  <div class="pair">
    <label>
      "Starting corner"
      <select value={edit @outline.corner} disabled={is_corner_fixed}>
        <option value="left">"Bottom left"</option>
        <option value="right">"Bottom right"</option>
      </select>
      if is_corner_fixed { <small>"Obstacles are measured from it."</small> }
    </label>
    <label>
      "Panels"
      <select value={edit @outline.orientation}>
        <option value="portrait">"Portrait"</option>
        <option value="landscape">"Landscape"</option>
      </select>
    </label>
  </div>
}

pub view ShiftFields(edit outline: Draft<Outline>) {
  <div class="pair">
    <MetersField label="Shift along the eaves" value={edit @outline.shift_along}/>
    <MetersField label="Shift up the slope" value={edit @outline.shift_up}/>
  </div>
}

pub view FootprintFields(edit footprint: Draft<Footprint>, corner: Corner) {
  <RangeField
    label="Distance from the side"
    hint="{corner.name} edge to its {corner.name} side"
    range={edit @footprint.across}
  />
  <RangeField label="Distance from the eaves" hint="to its lower side" range={edit @footprint.up}/>
  <RangeField label="Width" hint="along the eaves" range={edit @footprint.width}/>
  <RangeField label="Depth" hint="up the slope" range={edit @footprint.depth}/>
}

view RangeField(label: Str, hint: Str, edit range: Draft<Range>) {
  <fieldset class="range" form-part={edit @range}>
    <legend>{label}<span class="muted">" ({hint})"</span></legend>
    <div class="pair">
      <RangeEnd label={label} word="from" value={edit @range.low}/>
      <RangeEnd label={label} word="to" value={edit @range.high}/>
    </div>
  </fieldset>
}

view RangeEnd(label: Str, word: Str, ...input) {
  <div>
    <label class="input">
      <span>{word}</span>
      <input inputmode="decimal" autocomplete="off" aria-label="{label} {word}" required .../>
      <span>"m"</span>
    </label>
  </div>
}

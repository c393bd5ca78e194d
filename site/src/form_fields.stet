// The fields that the forms share. If what's typed is refused, Stet puts the reason after the
// label, inside the div.

pub view Field(label: Str, ...input) {<div><label>{label} <input .../></label></div>}

pub view MetersField(label: Str, ...input) {
  <div>
    <label>
      {label}
      <span class="input">
        <input inputmode="decimal" autocomplete="off" aria-label={label} required .../>
        <span>"m"</span>
      </span>
    </label>
  </div>
}

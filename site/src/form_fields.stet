// Fields that several forms use. If what's typed is refused, Stet puts the reason after the label,
// inside the div.
import ../../share/minutes { clock_text, mark }

pub view Field(label: Str, ...input) {<div><label>{label} <input .../></label></div>}

pub view NumberField(label: Str, unit: Str, hint: Str, ...input) {
  <div>
    <label>
      {label}
      <span class="input"><input inputmode="numeric" aria-label={label} required .../>{unit}</span>
      <small>{hint}</small>
    </label>
  </div>
}

// A select's options for each mark from `first` to `last`. The browser's own time field has no
// 24:00, and would show AM and PM on some devices.
pub view TimeOptions(first: Int, last: Int) {
  for step in first / mark..=last / mark {
    <option value={step * mark}>{clock_text(step * mark)}</option>
  }
}

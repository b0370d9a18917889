// Fields that several forms use. If what's typed is refused, Stet puts the reason after the label,
// inside the div.
import ../../share/minutes { clock_text, mark }
import ../../src/tools { Tool }

pub view Field(label: Str, ...input) {<div><label>{label} <input .../></label></div>}

pub view NumberField(label: Str, unit: Str, hint: Str, ...input) {
  <div>
    <label>
      {label}
      <span class="input">
        <input inputmode="numeric" aria-label={label} required .../><span>{unit}</span>
      </span>
      <small>{hint}</small>
    </label>
  </div>
}

// A select's options for each mark from `first` to `last`. The browser's own time field has no
// 24:00, and would show AM and PM on some devices.
pub view TimeOptions(first: Int, last: Int) {
  for step in first / mark..=last / mark {
    <option value={step * mark}>{clock_text(step * mark)}</option>
  }
}

// A tool that's out of service keeps its option, since someone may have chosen it before it went.
pub view ToolOptions(tools: List<Tool>) {
  for tool in tools {
    note = if tool.is_in_service { "{tool.details.draw} L/min" } else { "out of service" }
    <option value={tool.id} disabled={not tool.is_in_service}>
      "{tool.details.name} · {note}"
    </option>
  }
}

pub view DialogButtons(accept: Str, on.close) {
  <footer>
    <button type="button" on.click={on.close()}>"Close"</button>
    <button class="primary">{accept}</button>
  </footer>
}

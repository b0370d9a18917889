// Fields that several forms use. If what's typed is refused, Stet puts the reason after the label,
// inside the div.
import ../../share/minutes { clock_text, mark }
import ../../src/tools { Tool }
import ./direction { isolated }

pub view Field(label: Str, ...input) {<div><label>{label} <input .../></label></div>}

pub view NumberField(label: Str, unit: Str, hint: Str, ...input) {
  <div>
    <label>
      {label}
      <span class="input">
        <input inputmode="numeric" aria-label={label} required .../><span>{unit}</span>
      </span>
      <small>{hint}</small>
    </label>
  </div>
}

// A select's options for each mark from `first` to `last`. The browser's own time field has no
// 24:00, and would show AM and PM on some devices.
pub view TimeOptions(first: Int, last: Int) {
  for step in first / mark..=last / mark {
    <option value={step * mark}>{clock_text(step * mark)}</option>
  }
}

// A tool that's out of service keeps its option, since someone may have chosen it before it went.
pub view ToolOptions(tools: List<Tool>) {
  for tool in tools {
    note = if tool.is_in_service { "{tool.details.draw} L/min" } else { "out of service" }
    <option value={tool.id} disabled={not tool.is_in_service}>
      "{isolated(tool.details.name)} · {note}"
    </option>
  }
}

pub view DialogButtons(accept: Str, on.close) {
  <footer>
    <button type="button" on.click={on.close()}>"Close"</button>
    <button class="primary">{accept}</button>
  </footer>
}

// Hours and minutes, which `on.enter` sends as one number of minutes. Blank hours count as none,
// and hours that aren't a number are sent as they are, for the form to refuse.
pub view LengthField(label: Str, initial: Int?, on.enter: Text, ...input) {
  var hours: Text = if initial is some(length) { "{length / 60}" } else { "" }
  var minutes = (initial else 0) % 60

  fn enter() {
    whole = if @hours.is_blank() { some(0) } else { @hours.trim().parse_digits(10) }
    total = whole?.checked_mul(60)?.checked_add(@minutes)
    on.enter(if total is some(length) { "{length}" } else { "{@hours} h" })
  }

  <fieldset class="length">
    <legend>{label}</legend>
    <label class="input">
      <input
        inputmode="numeric"
        aria-label="{label}, hours"
        value={edit @hours}
        on.input={enter()}
        ...
      />
      <span>"h"</span>
    </label>
    <select aria-label="{label}, minutes" value={edit @minutes} on.change={enter()}>
      for step in 0..60 / mark { <option value={step * mark}>"{step * mark} min"</option> }
    </select>
  </fieldset>
}

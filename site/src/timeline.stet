// A day from left to right: the compressor's runs and rests, the air, and a lane for each tool.
import ../../share/minutes { length_text, Span }
import ../../share/runs { runs }
import ../../src/sheets { Entry, Sheet }
import ../../src/tools { Tool }
import ./air_chart { AirChart }
import ./axis { axis_of, HourLabels, Placed }
import ./day { color_of, stints_of }
import ./direction { isolated }
import ./openings { Kind, Opening }

// This is in pixels. A bar that would be too narrow for its words has them only in its tooltip.
const least_hour_width = 84

pub view Timeline(sheet: Sheet, found: List<Opening>, on.pick: Opening) {
  <div>
    <Lanes sheet={sheet} found={found} on.pick={on.pick(value)}/>
    <ul class="legend">
      for kind in Kind.all {
        <li data-tip={kind.effect}><span class="swatch is-{kind.name}"></span>{kind.label}</li>
      }
      <li><span class="swatch no-room"></span>"No room"</li>
      <li class="end">"Choose any free stretch to book it."</li>
    </ul>
  </div>
}

view Lanes(sheet: Sheet, found: List<Opening>, on.pick: Opening) {
  live shown = axis_of(sheet)

  // A phone only has room for a few hours, which should be the coming ones.
  task show_now {
    restart on sheet.day

    gone_by = if @shown.has(sheet.now) { sheet.now - @shown.start } else { 0 }
    Window.scroll("timeline", max(0, gone_by - 30) * least_hour_width / 60, 0)
  }

  <div id="timeline" class="timeline" role="region" aria-label="The day's timeline" tabindex="0">
    <div
      class="lanes"
      style.--hours="{@shown.length() / 60}"
      style.--hour-width="{least_hour_width}px"
    >
      <div class="lane hours"><div></div><div class="track"><HourLabels axis={@shown}/></div></div>
      <div class="lane runs">
        <div>"Compressor"</div>
        <div class="track"><RunBars sheet={sheet} axis={@shown}/></div>
      </div>
      <div class="lane air">
        <div>"Air drawn"<small>"of {sheet.compressor.supply} L/min"</small></div>
        <div class="track"><AirChart sheet={sheet} axis={@shown}/></div>
      </div>
      for tool in sheet.tools if tool.is_in_service or is_booked(sheet, tool, @shown) {
        <ToolLane sheet={sheet} tool={tool} axis={@shown} found={found} on.pick={on.pick(value)}/>
      }
      if @shown.start < sheet.now < @shown.end {
        <div class="overlay">
          <Placed
            axis={@shown}
            span={Span { start: @shown.start, end: sheet.now }}
            class="elapsed"
          />
        </div>
      }
    </div>
  </div>
}

fn is_booked(sheet: Sheet, tool: Tool, axis: Span) -> Bool {
  stints_of(sheet).any(stint => stint.tool_id == tool.id and stint.span.overlaps(axis))
}

view RunBars(sheet: Sheet, axis: Span) {
  for run in runs(stints_of(sheet), sheet.compressor.rest) key run.start {
    rest = Span { start: run.end, end: run.end + sheet.compressor.rest }
    <Placed axis={axis} span={run} class="run" data-tip="Run {run.text_for(sheet.day)}">
      if run.length() >= 30 { <Whole parts={[length_text(run.length())]}/> }
    </Placed>
    <Placed axis={axis} span={rest} class="rest" data-tip="Rest {rest.text_for(sheet.day)}">
      if rest.length() >= 15 { <Whole parts={["rest"]}/> }
    </Placed>
  }
}

view ToolLane(sheet: Sheet, tool: Tool, axis: Span, found: List<Opening>, on.pick: Opening) {
  <div
    class="lane tool color-{color_of(sheet, tool.id)}"
    role="group"
    aria-label={tool.details.name}
  >
    <div>{tool.details.name}<small>"{tool.details.draw} L/min"</small></div>
    <div class="track">
      for opening in found if opening.tool_id == tool.id key opening.span.end {
        <OpeningBar
          opening={opening}
          tool_name={tool.details.name}
          axis={axis}
          on.pick={on.pick(opening)}
        />
      }
      for entry in sheet.entries if entry.stint.tool_id == tool.id {
        <BookedBar entry={entry} axis={axis} is_own={entry.stint.preparator_id == sheet.viewer_id}/>
      }
    </div>
  </div>
}

view BookedBar(entry: Entry, axis: Span, is_own: Bool) {
  live span = entry.stint.span
  live name = if is_own { "You" } else { entry.preparator }

  <Placed
    axis={axis}
    span={@span}
    class="booked"
    role="img"
    tabindex="0"
    aria-label="{entry.preparator}, {@span.text()}"
    data-tip="{isolated(entry.preparator)}, {@span.text()}"
  >
    <div class.own={is_own}>
      <b><Whole parts={@name.words().list().map(word => Text(word))}/></b>
      if @span.length() >= 60 { <small><Whole parts={[@span.text()]}/></small> }
    </div>
  </Placed>
}

// Shows as many of `parts` as fit on one line, and never a piece of one.
view Whole(parts: List<Text>) {
  <span class="whole">
    for i, part in parts key i {
      if i > 0 { " " }
      <span>{part}</span>
    }
  </span>
}

view OpeningBar(opening: Opening, tool_name: Str, axis: Span, on.pick) {
  live span = opening.span

  <Placed
    axis={axis}
    span={@span}
    class="opening"
    data-tip="{@span.text()}. {opening.kind.effect}."
  >
    if opening.kind is :beside_you {
      <div class="is-beside_you"></div>
    } else {
      <button
        class="plain is-{opening.kind.name}"
        aria-label="Book {tool_name} {@span.text()}"
        on.click={on.pick()}
      >
        if @span.length() >= 15 { "+" }
      </button>
    }
  </Placed>
}

// The air that's drawn through a day. Each tool's share is stacked toward the supply, at the top.
import ../../share/air { drawn_at, Stint }
import ../../share/minutes { Span }
import ../../src/sheets { Sheet }
import ./axis { percent, Placed }
import ./day { color_of, stints_of }

// Gives the stretches of time in which air is drawn, and no tool starts or stops.
fn steady_spans(stints: [Stint]) -> List<Span> {
  edges = stints.flat_map(stint => [stint.span.start, stint.span.end]).sorted()
  var spans = List<Span>()
  for i in 1..edges.size {
    (start, end) = (edges[i - 1], edges[i])
    if start < end and drawn_at(stints, start) > 0 { spans.push(Span { start, end }) }
  }

  spans
}

pub view AirChart(sheet: Sheet, axis: Span) {
  live stints = stints_of(sheet)
  live supply = sheet.compressor.supply

  for span in steady_spans(@stints) key span.start {
    total = drawn_at(@stints, span.start)
    <Placed
      axis={axis}
      span={span}
      class="level"
      data-tip="{span.text()}: {total} of {@supply} L/min"
    >
      for stint in @stints if stint.span.covers(span) key stint.tool_id {
        <div
          class="share color-{color_of(sheet, stint.tool_id)}"
          style.height="{percent(stint.draw, @supply)}%"
        ></div>
      }
      if span.length() >= 15 { <span>"{total}"</span> }
    </Placed>
  }
}

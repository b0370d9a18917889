// The form for going on with another tool, in a booking that's under way.
import calls
import widgets/dialog { Dialog }
import ../../share/minutes { end_text, Minute, next_mark, time_text }
import ../../src/bookings { Slot }
import ../../src/sheets { Entry }
import ../../src/tools { Tool }
import ./form_fields { ToolOptions }
import ./refusals

pub view SwitchDialog(entry: Entry, tools: List<Tool>, now: Minute, on.close) {
  var chosen_id: Text = tools.first_where(it => is_offered(it, entry))?.id else ""
  live span = entry.stint.span
  live decision =
    calls.deciding_on(Slot { id: entry.id, tool_id: entry.stint.tool_id, span: @span })

  // The chosen tool stays if it goes out of service, or another would take its place unnoticed.
  live listed = tools.filter(it => is_offered(it, entry) or it.id == @chosen_id)

  <Dialog aria-label="Switch tool" on.close={on.close()}>
    <form
      on.input={refusals.dismiss()}
      on.submit={
        _ = await Server.bookings.switch_tool(@decision.seen, @chosen_id)
        await on.close()
      }
    >
      <h2>"Switch tool"</h2>
      if @chosen_id == "" {
        <p>"No other tool is in service."</p>
      } else {
        <label>
          "Tool" <select value={edit @chosen_id}><ToolOptions tools={@listed}/></select>
        </label>
        <p role="status">
          if next_mark(now) < @span.end {
            "From {time_text(next_mark(now))} until {end_text(@span.end)}."
          } else {
            "Your time with {entry.tool} ends at {end_text(@span.end)}."
          }
        </p>
      }
      <footer>
        <button type="button" on.click={on.close()}>"Close"</button>
        <button class="primary" disabled={@chosen_id == ""}>"Switch"</button>
      </footer>
    </form>
  </Dialog>
}

fn is_offered(tool: Tool, entry: Entry) -> Bool {
  tool.is_in_service and tool.id != entry.stint.tool_id
}

// The buttons for a booking. The server says which ones the viewer gets.
import calls
import time { Date }
import widgets/dialog
import ../../share/minutes { Minute }
import ../../src/bookings { Slot }
import ../../src/sheets { Entry }
import ./direction { isolated }
import ./end_job { EndJobButton }

// `day` is the one that goes without saying.
pub view EntryActions(
  entry: Entry,
  day: Date,
  now: Minute,
  offers_ending_job: Bool = false,
  on.change: Text,
  on.switch: Text,
) {
  live span = entry.stint.span
  live decision =
    calls.deciding_on(Slot { id: entry.id, tool_id: entry.stint.tool_id, span: @span })
  live name = "{entry.tool} {@span.text_for(day)}"
  live drawn_name = "{isolated(entry.tool)} {@span.text_for(day)}"

  fn cancel() {
    detail = "{entry.preparator} has {@drawn_name}. Someone else could then take the time."
    if await dialog.confirm(
      "Cancel this booking?",
      detail,
      accept: "Cancel it",
      decline: "Keep it",
      is_destructive: true,
    ) {
      await Server.bookings.cancel(@decision.seen)
    }
  }

  fn finish() {
    detail =
      "{entry.preparator} has {@drawn_name}. It will end within five minutes, which frees its air."
    if await dialog.confirm("Finish early?", detail, accept: "Finish", decline: "Carry on") {
      await Server.bookings.finish(@decision.seen)
    }
  }

  <span class="row entry-actions">
    match @span.stage(now) {
      :under_way => <span class="badge primary">"Under way"</span>
      :over => <span class="badge">"Done"</span>
      :coming => {}
    }
    if entry.actions.has(:change) {
      <button class="small" aria-label="Change {@name}" on.click={on.change(entry.id)}>
        "Change"
      </button>
    }
    if entry.actions.has(:switch_tool) {
      <button class="small" aria-label="Switch tool from {@name}" on.click={on.switch(entry.id)}>
        "Switch tool"
      </button>
    }
    if entry.actions.has(:finish) {
      <button class="small" aria-label="Finish {@name}" on.click={await finish()}>
        "Finish early"
      </button>
    }
    if entry.actions.has(:cancel) {
      <button class="small ghost" aria-label="Cancel {@name}" on.click={await cancel()}>
        "Cancel"
      </button>
    }
    if offers_ending_job and entry.job_to_end is some(job_id) {
      <EndJobButton job_id={job_id} name="that has {@drawn_name}"/>
    }
  </span>
}

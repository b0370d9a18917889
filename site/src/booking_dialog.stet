// The form for a booking. It says whether the plan fits while it's being chosen.
import editing { Draft }
import widgets/dialog { Dialog }
import widgets/toasts
import ../../share/minutes { length_text }
import ../../share/plan { Plan }
import ../../src/bookings
import ../../src/sheets { Sheet }
import ./form_fields { Field, TimeOptions }
import ./forecast { Forecast, latest_end }

pub view NewBookingDialog(sheet: Sheet, suggested: Plan, on.close) {
  var draft = Draft<Plan>.blank().preset((edit blank) => blank.set(suggested))

  <Dialog aria-label="Book a tool" class="booking-dialog" on.close={on.close()}>
    <form
      edits={edit @draft}
      key="new"
      on.submit={
        _ = await Server.bookings.reserve(form)
        toasts.show("It's in the book.", kind: :success)
        on.close()
      }
    >
      <h2>"Book a tool"</h2>
      <PlanFields draft={edit @draft} sheet={sheet}/>
      <footer>
        <button type="button" on.click={on.close()}>"Close"</button>
        <button class="primary">"Book it"</button>
      </footer>
    </form>
  </Dialog>
}

view PlanFields(edit draft: Draft<Plan>, sheet: Sheet) {
  live day = @draft.day.value() else sheet.day
  live fetched = Server.sheets.of_day(@day)
  live sheet_of_day = if @day == sheet.day { some(sheet) } else { @fetched else none }

  // A booking can be outside the hours, if those have changed since it was made.
  live first = min(sheet.hours.opens, @draft.from.value() else sheet.hours.opens)
  live last = max(sheet.hours.closes, @draft.until.value() else sheet.hours.closes)

  <label>
    "Tool"
    <select value={edit @draft.tool_id}>
      for tool in sheet.tools {
        <option value={tool.id}>"{tool.details.name} · {tool.details.draw} L/min"</option>
      }
    </select>
  </label>
  <div class="when">
    <Field label="Day" type="date" value={edit @draft.day} required/>
    <label>
      "From" <select value={edit @draft.from}><TimeOptions first={@first} last={@last}/></select>
    </label>
    <label>
      "Until" <select value={edit @draft.until}><TimeOptions first={@first} last={@last}/></select>
    </label>
  </div>
  <div class="row lengths" role="group" aria-label="How long">
    from = @draft.from.value() else @first
    for length in [15, 30, 60] if from + length <= @last {
      <button type="button" class="small" on.click={@draft.until.set(from + length)}>
        {length_text(length)}
      </button>
    }
    if @sheet_of_day is some(shown)
        and @draft.value() is some(plan)
        and latest_end(shown, plan) is some(end) {
      <button type="button" class="small" on.click={@draft.until.set(end)}>
        "As long as fits"
      </button>
    }
  </div>
  <Field
    label="Specimen (optional)"
    value={edit @draft.specimen}
    placeholder="Walliserops from Foum Zguid"
  />
  <div role="status">
    if @sheet_of_day is some(shown) and @draft.value() is some(plan) {
      <Forecast sheet={shown} plan={plan}/>
    }
  </div>
}

// The forms for a booking. They say whether the plan fits while it's being chosen.
import editing { Draft }
import widgets/dialog { Dialog }
import widgets/toasts
import ../../share/air { Stint }
import ../../share/minutes { ClockTime, last_mark, length_text, midnight }
import ../../share/plan { Plan }
import ../../src/bookings
import ../../src/sheets { Entry, Sheet }
import ./form_fields { DialogButtons, Field, TimeOptions, ToolOptions }
import ./forecast { Forecast, latest_end }
import ./refusals

pub view NewBookingDialog(sheet: Sheet, suggested: Plan, on.close) {
  var draft = Draft<Plan>.blank().preset((edit blank) => blank.set(suggested))

  <Dialog aria-label="Book a tool" class="booking-dialog" on.close={on.close()}>
    <form
      edits={edit @draft}
      key="new"
      on.input={refusals.dismiss()}
      on.submit={
        _ = await Server.bookings.reserve(form)
        toasts.show("It's in the book.", kind: :success)
        on.close()
      }
    >
      <h2>"Book a tool"</h2>
      <PlanFields draft={edit @draft} sheet={sheet}/>
      <DialogButtons accept="Book it" on.close={on.close()}/>
    </form>
  </Dialog>
}

pub view ChangeBookingDialog(sheet: Sheet, entry: Entry, on.close) {
  var draft = Draft.of(Plan(entry.stint.tool_id, entry.stint.span, entry.specimen))

  <Dialog aria-label="Change your booking" class="booking-dialog" on.close={on.close()}>
    <form
      edits={edit @draft}
      key={entry.id}
      on.input={refusals.dismiss()}
      on.submit={
        await Server.bookings.change(entry.id, form)
        await on.close()
      }
    >
      <h2>"Change your booking"</h2>
      <PlanFields draft={edit @draft} sheet={sheet} replacing={entry.stint}/>
      <DialogButtons accept="Save" on.close={on.close()}/>
    </form>
  </Dialog>
}

view PlanFields(edit draft: Draft<Plan>, sheet: Sheet, replacing: Stint? = none) {
  // This doesn't follow the clock, or it could lock a field on a value that can't be saved.
  var had_begun = replacing is some(stint) and stint.span.start <= sheet.now
  live day = @draft.day.value() else sheet.day
  live fetched = Server.sheets.of_day(@day)
  live sheet_of_day = if @day == sheet.day { some(sheet) } else { @fetched else none }

  // A booking can be outside the hours, if those have changed since it was made or chosen.
  live held = replacing.map(stint => Plan(stint.tool_id, stint.span))
  live opens = min(sheet.hours.opens, @held?.from else sheet.hours.opens)
  live closes = max(sheet.hours.closes, @held?.until else sheet.hours.closes)
  live first = min(@opens, @draft.from.value() else @opens)
  live last = max(@closes, @draft.until.value() else @closes)
  live start = @draft.from.value().map(from => midnight(@day) + from)
  live begins_now = @start == last_mark(sheet.now)
    and not (replacing is some(stint) and stint.span.start <= sheet.now)

  fn end_at(until: ClockTime) {
    @draft.until.set(until)
    refusals.dismiss()
  }

  <label>
    "Tool"
    <select value={edit @draft.tool_id} disabled={@had_begun}>
      <ToolOptions tools={sheet.tools}/>
    </select>
  </label>
  <div class="when">
    <Field label="Day" type="date" value={edit @draft.day} disabled={@had_begun} required/>
    <div class="side-by-side">
      <label>
        "From"
        <select value={edit @draft.from} disabled={@had_begun}>
          <TimeOptions first={@first} last={@last}/>
        </select>
      </label>
      <label>
        "Until"
        <select value={edit @draft.until}><TimeOptions first={@first} last={@last}/></select>
      </label>
    </div>
  </div>
  <div class="row lengths" role="group" aria-label="How long">
    from = @draft.from.value() else @first
    for length in [15, 30, 60] if from + length <= @last {
      <button type="button" class="small" on.click={end_at(from + length)}>
        {length_text(length)}
      </button>
    }
    if @sheet_of_day is some(shown)
        and @draft.value() is some(plan)
        and latest_end(shown, plan, replacing) is some(end) {
      <button type="button" class="small" on.click={end_at(end)}>"As long as fits"</button>
    }
  </div>
  <Field
    label="Specimen (optional)"
    value={edit @draft.specimen}
    placeholder="Walliserops from Foum Zguid"
  />
  <div role="status">
    if @sheet_of_day is some(shown) and @draft.value() is some(plan) {
      <Forecast sheet={shown} plan={plan} replacing={replacing}/>
    }
    if @begins_now {
      <p class="alert warning">"This begins now, so it can't be cancelled."</p>
    }
  </div>
}

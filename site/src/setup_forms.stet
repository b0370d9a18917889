// The owner's dialogs for the compressor's figures and the opening hours.
import editing { Draft }
import widgets/dialog { Dialog }
import ../../share/compressor { Compressor }
import ../../share/minutes { day_length }
import ../../share/schedule { Hours }
import ../../src/workshop
import ./form_fields { DialogButtons, NumberField, TimeOptions }

pub view CompressorDialog(saved: Compressor?, on.close) {
  var draft = Draft.of(saved)

  <Dialog aria-label="The compressor" on.close={on.close()}>
    <form
      edits={edit @draft}
      key="compressor"
      on.submit={
        await Server.workshop.set_compressor(form)
        on.close()
      }
    >
      <h2>"The compressor"</h2>
      <NumberField
        label="Air supply"
        unit="L/min"
        hint="The air that it delivers at working pressure, which is less than it takes in."
        value={edit @draft.supply}
      />
      <NumberField
        label="Longest run"
        unit="minutes"
        hint="Pauses that are shorter than the rest count toward this."
        value={edit @draft.longest_run}
      />
      <NumberField
        label="Rest"
        unit="minutes"
        hint="How long every tool has to be off before a new run can begin."
        value={edit @draft.rest}
      />
      <DialogButtons accept="Save" on.close={on.close()}/>
    </form>
  </Dialog>
}

pub view HoursDialog(saved: Hours, on.close) {
  var draft = Draft.of(saved)

  <Dialog aria-label="Opening hours" on.close={on.close()}>
    <form
      edits={edit @draft}
      key="hours"
      on.submit={
        await Server.workshop.set_hours(form)
        on.close()
      }
    >
      <h2>"Opening hours"</h2>
      <div class="side-by-side">
        <label>
          "Opens"
          <select value={edit @draft.opens}><TimeOptions first={0} last={day_length}/></select>
        </label>
        <label>
          "Closes"
          <select value={edit @draft.closes}><TimeOptions first={0} last={day_length}/></select>
        </label>
      </div>
      <p class="muted">"Bookings that have already been made will stay."</p>
      <DialogButtons accept="Save" on.close={on.close()}/>
    </form>
  </Dialog>
}

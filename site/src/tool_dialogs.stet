// The owner's dialogs for adding a tool and changing one.
import editing { Draft }
import widgets/dialog { Dialog }
import ../../src/tools { Tool, ToolDetails }
import ./form_fields { DialogButtons, Field, NumberField }

pub view NewToolDialog(on.close) {
  var draft = Draft<ToolDetails>.blank()

  <Dialog aria-label="Add a tool" on.close={on.close()}>
    <form
      edits={edit @draft}
      key="new"
      on.submit={
        _ = await Server.tools.add(form)
        on.close()
      }
    >
      <h2>"Add a tool"</h2>
      <ToolFields draft={edit @draft}/>
      <DialogButtons accept="Add" on.close={on.close()}/>
    </form>
  </Dialog>
}

pub view ChangeToolDialog(tool: Tool, on.close) {
  var draft = Draft.of(tool.details)

  <Dialog aria-label="Change a tool" on.close={on.close()}>
    <form
      edits={edit @draft}
      key={tool.id}
      on.submit={
        await Server.tools.change(tool.id, form)
        on.close()
      }
    >
      <h2>"Change a tool"</h2>
      <ToolFields draft={edit @draft}/>
      <DialogButtons accept="Save" on.close={on.close()}/>
    </form>
  </Dialog>
}

view ToolFields(edit draft: Draft<ToolDetails>) {
  <Field label="Name" value={edit @draft.name} placeholder="Air scribe 2" required/>
  <Field label="Good for (optional)" value={edit @draft.purpose} placeholder="Spines and eyes"/>
  <NumberField
    label="Air draw"
    unit="L/min"
    hint="What it uses with its trigger held down."
    value={edit @draft.draw}
  />
}

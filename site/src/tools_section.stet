// The table of tools, with the owner's menu for each.
import icons { Icon }
import extra/data_table
import widgets/dialog
import widgets/menus
import ../../share/compressor { Flow }
import ../../src/tools { Tool }
import ./tool_dialogs { ChangeToolDialog, NewToolDialog }

pub view ToolsSection(all_tools: List<Tool>, supply: Flow?, is_owner: Bool) {
  var is_adding = false
  var editing_id: Text? = none
  live columns = columns_for(is_owner)
  live listing = data_table.table(all_tools, tool => tool.id, @columns, is_paged: false)

  <section>
    <header>
      <h2>"Air tools"</h2>
      if is_owner {
        <button on.click={@is_adding = true}><Icon name={icons.plus}/>"Add a tool"</button>
      }
    </header>
    <data_table.Table
      table={@listing}
      label="Air tools"
      empty="The owner hasn't added any tools yet."
    >
      view cell(tool, field) {
        match field {
          "details.draw" => "{tool.details.draw} L/min"
          "standing" => <Standing tool={tool} supply={supply}/>
          "actions" => <ToolMenu tool={tool} on.change={@editing_id = tool.id}/>
          else => "{@listing.cell_text(tool, field)}"
        }
      }
    </data_table.Table>
    if @is_adding { <NewToolDialog on.close={@is_adding = false}/> }
    if all_tools.first_where(it => it.id == @editing_id) is some(tool) {
      <ChangeToolDialog tool={tool} on.close={@editing_id = none}/>
    }
  </section>
}

fn columns_for(is_owner: Bool) -> List<data_table.Column> {
  var columns: List<data_table.Column> = [
    data_table.column("details.name", "Tool"),
    data_table.column("details.purpose", "Good for", cell_class: "wrap"),
    data_table.column("details.draw", "Air it draws"),
    data_table.column("standing", "Status", has_data: false),
  ]

  if is_owner { columns.push(data_table.actions_column("Manage")) }
  columns
}

view Standing(tool: Tool, supply: Flow?) {
  if not tool.is_in_service {
    <span class="status">"Out of service"</span>
  } else if supply is some(most) and tool.details.draw > most {
    <span class="status danger">"Needs more than the supply"</span>
  } else {
    <span class="status success">"In service"</span>
  }
}

view ToolMenu(tool: Tool, on.change) {
  fn withdraw() {
    detail =
      "All of its coming bookings will be cancelled, and the people who made them will be told."
    if await dialog.confirm(
      "Take {tool.details.name} out of service?",
      detail,
      accept: "Take it out",
      is_destructive: true,
    ) {
      await Server.tools.set_in_service(tool.id, false)
    }
  }

  <menus.Menu class="ghost icon small" aria-label="Manage {tool.details.name}">
    view label() { <Icon name={icons.ellipsis}/> }
    <menus.MenuItem on.click={on.change()}>"Change"</menus.MenuItem>
    if tool.is_in_service {
      <menus.MenuItem on.click={await withdraw()}>"Take out of service"</menus.MenuItem>
    } else {
      <menus.MenuItem on.click={await Server.tools.set_in_service(tool.id, true)}>
        "Put back in service"
      </menus.MenuItem>
    }
  </menus.Menu>
}

// The workshop's equipment.
import ../../src/tools
import ./layout { Field, Shell }

view WorkshopScreen() at "/" in Shell {
  live all_tools = await Server.tools.list()

  <h1>"Tools"</h1>
  <ul class="list">
    for tool in @all_tools { <li>"{tool.details.name}, {tool.details.draw} L/min"</li> }
  </ul>
  <form
    on.submit={
      _ = await Server.tools.add(form)
      form.reset()
    }
  >
    <Field label="Name" name="name"/>
    <Field label="Good for" name="purpose"/>
    <Field label="Air it draws" name="draw" inputmode="numeric"/>
    <button class="primary">"Add"</button>
  </form>
}

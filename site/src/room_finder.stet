// Lists the openings for one tool.
import ../../share/minutes { length_text }
import ../../src/sheets { Sheet }
import ./day { usable_tools }
import ./form_fields { ToolOptions }
import ./openings { Opening }

pub view RoomFinder(sheet: Sheet, found: List<Opening>, on.pick: Opening) {
  var tool_id = (usable_tools(sheet).first() else sheet.tools[0]).id
  live listed = found.filter(opening => opening.tool_id == @tool_id)

  <select aria-label="Find room for" value={edit @tool_id}>
    <ToolOptions tools={sheet.tools}/>
  </select>
  if @listed.is_empty() {
    <p class="empty">"There's no room left for this tool on this day."</p>
  }
  <ul class="list openings" tabindex="-1">
    for opening in @listed key opening.span.end {
      <li>
        <span class="swatch is-{opening.kind.name}"></span>
        <div>
          <p><strong>{opening.span.text()}</strong>" · {length_text(opening.span.length())}"</p>
          <small>{opening.kind.effect}</small>
        </div>
        if opening.kind is not :beside_you {
          <button class="small" aria-label="Book {opening.span.text()}" on.click={on.pick(opening)}>
            "Book"
          </button>
        }
      </li>
    }
  </ul>
}

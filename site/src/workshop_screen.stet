// The workshop's equipment and hours. Everyone can read this screen, and the owner can change it.
import ../../share/compressor { Compressor }
import ../../share/minutes { length_text }
import ../../share/schedule { Hours }
import ../../src/account
import ../../src/tools
import ../../src/workshop
import ./layout { Shell }
import ./setup_forms { CompressorDialog, HoursDialog }
import ./tools_section { ToolsSection }

view WorkshopScreen() at "/workshop" in Shell {
  live setup = await Server.workshop.setup()
  live all_tools = await Server.tools.list()
  live viewer = await Server.account.viewer()

  <title>"Workshop"</title>
  <main class="flow">
    <Heading hours={@setup.hours} is_owner={@viewer.is_owner}/>
    <CompressorSection compressor={@setup.compressor} is_owner={@viewer.is_owner}/>
    <ToolsSection
      all_tools={@all_tools}
      supply={@setup.compressor?.supply}
      is_owner={@viewer.is_owner}
    />
  </main>
}

view Heading(hours: Hours, is_owner: Bool) {
  var is_editing = false

  <header>
    <hgroup><h1>"Workshop"</h1><p>"Open {hours.text()}"</p></hgroup>
    if is_owner {
      <button on.click={@is_editing = true}>"Change the hours"</button>
    }
    if @is_editing {
      <HoursDialog saved={hours} on.close={@is_editing = false}/>
    }
  </header>
}

view CompressorSection(compressor: Compressor?, is_owner: Bool) {
  var is_editing = false

  <section>
    <header>
      <h2>"Compressor"</h2>
      if is_owner {
        <button class.primary={compressor is none} on.click={@is_editing = true}>
          if compressor is none { "Enter its figures" } else { "Change its figures" }
        </button>
      }
    </header>
    if compressor is some(figures) {
      <dl class="stats">
        <div>
          <dt>"Air supply"</dt><dd>"{figures.supply} L/min"</dd><dd>"Shared by every bench"</dd>
        </div>
        <div>
          <dt>"Longest run"</dt>
          <dd>{length_text(figures.longest_run)}</dd>
          <dd>"Short pauses included"</dd>
        </div>
        <div><dt>"Rest"</dt><dd>{length_text(figures.rest)}</dd><dd>"With every tool off"</dd></div>
      </dl>
    } else {
      <p class="empty">
        "Nobody can book until the owner has entered its air supply, its longest run and its rest."
      </p>
    }
    if @is_editing {
      <CompressorDialog saved={compressor} on.close={@is_editing = false}/>
    }
  </section>
}

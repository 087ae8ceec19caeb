import browser
import widgets/toasts
import ./state/address
import ./state/commands
import ./state/editor
import ./state/spinner
import ./views/balance { Balance }
import ./views/cutting { Cutting }
import ./views/help { Help }
import ./views/maps { Maps }
import ./views/tools { Tools }
import ./views/window { Stage }

// Nothing replaces the map but a step in the browser's history, or a move along it.
claim never uses editor.replace_town except [address.step_to, address.return_to_linked_map]

task begin {
  address.open_linked_map()
  spinner.show_search()
  browser.window.on_popstate(_ => commands.follow_history())
}

view Page() {
  <main class="app dark" on.keydown={commands.press_key(event)}>
    <header>
      <h1>"One Cut " <em>"Halves Both"</em></h1>
      <p>
        "However lopsided the town, one straight line halves its "
        <span class="cat">"cats"</span>
        " and its "
        <span class="dog">"dogs"</span>
        " at once. Drag them about, and try to beat it."
      </p>
    </header>
    <Stage/>
    <Tools/>
    <div class="panel"><Cutting/><Balance/><Maps/></div>
    if commands.is_help_open { <Help on.close={commands.set_help(false)}/> }
    <toasts.ToastList/>
  </main>
}

import widgets/toasts
import ./state/address
import ./state/display
import ./state/editor
import ./state/spinner
import ./views/balance { Balance }
import ./views/cutting { Cutting }
import ./views/maps { Maps }
import ./views/tools { Tools }
import ./views/window { RoseWindow }

task begin {
  address.open_linked_map()
  spinner.show_search()
}

view Page() {
  <main class="app dark" on.keydown.escape={editor.cancel_stroke()}>
    <header>
      <h1>"One Cut " <em>"Halves Both"</em></h1>
      <p>
        "However lopsided the town, one straight line halves its "
        <span class="cat">"cats"</span>
        " and its "
        <span class="dog">"dogs"</span>
        " at once. Drag them about, and try to beat it."
      </p>
    </header>
    <div class="stage">
      <RoseWindow/>
      if editor.town.crowd.size() == 0 and display.layout == :whole {
        <p class="invitation">
          "Nobody lives here yet. Pick Cats or Dogs, then click or drag on the glass."
        </p>
      }
    </div>
    <Tools/>
    <div class="panel"><Cutting/><Balance/><Maps/></div>
    <toasts.ToastList/>
  </main>
}

import ./views/cutting { Cutting }
import ./views/window { RoseWindow }

view Page() {
  <main class="app dark">
    <header>
      <h1>"One Cut " <em>"Halves Both"</em></h1>
      <p>
        "However lopsided the town, one straight line halves its "
        <span class="cat">"cats"</span>
        " and its "
        <span class="dog">"dogs"</span>
        " at once. Drag them about, and try to beat it."
      </p>
    </header>
    <div class="stage"><RoseWindow/></div>
    <div class="panel"><Cutting/></div>
  </main>
}

// The card that brings in another map.
import icons { Icon }
import ../map/scenes { Scene }
import ../state/commands
import ../state/editor

const scene_crowds = Scene.all.map(scene => scene.town().crowd)

pub view Maps() {
  <section class="maps" aria-label="Maps">
    <header>
      <h2>"Maps"</h2>
      <button class="ghost small end" on.click={commands.surprise()}>
        <Icon name={icons.dices}/>"Surprise me"
      </button>
      <button
        class="ghost small"
        disabled={editor.town.crowd.size() == 0 and editor.town.kept.is_empty()}
        on.click={commands.clear()}
      >
        "Clear"
      </button>
    </header>
    <div class="scenes">
      for scene in Scene.all {
        <button
          class="small"
          aria-pressed={editor.town.crowd == scene_crowds[Int(scene)]}
          on.click={commands.open_map(scene.town())}
        >
          {scene.title}
        </button>
      }
    </div>
    <button class="small" disabled={editor.town.is_snapped()} on.click={commands.snap()}>
      <Icon name={icons.grid_3x3}/>"Snap to grid"
    </button>
  </section>
}

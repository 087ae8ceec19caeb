// The address follows the map, so a reload keeps it and a link shares it.
import browser
import router
import widgets/toasts
import ../map/link
import ../rules/mosaic { Rounds }
import ./editor

// Browsers limit how often the address may change.
const least_gap = 300ms

live wanted = (link.write(editor.town), editor.rounds)

// What the address stands for. It's left alone until that changes, so a damaged link isn't lost.
var kept = @wanted

pub fn open_linked_map() {
  text = router.query("map") else return
  town = link.read_town(text) else return toasts.show(
    "That link is damaged, so here's the usual town.",
    kind: :warning,
    duration: 10s,
  )

  editor.start_with(town, Rounds.of(router.query("rounds")?.to_int() else 1) else 1)
  @kept = @wanted
}

fn keep_in_address() {
  (map, rounds) = @wanted
  router.replace("?map={map}&rounds={rounds}")
  @kept = @wanted
}

pub action copy_link() {
  skip if running

  keep_in_address()
  if await Clipboard.write(browser.window.location.href) {
    toasts.show("A link to this map is copied.", kind: :success)
  } else {
    toasts.show("This browser wouldn't copy it. The link is in the address bar.")
  }
}

// A stroke waits for its end or a pause, so that the address is free to take its last change.
task follow_map {
  restart on @wanted, editor.is_in_stroke

  if editor.is_in_stroke { await sleep(least_gap) }
  catch_up()
}

action catch_up() {
  skip if running

  while @kept != @wanted {
    keep_in_address()
    await sleep(least_gap)
  }
}

// The address follows the map, so a reload keeps it and a link shares it.
import browser
import router
import widgets/toasts
import ../map/link
import ../rules/mosaic { Rounds }
import ./editor

pub fn open_linked_map() {
  text = router.query("map") else return
  town = link.read_town(text) else return toasts.show(
    "That link is damaged, so here's the usual town.",
    kind: :warning,
    duration: 10s,
  )

  editor.start_with(town, Rounds.of(router.query("rounds")?.to_int() else 1) else 1)
}

pub fn keep_in_address() {
  router.replace("?map={link.write(editor.town)}&rounds={editor.rounds}")
}

pub action copy_link() {
  skip if running

  keep_in_address()
  if await Clipboard.write(browser.window.location.href) {
    toasts.show("A link to this map is copied.", kind: :success)
  } else {
    toasts.show("This browser wouldn't copy it. The link is in the address bar.")
  }
}

// Browsers limit how often the address may change, so this waits for a pause.
task follow_map {
  restart on editor.town, editor.rounds

  await sleep(300ms)
  if not editor.is_as_shipped or router.query("map") is not none { keep_in_address() }
}

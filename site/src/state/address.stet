// The address follows the map, so a reload keeps it and a link shares it. An edit writes over
// it, but a whole new map is a step in the browser's history.
import browser
import router
import widgets/toasts
import ../map/link
import ../map/town { Town }
import ../rules/mosaic { Rounds }
import ./editor

// Browsers limit how often the address may change.
const least_gap = 300ms

live wanted = (link.write(editor.town), editor.rounds)

// What the address stands for. It's left alone until that changes, so a damaged link isn't lost.
var kept = @wanted

pub fn open_linked_map() {
  (town, rounds) = read_address()
  editor.start_with(town, rounds)
  @kept = @wanted
}

// For an address that Back or Forward has reached.
pub fn return_to_linked_map() {
  warn.stop()
  (town, rounds) = read_address()
  editor.return_to(town, rounds)
  @kept = @wanted
}

fn read_address() -> (Town, Rounds) {
  text = router.query("map") else return (editor.first_town, 1)
  linked = link.read(text, router.query("rounds") else "") else {
    warn("That link is damaged, so here's the usual town.")
    return (editor.first_town, 1)
  }

  match linked.moved {
    0 => {}
    1 => warn("1 dot in that link was too close or off the map, so it was moved.")
    else =>
      warn("{linked.moved} dots in that link were too close or off the map, so they were moved.")
  }

  (linked.map, linked.rounds)
}

// Only a toast that has a button can be taken down early, so this has a blank one, which is hidden.
action warn(text: Text) {
  restart if running

  _ = await toasts.show_with_button(text, "", kind: :warning, duration: 10s)
}

pub fn step_to(take town: Town) {
  // The old map's last edit may still be waiting its turn, and this is its last chance.
  if @kept != @wanted { keep_in_address() }
  editor.replace_town(town)
  if @kept == @wanted { return }
  router.step(wanted_address())
  @kept = @wanted
}

fn keep_in_address() {
  router.replace(wanted_address())
  @kept = @wanted
}

fn wanted_address() -> Href {
  (map, rounds) = @wanted
  "?map={map}&rounds={rounds}"
}

pub action copy_link() {
  skip if running

  keep_in_address()
  if await Clipboard.write(browser.window.location.href) {
    toasts.show("A link to this map is copied.", kind: :success)
  } else {
    toasts.show("This browser wouldn't copy it. The link is in the address bar.")
  }
}

// A stroke waits for its end or a pause, so that the address is free to take its last change.
task follow_map {
  restart on @wanted, editor.is_in_stroke

  if editor.is_in_stroke { await sleep(least_gap) }
  catch_up()
}

action catch_up() {
  skip if running

  while @kept != @wanted {
    keep_in_address()
    await sleep(least_gap)
  }
}

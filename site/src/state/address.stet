// The address follows the map, so a reload keeps it and a link shares it. An edit writes over
// it, but a whole new map is a step in the browser's history.
import browser
import router
import widgets/toasts
import ../map/link
import ../map/town { Town }
import ../rules/mosaic { Rounds }
import ./editor

// Browsers limit how often the address may change.
const least_gap = 300ms

live wanted = (link.write(editor.town), editor.rounds)

// What the address stands for, which only `load` and `save` change. The address is left alone until
// something else is wanted, so a damaged link isn't lost.
var saved = @wanted

live is_behind = @saved != @wanted

// How a new address goes into the browser's history.
type Entry = overwrite | new_step

pub fn open_linked_map() { load((town, rounds) => editor.start_with(town, rounds)) }

// For an address that Back or Forward has reached.
pub fn return_to_linked_map() {
  warn.stop()
  load((town, rounds) => editor.return_to(town, rounds))
}

pub fn step_to(take town: Town) {
  // The old map's last edit may still be waiting its turn, and this is its last chance.
  if @is_behind { save(:overwrite) }
  editor.replace_town(town)
  if @is_behind { save(:new_step) }
}

fn load(show: fn(Town, Rounds)) {
  (town, rounds) = linked_map()
  show(town, rounds)
  @saved = @wanted
}

fn save(entry: Entry) {
  (map, rounds) = @wanted
  address: Href = "?map={map}&rounds={rounds}"
  if entry == :new_step { router.step(address) } else { router.replace(address) }
  @saved = @wanted
}

fn linked_map() -> (Town, Rounds) {
  text = router.query("map") else return (editor.first_town, 1)
  linked = link.read(text, router.query("rounds") else "") else {
    warn("That link is damaged, so here's the usual town.")
    return (editor.first_town, 1)
  }

  match linked.moved {
    0 => {}
    1 => warn("1 dot in that link was too close or off the map, so it was moved.")
    else =>
      warn("{linked.moved} dots in that link were too close or off the map, so they were moved.")
  }

  (linked.map, linked.rounds)
}

// Only a toast that has a button can be taken down early, so this has a blank one, which is hidden.
action warn(text: Text) {
  restart if running

  _ = await toasts.show_with_button(text, "", kind: :warning, duration: 10s)
}

pub action copy_link() {
  skip if running

  save(:overwrite)
  if await Clipboard.write(browser.window.location.href) {
    toasts.show("A link to this map is copied.", kind: :success)
  } else {
    toasts.show("This browser wouldn't copy it. The link is in the address bar.")
  }
}

// A stroke waits for its end or a pause, so that the address is free to take its last change.
task follow_map {
  restart on @wanted, editor.is_in_stroke

  if editor.is_in_stroke { await sleep(least_gap) }
  catch_up()
}

action catch_up() {
  skip if running

  while @is_behind {
    save(:overwrite)
    await sleep(least_gap)
  }
}

// What the buttons do, where that takes more than one part of the state.
import ../map/scenes
import ../map/town { Town }
import ./editor
import ./hand
import ./spinner

pub fn cut_again() {
  if not editor.can_cut { return }
  editor.cut_again()
  spinner.show_search()
}

pub fn mend() {
  spinner.rest()
  editor.mend()
}

pub fn open_map(take town: Town) {
  editor.replace_town(town)
  spinner.show_search()
}

pub fn surprise() { open_map(scenes.surprise(Random.below(1_000_000_000))) }

// An empty map is only good for adding to, so this picks up the cats' tool too.
pub fn clear() {
  editor.replace_town(Town())
  hand.choose(:cats)
}

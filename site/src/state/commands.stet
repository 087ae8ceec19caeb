// What the buttons and the shortcuts do, where that takes more than one part of the state.
import widgets/shortcuts { Command, Listener }
import ../map/scenes
import ../map/town { Town }
import ./address
import ./display { Layout }
import ./editor
import ./knife
import ./spinner
import ./toolbox { Tool }

pub type Shortcut = knife | cut | mend | replay | show(Layout) | undo | redo | let_go | help

pub const keys: List<Command<Shortcut>> = [
  Command { id: :knife, label: "Pick up the knife", keys: "k" },
  Command { id: :cut, label: "Cut again", keys: "x" },
  Command { id: :mend, label: "Mend the last round", keys: "m" },
  Command { id: :replay, label: "Replay the search", keys: "r" },
  Command { id: :show(:whole), label: "Whole", keys: "1" },
  Command { id: :show(:apart), label: "Apart", keys: "2" },
  Command { id: :show(:lined_up), label: "Lined up", keys: "3" },
  Command { id: :undo, label: "Undo a change to the map", keys: "mod+z" },
  Command { id: :redo, label: "Redo", keys: "mod+shift+z" },
  Command { id: :let_go, label: "Cancel a drag, or skip to the cut", keys: "escape" },
  Command { id: :help, label: "Help", keys: "?" },
]

pub var is_help_open = false
var listener = Listener()

// Tools work on the whole window, so this gathers the shards too.
pub fn pick_up(tool: Tool) {
  if tool != :knife { knife.drop_try() }
  toolbox.choose(tool)
  display.choose(:whole)
}

pub fn cut_again() {
  if not editor.can_cut { return }
  editor.cut_again()
  show_search()
}

// A search would give the answer away, so there's none while the knife is out.
fn show_search() {
  if not knife.is_out { spinner.show_search() }
}

pub fn show_me() {
  pick_up(:move)
  spinner.replay()
}

pub fn lay_out(layout: Layout) {
  if knife.is_out and layout != :whole { pick_up(:move) }
  display.choose(layout)
}

pub fn mend() {
  spinner.rest()
  editor.mend()
}

pub fn forget_cut() {
  spinner.rest()
  editor.forget(spinner.watched_slot)
}

pub fn snap() {
  spinner.rest()
  editor.snap()
}

pub fn open_map(take town: Town) {
  address.step_to(town)
  show_search()
}

pub fn surprise() { open_map(scenes.surprise(Random.below(1_000_000_000))) }

// An empty map is only good for adding to, so this picks up the cats' tool too.
pub fn clear() {
  address.step_to(Town())
  pick_up(:cats)
}

// After Back or Forward, the page is as it would be if opened there, except that Undo remembers.
pub fn follow_history() {
  address.return_to_linked_map()
  pick_up(:move)
  set_help(false)
  spinner.watch_first()
  spinner.show_search()
}

pub fn set_help(is_open: Bool) { @is_help_open = is_open }

pub fn press_key(event: KeyEvent) {
  shortcut = @listener.press(event, keys) else return
  match shortcut {
    :knife => pick_up_knife()
    :cut => cut_again()
    :mend => mend()
    :replay => if not knife.is_out { spinner.replay() }
    :show(layout) => lay_out(layout)
    :undo => editor.undo()
    :redo => editor.redo()
    :let_go => let_go()
    :help => set_help(true)
  }
}

// Its own keys work on the map, so that takes the focus.
fn pick_up_knife() {
  pick_up(:knife)
  Window.focus("map")
}

fn let_go() {
  editor.cancel_stroke()
  knife.cancel_drag()
  spinner.rest()
}

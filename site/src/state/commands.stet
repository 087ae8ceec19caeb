// What the buttons do, where that takes more than one part of the state.
import ./editor
import ./spinner

pub fn cut_again() {
  if not editor.can_cut { return }
  editor.cut_again()
  spinner.show_search()
}

pub fn mend() {
  spinner.rest()
  editor.mend()
}

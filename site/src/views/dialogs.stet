// Which dialog is open.
import ../state/swapping
import ./tree_dialog { TreeDialog }

pub type Dialog = tree

var current: Dialog? = none

pub fn open(dialog: Dialog) {
  // The study shouldn't change behind a form that was filled in from it.
  swapping.stop_climbing()
  @current = dialog
}

pub fn close() { @current = none }

pub view Dialogs() {
  match @current {
    some(:tree) => <TreeDialog/>
    none => {}
  }
}

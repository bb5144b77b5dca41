// Which dialog is open.
import ../state/swapping
import ./help_dialog { HelpDialog }
import ./table_dialog { TableDialog }
import ./trait_dialog { EditTraitDialog, NewTraitDialog }
import ./tree_dialog { TreeDialog }

pub type Dialog = tree | grid | new_trait | edit_trait(Text) | help

var current: Dialog? = none

pub fn open(dialog: Dialog) {
  // The study shouldn't change behind a form that was filled in from it.
  swapping.stop_climbing()
  @current = dialog
}

pub fn close() { @current = none }

pub view Dialogs() {
  match @current {
    some(:tree) => <TreeDialog/>
    some(:grid) => <TableDialog/>
    some(:new_trait) => <NewTraitDialog/>
    some(:edit_trait(name)) => <EditTraitDialog name={name}/>
    some(:help) => <HelpDialog/>
    none => {}
  }
}

// The keyboard shortcuts that work all over the page.
import widgets/shortcuts { Command }
import ./state/editor
import ./state/presses
import ./state/spotlight
import ./state/swapping

pub type Shortcut = undo | redo | cancel

pub const all: List<Command<Shortcut>> = [
  Command { id: :undo, label: "Undo", keys: "mod+z" },
  Command { id: :redo, label: "Redo", keys: "mod+shift+z" },
  Command { id: :cancel, label: "Cancel a stroke or a swap", keys: "escape" },
]

pub fn run(shortcut: Shortcut) {
  match shortcut {
    :undo => editor.step_back()
    :redo => editor.step_forward()
    :cancel => {
      presses.cancel()
      swapping.stop_climbing()
      spotlight.clear()
    }
  }
}

import site
import widgets/shortcuts { Command }
import widgets/toasts
import widgets/tooltips
import ./state/editor
import ./state/painting
import ./state/spotlight
import ./state/swapping
import ./views/dialogs { Dialogs }
import ./views/top_bar { TopBar }
import ./views/workspace { Workspace }

const config = site.Config { base: "./" }

type Shortcut = undo | redo | cancel

const commands: List<Command<Shortcut>> = [
  Command { id: :undo, label: "Undo", keys: "mod+z" },
  Command { id: :redo, label: "Redo", keys: "mod+shift+z" },
  Command { id: :cancel, label: "Cancel a stroke or a selection", keys: "escape" },
]

fn run(shortcut: Shortcut) {
  match shortcut {
    :undo => editor.step_back()
    :redo => editor.step_forward()
    :cancel => {
      painting.cancel()
      swapping.stop_climbing()
      spotlight.clear()
    }
  }
}

view Page() {
  var listener = shortcuts.Listener()

  <div
    class="app"
    on.keydown={if @listener.press(event, commands) is some(shortcut) { run(shortcut) }}
  >
    <TopBar/>
    <Workspace/>
    <Dialogs/>
    <toasts.ToastList/>
    <tooltips.Tooltips/>
  </div>
}

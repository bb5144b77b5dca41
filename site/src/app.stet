import site
import widgets/shortcuts
import widgets/toasts
import widgets/tooltips
import ./commands
import ./state/double_clicks
import ./state/presses
import ./views/dialogs { Dialogs }
import ./views/top_bar { TopBar }
import ./views/workspace { Workspace }

const config = site.Config { base: "./" }

view Page() {
  var listener = shortcuts.Listener()

  // In a narrow window the whole page scrolls. There style.css keeps it a window taller than
  // --page-top, so that it can't scroll back under a press on the grid (see presses.stet).
  <div
    class="app"
    style.--page-top="{presses.page_top}px"
    on.mount={double_clicks.watch()}
    on.keydown={
      if @listener.press(event, commands.all) is some(shortcut) { commands.run(shortcut) }
    }
  >
    <TopBar/>
    <Workspace/>
    <Dialogs/>
    <toasts.ToastList/>
    <tooltips.Tooltips/>
  </div>
}

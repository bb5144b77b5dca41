import site
import widgets/shortcuts
import widgets/toasts
import widgets/tooltips
import ./commands
import ./state/scrolling
import ./views/dialogs { Dialogs }
import ./views/double_clicks
import ./views/top_bar { TopBar }
import ./views/workspace { Workspace }

const config = site.Config { base: "./" }

view Page() {
  var listener = shortcuts.Listener()

  <div
    class="app"
    style.--page-top="{scrolling.page_top}px"
    on.mount={double_clicks.watch()}
    on.keydown={
      if @listener.press(event, commands.all) is some(shortcut) { commands.run(shortcut) }
    }
  >
    <TopBar/>
    <Workspace/>
    <Dialogs/>
    <toasts.ToastList/>
    <tooltips.Tooltips/>
  </div>
}

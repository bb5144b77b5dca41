// The board and the panel: side by side with a divider, or on a narrow screen one above the other.
import extra/panes { Pane, Panes }
import ./board { Board }
import ./panel { Panel }

const wide_screen = "(min-width: 900px)"

// From this width, board.css keeps the tree in view, so the board needs room for traits beside it.
const wider_screen = "(min-width: 1200px)"

var is_wide = Window.matches_media(wide_screen)
var is_wider = Window.matches_media(wider_screen)

live side_by_side = [
  Pane { label: "Tree and grid", least: if @is_wider { 640 } else { 400 } },
  Pane { label: "Results", size: 390, least: 340 },
]

task follow_window {
  loop {
    await Window.wait_for(["resize"])
    @is_wide = Window.matches_media(wide_screen)
    @is_wider = Window.matches_media(wider_screen)
  }
}

pub view Workspace() {
  <main>
    if @is_wide {
      <Panes panes={@side_by_side}>
        view pane(index) {
          if index == 0 { <Board/> } else { <Panel/> }
        }
      </Panes>
    } else {
      <Board/>
      <Panel/>
    }
  </main>
}

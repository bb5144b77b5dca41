// The board and the panel: side by side with a divider, or on a narrow screen one above the other.
import extra/panes { Pane, Panes }
import ./board { Board }
import ./panel { Panel }

const wide_screen = "(min-width: 900px)"

const side_by_side = [
  Pane { label: "Tree and grid", least: 400 },
  Pane { label: "Results", size: 390, least: 340 },
]

var is_wide = Window.matches_media(wide_screen)

task follow_window {
  loop {
    await Window.wait_for(["resize"])
    @is_wide = Window.matches_media(wide_screen)
  }
}

pub view Workspace() {
  <main>
    if @is_wide {
      <Panes panes={side_by_side}>
        view pane(index) {
          if index == 0 { <Board/> } else { <Panel/> }
        }
      </Panes>
    } else {
      <Board/>
      <Panel/>
    }
  </main>
}

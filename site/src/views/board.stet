// The tree and the grid, side by side in one box that scrolls.
import ../layout
import ../state/editor
import ../state/presses
import ../state/results
import ./drawing { Drawing }
import ./grid { Grid }
import ./tool_bar { ToolBar }

pub view Board() {
  // A deep tree needs more room, but it mustn't push the grid far out of sight.
  live tree_width = (layout.heights(editor.tree)[0] * 32).clamp(200, 760)

  <div class="easel">
    <div
      id="board"
      class="board"
      style.--row-height="{layout.row_height}px"
      style.--tree-width="{@tree_width}px"
    >
      <div class="scroll-room" style.top="{presses.board_top}px"></div>
      <div class="tree-side">
        <Key/>
        <Drawing/>
      </div>
      <Grid/>
    </div>
    <ToolBar/>
  </div>
}

view Key() {
  <div class="key">
    <input
      class="title"
      aria-label="Title of the study"
      placeholder="Untitled"
      value={editor.title}
      on.input={editor.retitle(value)}
    />
    <p class="total">
      <strong>"{results.total}"</strong>
      if results.total == 1 { " change in all" } else { " changes in all" }
    </p>
    <ul>
      <li><i class="diamond"></i>"a change"</li>
      <li><i class="diamond hollow"></i>"a possible change"</li>
      <li><i class="pie"></i>"ambiguous"</li>
    </ul>
  </div>
}

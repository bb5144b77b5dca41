import icons { Icon }
import widgets/menus
import widgets/toasts
import ../examples { Example }
import ../rules/studies { max_traits }
import ../state/editor
import ./dialogs

pub view TopBar() {
  <header class="top-bar">
    <h1><Icon name={icons.git_fork}/>"Traits on a Tree"</h1>
    <button class="primary" on.click={dialogs.open(:tree)}><Icon name={icons.clipboard_paste}/>"Paste a tree"</button>
    <button class="ghost" disabled={editor.study.columns.size >= max_traits} on.click={dialogs.open(:new_trait)}><Icon name={icons.plus}/>"Add a trait"</button>
    <ExamplesMenu/>
    <button
      class="ghost icon"
      aria-label="Undo"
      data-tip="Undo"
      disabled={not editor.can_undo}
      on.click={editor.step_back()}
    >
      <Icon name={icons.undo_2}/>
    </button>
    <button
      class="ghost icon"
      aria-label="Redo"
      data-tip="Redo"
      disabled={not editor.can_redo}
      on.click={editor.step_forward()}
    >
      <Icon name={icons.redo_2}/>
    </button>
  </header>
}

view ExamplesMenu() {
  <menus.Menu class="ghost">
    view label() { <Icon name={icons.book_open}/>"Examples" }
    for example in Example.all {
      <menus.MenuItem on.click={open_example(example)}>{example.title}</menus.MenuItem>
    }
  </menus.Menu>
}

fn open_example(example: Example) {
  was_edited = Example.all.all(other => other.study() != editor.study)
  editor.open(example.study())
  if was_edited {
    toasts.show("The example replaced your study. Undo brings yours back.")
  }
}

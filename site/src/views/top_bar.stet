// The page's name, and the commands that act on the whole study.
import icons { Icon }
import widgets/menus
import widgets/toasts
import ../examples { Example }
import ../rules/studies { max_traits }
import ../state/editor
import ../state/saving
import ../wording
import ./dialogs
import ./export_menu { ExportMenu }

pub view TopBar() {
  <header class="top-bar">
    <h1><Icon name={icons.git_fork}/>"Traits on a Tree"</h1>
    <div class="inputs">
      <button class="primary" on.click={dialogs.open(:tree)}>
        <Icon name={icons.clipboard_paste}/>"Paste a tree"
      </button>
      <button class="ghost" on.click={dialogs.open(:grid)}>
        <Icon name={icons.table}/>"Paste a table"
      </button>
      <button
        class="ghost"
        disabled={editor.columns.size >= max_traits}
        on.click={dialogs.open(:new_trait)}
      >
        <Icon name={icons.plus}/>"Add a trait"
      </button>
    </div>
    <ExamplesMenu/>
    <ExportMenu/>
    <IconButton
      label="Undo"
      icon={icons.undo_2}
      disabled={not editor.can_undo}
      on.click={editor.step_back()}
    />
    <IconButton
      label="Redo"
      icon={icons.redo_2}
      disabled={not editor.can_redo}
      on.click={editor.step_forward()}
    />
    <IconButton label="How it works" icon={icons.circle_help} on.click={dialogs.open(:help)}/>
  </header>
}

view IconButton(label: Str, icon: icons.Drawing, ...button) {
  <button class="ghost icon" aria-label={label} data-tip={label} ...><Icon name={icon}/></button>
}

view ExamplesMenu() {
  <menus.Menu class="ghost" aria-label="Examples">
    view label() {
      <Icon name={icons.book_open}/><span class="wide-only">"Examples"</span>
    }
    for example in Example.all {
      <menus.MenuItem on.click={open_example(example)}>{example.title}</menus.MenuItem>
    }
    if saving.kept_title is some(title) {
      <hr/>
      <menus.MenuItem class="bring-back" on.click={editor.bring_back()}>
        "Bring back “{wording.study_name(title)}”"
      </menus.MenuItem>
    }
  </menus.Menu>
}

fn open_example(example: Example) {
  was_edited = not examples.is_unedited(editor.study)
  editor.replace_study(example.study())
  if was_edited {
    toasts.show("The example replaced your study. Undo brings yours back.")
  }
}

// A box for text that's typed, pasted, dropped as a file or opened from one. `children` are more
// buttons.
import icons { Icon }
import uploads

// The largest grid that the page takes is well under this.
const max_file_bytes = 5_000_000

pub view PasteBox(label: Str, placeholder: Str, edit text: Text, children: view()) {
  var file_problem = ""

  action read(files: List<File>) {
    restart if running

    file = files.first() else return
    contents = if Files.size(file) <= max_file_bytes { await Files.read_text(file) } else { none }
    @file_problem = if contents is none {
      "That file is too large, or isn't plain text."
    } else {
      ""
    }

    if contents is some(loaded) { @text = loaded }
  }

  <uploads.DropZone class="paste-box" on.files={read(value)}>
    <textarea
      aria-label={label}
      placeholder={placeholder}
      spellcheck="false"
      autofocus
      value={edit @text}
      on.input={@file_problem = ""}
    ></textarea>
    <div class="row">
      <uploads.FileButton class="small" multiple={false} on.files={read(value)}>
        <Icon name={icons.folder_open}/>"Open a file"
      </uploads.FileButton>
      children()
      <span class="danger" role="alert">{@file_problem}</span>
    </div>
  </uploads.DropZone>
}

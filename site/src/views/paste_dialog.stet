// The frame of "Paste a tree" and "Paste a table": a box for text, and what would come of using it.
import scan
import widgets/dialog
import ./dialogs
import ./paste_box { PasteBox }

// What comes of reading the text. A mistake is shown in an excerpt, and a refusal only in words.
pub type Outcome<T> = blank | read(T) | mistaken(scan.ParseError) | refused(Text)

// `noun` is what's pasted, and `label` names its box. `children` are more buttons under that.
pub view PasteDialog<T: Copy + Owned>(
  noun: Str,
  help: Str,
  label: Str,
  placeholder: Str,
  edit text: Text,
  outcome: Outcome<T>,
  preview: view(T),
  children: view(),
  on.use: T,
) {
  fn submit() {
    :read(found) = outcome else return
    on.use(found)
    dialogs.close()
  }

  <dialog.AlertDialog class="paste-dialog" aria-label="Paste a {noun}" on.close={dialogs.close()}>
    <form on.submit={submit()}>
      <h2>"Paste a {noun}"</h2>
      <p class="muted">{help}</p>
      <PasteBox label={label} placeholder={placeholder} text={edit @text}>children()</PasteBox>
      <div class="preview" role="status">
        match outcome {
          :blank => {}
          :read(found) => preview(found)
          :mistaken(mistake) => <Mistake text={@text} mistake={mistake}/>
          :refused(message) => <p class="alert danger">{message}</p>
        }
      </div>
      <footer>
        <button type="button" on.click={dialogs.close()}>"Cancel"</button>
        <button class="primary" disabled={outcome is not :read(_)}>"Use this {noun}"</button>
      </footer>
    </form>
  </dialog.AlertDialog>
}

const excerpt_length = 24

// A tree is often one long line, so this quotes the place as well as numbering it.
view Mistake(text: Str, mistake: scan.ParseError) {
  line = text.lines().get(mistake.line - 1) else ""
  characters = line.chars.list().map(character => "{character}")
  at = min(mistake.column - 1, characters.size)

  <div class="alert danger">
    <div>
      <p>"Line {mistake.line}, column {mistake.column}: {mistake.message}"</p>
      <code>
        {characters[max(at - excerpt_length, 0)..at].join("")}
        <mark>{characters.get(at) else " "}</mark>
        {characters[min(at + 1, characters.size)..min(at + excerpt_length, characters.size)].join(
          ""
        )}
      </code>
    </div>
  </div>
}

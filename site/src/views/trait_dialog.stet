// Adds a trait, or edits the name and the states of one.
import icons { Icon }
import widgets/dialog
import widgets/toasts
import ../rules/drafts { Draft }
import ../rules/state_sets { max_states }
import ../rules/traits { Trait }
import ../state/editor
import ./dialogs

pub view NewTraitDialog() {
  <TraitForm original={Trait("", ["absent", "present"])} is_new={true}/>
}

// The trait is looked up by name each time, since another tab may edit the study meanwhile.
pub view EditTraitDialog(name: Str) {
  if editor.columns.first_where(column => column.name == name) is some(original) {
    // The draft is only good for the states that it was made from.
    <TraitForm key={original.states.join("\n")} original={original} is_new={false}/>
  } else {
    <dialog.AlertDialog aria-label="Edit a trait" on.close={dialogs.close()}>
      <h2>"Edit a trait"</h2>
      <p>"Another tab has renamed or deleted “{name}”."</p>
      <footer><button autofocus on.click={dialogs.close()}>"Close"</button></footer>
    </dialog.AlertDialog>
  }
}

view TraitForm(original: Trait, is_new: Bool) {
  var draft = Draft.of(original)
  var was_submitted = false
  live others = editor.columns.map(column => column.name).filter(name => name != original.name)
  live problem = @draft.problem(@others)
  live lost = original.cells.size - @draft.applied_to(original).cells.size
  heading = if is_new { "Add a trait" } else { "Edit a trait" }

  fn save() {
    @was_submitted = true
    if @problem is not none { return }
    editor.put_column(original.name, @draft.applied_to(original))
    dialogs.close()
  }

  fn delete() {
    toasts.show("“{original.name}” was deleted. Undo brings it back.")
    editor.remove_column(original.name)
    dialogs.close()
  }

  <dialog.AlertDialog aria-label={heading} on.close={dialogs.close()}>
    <form on.submit={save()}>
      <h2>{heading}</h2>
      <label>"Name" <input autofocus placeholder="Wings" value={edit @draft.name}/></label>
      <StateFields draft={edit @draft}/>
      if @lost > 0 {
        <p class="alert warning">"{@lost.with_noun("cell", "cells")} will become unknown."</p>
      }
      if @was_submitted and @problem is some(message) {
        <p class="alert danger" role="alert">{message}</p>
      }
      <footer>
        if not is_new {
          <button type="button" class="ghost danger delete" on.click={delete()}>
            "Delete trait"
          </button>
        }
        <button type="button" on.click={dialogs.close()}>"Cancel"</button>
        <button class="primary">"Save"</button>
      </footer>
    </form>
  </dialog.AlertDialog>
}

view StateFields(edit draft: Draft) {
  fn add_state() {
    @draft.add_state()
    Window.focus("state-{@draft.states.size - 1}")
  }

  <fieldset class="states">
    <legend>"States"</legend>
    for position, state in @draft.states {
      <div class="state">
        <span class="swatch" data-state={position} aria-hidden="true">"{position}"</span>
        <input
          id="state-{position}"
          aria-label="State {position}"
          value={edit @draft.states[position].name}
        />
        <button
          type="button"
          class="ghost icon"
          aria-label="Remove state {position}"
          disabled={@draft.states.size <= 2}
          on.click={@draft.states.retain(other => other.id != state.id)}
        >
          <Icon name={icons.x}/>
        </button>
      </div>
    }
    <button
      type="button"
      class="small"
      disabled={@draft.states.size >= max_states}
      on.click={add_state()}
    >
      <Icon name={icons.plus}/>"Add a state"
    </button>
  </fieldset>
}

// The study that's open, its history, and which of its traits is traced on the tree.
import extra/undo
import ../examples { Example }
import ../rules/studies { Study }
import ../rules/traits { Trait }
import ../rules/trees { Tree }
import ./motion
import ./painting
import ./saving
import ./spotlight
import ./swapping

pub var study: Study = saving.load() else Example.animals.study()
pub var selected: Size = 0

// Each step is a whole copy of the study.
var history = undo.History<Study>.new(max_steps: 200)

// Whether the latest step was a change to the title, which more typing will add to.
var is_retitling = false

pub live species = @study.tree.species()
pub live can_undo = @history.can_undo()
pub live can_redo = @history.can_redo()

pub fn select(column: Size) {
  if column == @selected { return }
  @selected = column
  spotlight.follow_selection(column)
}

// Every edit but the title's comes through here, and is one step to undo.
pub fn change_to(take next: Study) {
  if next == @study { return }
  before = copy @study.tree
  @history.record(replace(edit @study, next))
  after_edit(before)
}

// This is called for each key, since a field doesn't say when it's about to be removed or reloaded.
pub fn retitle(title: Str) {
  if not @is_retitling { @history.record(copy @study) }
  @is_retitling = true
  @study.title = title
  saving.save(@study)
}

pub fn open(take next: Study) {
  change_to(next)
  select(0)
}

// Puts a trait in place of the one with this name, or else at the end, and selects it.
pub fn put_column(former_name: Str?, take column: Trait) {
  var next = copy @study
  position = next.columns.find_where(other => other.name == former_name) else next.columns.size
  if position == next.columns.size {
    next.columns.push(column)
  } else {
    next.columns[position] = column
  }

  change_to(next)
  select(position)
}

pub fn remove_column(name: Str) {
  change_to(Study { ..@study, columns: @study.columns.filter(column => column.name != name) })
}

pub fn step_back() {
  before = copy @study.tree
  if @history.undo(edit @study) { after_edit(before) }
}

pub fn step_forward() {
  before = copy @study.tree
  if @history.redo(edit @study) { after_edit(before) }
}

// Undo would erase the other tab's work, so the history starts over.
pub fn follow_other_tab() {
  before = replace(edit @study, saving.load() else return)
  @history.clear()
  follow_study(before.tree)
}

fn after_edit(before: Tree) {
  saving.save(@study)
  follow_study(before)
}

// Lets go of everything that pointed into the study as it was, and works it out afresh.
fn follow_study(before: Tree) {
  @selected = min(@selected, max(@study.columns.size - 1, 0))
  @is_retitling = false
  painting.cancel()
  spotlight.clear()
  motion.slide_from(before)
  swapping.search_again()
}

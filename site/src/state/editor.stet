// The study that's open, its history, and which of its traits is traced on the tree.
import extra/undo
import ../examples { Example }
import ../rules/studies { Study }
import ../rules/traits { Trait }
import ../rules/trees { Tree }
import ./motion
import ./painting
import ./saving
import ./scrolling
import ./spotlight
import ./swapping

pub var study: Study = saving.load() else Example.animals.study()
pub var selected: Size = 0

// Whether it was "Bring back" that led to the study as it is now.
var was_brought_back = false

// Each step is a whole copy of the study.
data Step { study: Study, was_brought_back: Bool = false }

var history = undo.History<Step>.new(max_steps: 200)

// Whether the latest step was a change to the title, which more typing will add to.
var is_retitling = false

pub live species = @study.tree.species()
pub live can_undo = @history.can_undo()
pub live can_redo = @history.can_redo()

pub fn select(column: Size) {
  if column == @selected { return }
  @selected = column
  spotlight.follow_selection(column)
}

// Every edit but the title's comes through here, and is one step to undo.
pub fn change_to(take next: Study) {
  if next == @study { return }
  before = copy @study.tree
  @history.record(go_to(Step { study: next }))
  after_edit(before)
}

// This is called for each key, since a field doesn't say when it's about to be removed or reloaded.
pub fn retitle(title: Str) {
  if not @is_retitling { @history.record(go_to(Step { study: @study })) }

  @is_retitling = true
  @study.title = title
  saving.save(@study)
}

pub fn open(take next: Study) {
  change_to(next)
  select(0)
}

// Opens another study, and keeps this one to be brought back.
pub fn replace_study(take next: Study) {
  if next != @study { saving.keep(@study) }
  open(next)
}

pub fn use_tree(tree: Tree) {
  if @study.turnover(tree) is none {
    replace_study(Study.blank(tree))
  } else {
    change_to(@study.with_tree(tree))
  }
}

pub fn bring_back() {
  kept = saving.load_kept() else return
  if kept == @study { return }
  replace_study(kept)
  @was_brought_back = true
}

// Puts a trait in place of the one with this name, or else at the end, and selects it.
pub fn put_column(former_name: Str?, take column: Trait) {
  var next = copy @study
  position = next.columns.find_where(other => other.name == former_name) else next.columns.size
  if position == next.columns.size {
    next.columns.push(column)
  } else {
    next.columns[position] = column
  }

  change_to(next)
  select(position)
}

pub fn remove_column(name: Str) {
  change_to(Study { ..@study, columns: @study.columns.filter(column => column.name != name) })
}

pub fn step_back() {
  var step = Step { study: @study, was_brought_back: @was_brought_back }
  if @history.undo(edit step) { revisit(step, is_trade: @was_brought_back) }
}

pub fn step_forward() {
  var step = Step { study: @study, was_brought_back: @was_brought_back }
  if @history.redo(edit step) { revisit(step, is_trade: step.was_brought_back) }
}

// "Bring back" trades the open study for the kept one. To undo or redo it trades them again, or
// else both would be the same study, and a reload would lose the other.
fn revisit(step: Step, is_trade: Bool) {
  if is_trade and saving.is_kept(step.study) { saving.keep(@study) }
  after_edit(go_to(step).study.tree)
}

// Returns the step that was left.
fn go_to(take step: Step) -> Step {
  Step {
    was_brought_back: replace(edit @was_brought_back, step.was_brought_back),
    study: replace(edit @study, step.study),
  }
}

// Undo would erase the other tab's work, so the history starts over.
pub fn follow_other_tab() {
  before = go_to(Step { study: saving.load() else return })
  @history.clear()
  follow_study(before.study.tree)
}

fn after_edit(before: Tree) {
  saving.save(@study)
  follow_study(before)
}

// Lets go of everything that pointed into the study as it was, and works it out afresh.
fn follow_study(before: Tree) {
  @selected = min(@selected, max(@study.columns.size - 1, 0))
  @is_retitling = false
  painting.cancel()
  spotlight.clear()
  if before != @study.tree { scrolling.release() }
  motion.slide_from(before)
  swapping.search_again()
}

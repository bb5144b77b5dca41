// The study that's open, its history, and which of its traits is traced on the tree.
import extra/undo
import ../examples { Example }
import ../rules/studies { Study }
import ../rules/traits { Trait }
import ../rules/trees { Tree }
import ./motion
import ./presses
import ./saving
import ./spotlight
import ./swapping

// A whole copy of the study, and whether it was "Bring back" that led to it.
data Step { study: Study, was_brought_back: Bool = false }

var current = Step { study: saving.load() else Example.animals.study() }
var history = undo.History<Step>.new(max_steps: 200)

// Whether the latest step was a change to the title, which more typing will add to.
var is_retitling = false

pub var selected: Size = 0

pub live study: Study = @current.study

// Whatever reads `study` is worked out again at each key of the title. So read just the part that
// you need.
pub live title: Text = @current.study.title
pub live tree: Tree = @current.study.tree
pub live columns: List<Trait> = @current.study.columns

pub live species = @tree.species()
pub live can_undo = @history.can_undo()
pub live can_redo = @history.can_redo()

pub fn select(column: Size) {
  if column == @selected { return }
  @selected = column
  spotlight.follow_selection(column)
}

pub fn change_to(take next: Study) { take_step(Step { study: next }) }

// Every edit but the title's comes through here, and is one step to undo.
fn take_step(take next: Step) {
  if next.study == @study { return }
  before = copy @tree
  @history.record(replace(edit @current, next))
  after_edit(before)
}

// This is called for each key, since a field doesn't say when it's about to be removed or reloaded.
// The first key starts a step, and the others add to it.
pub fn retitle(title: Str) {
  left = replace(edit @current, Step { study: Study { ..@study, title } })
  if not @is_retitling { @history.record(left) }
  @is_retitling = true
  saving.save(@study)
}

pub fn open(take next: Study) {
  change_to(next)
  select(0)
}

// Opens another study, and keeps this one to be brought back.
pub fn replace_study(take next: Study, was_brought_back: Bool = false) {
  if next != @study { saving.keep(@study) }
  take_step(Step { study: next, was_brought_back })
  select(0)
}

pub fn use_tree(tree: Tree) {
  if @study.turnover(tree) is none {
    replace_study(Study.blank(tree))
  } else {
    change_to(@study.with_tree(tree))
  }
}

pub fn bring_back() {
  kept = saving.load_kept() else return
  if kept != @study { replace_study(kept, was_brought_back: true) }
}

// Puts a trait in place of the one with this name, or else at the end, and selects it.
pub fn put_column(former_name: Str?, take column: Trait) {
  var next = copy @study
  position = next.columns.find_where(other => other.name == former_name) else next.columns.size
  if position == next.columns.size {
    next.columns.push(column)
  } else {
    next.columns[position] = column
  }

  change_to(next)
  select(position)
}

pub fn remove_column(name: Str) {
  change_to(Study { ..@study, columns: @columns.filter(column => column.name != name) })
}

pub fn step_back() {
  left = copy @current
  if @history.undo(edit @current) { after_revisit(left.study, is_trade: left.was_brought_back) }
}

pub fn step_forward() {
  left = copy @current
  if @history.redo(edit @current) {
    after_revisit(left.study, is_trade: @current.was_brought_back)
  }
}

// "Bring back" trades the open study for the kept one. To undo or redo it trades them again, or
// else both would be the same study, and a reload would lose the other.
fn after_revisit(left: Study, is_trade: Bool) {
  if is_trade and saving.is_kept(@study) { saving.keep(left) }
  after_edit(left.tree)
}

// Undo would erase the other tab's work, so the history starts over.
pub fn follow_other_tab() {
  before = replace(edit @current, Step { study: saving.load() else return })
  @history.clear()
  follow_study(before.study.tree)
}

fn after_edit(before: Tree) {
  saving.save(@study)
  follow_study(before)
}

// Lets go of everything that pointed into the study as it was, and works it out afresh.
fn follow_study(before: Tree) {
  @selected = min(@selected, max(@columns.size - 1, 0))
  @is_retitling = false
  presses.cancel()
  spotlight.clear()
  if before != @tree { presses.release_scroll_room() }
  motion.slide_from(before)
  swapping.search_again()
}

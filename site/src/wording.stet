// How the page puts the rules' answers into words.
import ./rules/names
import ./rules/origins { Origins, Verdict }
import ./rules/spellings { looks_like_list }
import ./rules/state_sets { State, StateSet, max_states }
import ./rules/traits { Trait }
import ./rules/trees { Tree }

// Joins items as in "a, b or c".
pub fn listed(items: [Text], conjunction: Str) -> Text {
  if items.size < 2 { return items.join("") }
  "{items[..items.size - 1].join(", ")} {conjunction} {items[items.size - 1]}"
}

pub fn study_name(title: Str) -> Text {
  name = names.tidy(title)
  if name.is_empty() { "Untitled" } else { name }
}

// Names up to three species, or else the first and how many more there are.
pub fn group_name(species: [Text], separator: Str) -> Text {
  if species.size <= 3 { species.join(separator) } else { "{species[0]} + {species.size - 1} more" }
}

// Names a branch by the species at its tips.
pub fn branch_name(tree: Tree, node: Size) -> Text { group_name(tree.species_under(node), " + ") }

// Names every branch on one side of a swap, since two swaps may differ in just the last.
pub fn side_name(tree: Tree, nodes: [Size]) -> Text {
  listed(nodes.map(node => branch_name(tree, node)), "and")
}

pub fn node_name(tree: Tree, node: Size) -> Text {
  if node == 0 { return "The root" }
  tree.nodes[node].species else "Ancestor of {branch_name(tree, node)}"
}

pub fn state_name(column: Trait, state: State?) -> Text {
  column.states[state else return "unknown"]
}

pub fn cell_name(column: Trait, cell: StateSet) -> Text {
  if cell.is_several() {
    either_state(column, cell.list())
  } else {
    state_name(column, cell.only())
  }
}

// Beside other states, a name such as "absent or reduced" needs quotes to be read as one.
pub fn either_state(column: Trait, states: [State]) -> Text {
  spellings: List<Text> = states.map(state => {
    name = column.states[state]
    if states.size > 1 and looks_like_list(name) { "“{name}”" } else { name }
  })

  listed(spellings, "or")
}

// The one character that stands for a state in the grid. That's its position, unless the states'
// names are single characters already, as DNA's are, or a position could be taken for a name. Then
// a single character stands for itself, and a longer name gets a letter.
pub fn symbol(column: Trait, state: State?) -> Text {
  known = state else return "?"
  if not column.states.all(is_single) and not has_misplaced_number(column) { return "{known}" }
  if is_single(column.states[known]) { return column.states[known] }
  free = letters.filter(letter => not column.states.any(name => name.lower_ascii() == letter))
  free[column.states[..known].count(name => not is_single(name))]
}

// There are as many as a trait can have states.
const letters: List<Text> = List.filled_by(max_states, place => "{Char(u8('a' + place))}")

fn is_single(name: Str) -> Bool { name.char_count() == 1 }

fn has_misplaced_number(column: Trait) -> Bool {
  for position, name in column.states {
    if name.to_float() is not none and name != "{position}" { return true }
  }

  false
}

expect listed(["a"], "or") == "a"
expect listed(["a", "b", "c"], "or") == "a, b or c"

pub fn changes(count: Int) -> Text { count.with_noun("change", "changes") }

// A few words on what a trait says about the tree.
pub fn headline(column: Trait, verdict: Verdict) -> Text {
  phrase: Text = match verdict {
    :constant => "no change needed"
    :fits => "fits the tree"
    :convergent(states) => repeated(column, states)
    :reversed => "went back to the ancestral state"
    :unclear(states) => in_doubt(states.map(origins => column.states[origins.state]))
    :improvable => "another tree needs fewer changes"
  }

  if phrase.starts_with("“") { phrase } else { phrase[..1].upper_ascii() + phrase[1..] }
}

// After a named state, a bare "was lost" would be said of that state. So all are named, or none is.
fn repeated(column: Trait, states: [Origins]) -> Text {
  are_named = states.any(origins => column.states[origins.state] is not "present" | "absent")
  listed(
    states.map(origins => "{arose(column.states[origins.state], are_named)} {times(origins)}"),
    "and",
  )
}

table arose(state: Str, is_named: Bool) -> Text {
  "present" | false => "arose"
  "absent"  | false => "was lost"
  _         | _     => "“{state}” arose"
}

// Each of these states may have arisen more than once.
fn in_doubt(states: [Text]) -> Text {
  if states is [only] { return "{may_have_arisen(only)} more than once" }
  if states.map(state => state.lower_ascii()).sorted() == ["absent", "present"] {
    return "may have been lost more than once, or arisen more than once"
  }

  "{listed(states.map(state => "“{state}”"), "or")} may have arisen more than once"
}

table may_have_arisen(state: Str) -> Text {
  "present" => "may have arisen"
  "absent"  => "may have been lost"
  else      => "“{state}” may have arisen"
}

fn times(origins: Origins) -> Text {
  count = if origins.least == 2 { "twice" } else { "{origins.least} times" }
  if origins.least == origins.most { count } else { "at least {count}" }
}

pub fn explanation(column: Trait, verdict: Verdict) -> Str {
  match verdict {
    :constant => "No two species are known to differ. Paint some cells to give the trait a history."
    :fits => "Each state appears just once, and is inherited from there. No tree could do better."
    :convergent(_) => "Every shortest history has separate origins. On this tree, the likeness doesn't all come from one ancestor."
    :reversed =>
      "In every shortest history, a lineage left the root's state and later returned to it."
    // With a choice of states in some cell, a shortest history may repeat none.
    :unclear(_) if column.has_cell_of_several() =>
      "Equally short histories tell this in different ways, and another tree needs fewer changes."
    :unclear(_) => "Some state has to appear more than once, but equally short histories tell that in different ways."
    :improvable =>
      "On another tree, the cells of several states could be explained with fewer states in all."
  }
}

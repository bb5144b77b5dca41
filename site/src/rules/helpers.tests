// Small trees and traits for the rules' tests, and a slow model that tries every history.
import csv
import ./grid_csv
import ./newick
import ./parsimony
import ./spreadsheet
import ./state_sets { State, StateSet }
import ./studies { Study }
import ./traits { Trait }
import ./trees { Tree }

pub fn tree_of(text: Str) -> Tree {
  newick.parse(text) catch e { panic("the test's tree can't be read: {e}") }
}

pub fn species_name(number: Int) -> Text { "{Char(u8('A' + number))}" }

pub const six_species = "(((A,B),(C,D)),(E,F));"

pub fn study_of(newick: Str) -> Study { Study.blank(tree_of(newick)) }

pub fn study_with(column: Trait, newick: Str = six_species) -> Study {
  Study { ..study_of(newick), columns: [column] }
}

// The deepest tree of this many species, which are named s1, s2 and so on.
pub fn ladder(count: Int) -> Text {
  var text = "s1"
  for number in 2..=count { text = "({text},s{number})" }
  text
}

// A table of one trait, X, with these cells from A downward.
pub fn table_with(cells: [Text], separator: csv.Separator = '\t') -> Text {
  var writer = csv.Writer.for_people(separator)
  writer.write_row(["Species", "X"])
  for row, cell in cells { writer.write_row([species_name(row), cell]) }
  writer.take_text()
}

// Grows a tree of `count` species, named A, B, C and so on, by joining two or three branches at a
// time. Every shape with forks of two or three comes from some `choices`.
pub fn grown_tree(count: Int, choices: [u8]) -> Tree {
  var branches = List.filled_by(count, number => species_name(number))
  var turn = 0
  while branches.size > 1 {
    width = if (choices.get(turn) else 0) % 4 == 3 { min(3, branches.size) } else { 2 }
    var joined = List<Text>()
    for step in 1..=width {
      joined.push(branches.remove(Int(choices.get(turn + step) else 0) % branches.size))
    }

    branches.push("({joined.join(",")})")
    turn += width + 1
  }

  tree_of(branches[0])
}

// Makes a trait from a cell for each of A, B, C and so on, as in "01?1" or "0(12)?1".
pub fn trait_of(cells: Str, state_count: Int = 2) -> Trait {
  var column = Trait("Trait", List.filled_by(state_count, state => "state {state}"))
  var number = 0, is_inside = false
  for mark in cells.bytes {
    species = species_name(number)
    if mark is '(' | ')' { is_inside = mark == '(' }
    if mark.is_digit() {
      column.set_cell(species, column.cell_of(species).union(StateSet.just(State(mark - '0'))))
    }

    if not is_inside { number += 1 }
  }

  column
}

pub type Cell = zero | one | two | unknown

pub fn spelled(cells: [Cell]) -> Text {
  cells.map(cell => if cell == :unknown { "?" } else { "{Int(cell)}" }).join("")
}

// A cell of any kind, for a trait of three states.
pub table AnyCell | spelling: Str {
  zero            | "0"
  one             | "1"
  two             | "2"
  unknown         | "?"
  zero_or_one     | "(01)"
  zero_or_two     | "(02)"
  one_or_two      | "(12)"
  all_three       | "(012)"
}

pub fn trait_with(cells: [AnyCell]) -> Trait {
  trait_of(cells.map(cell => Text(cell.spelling)).join(""), state_count: 3)
}

pub fn count_changes(tree: Tree, history: [State]) -> Int {
  var count = 0
  for node in 1..tree.size() {
    if history[node] != history[tree.parents[node]] { count += 1 }
  }

  count
}

pub fn shortest_by_trying_all(tree: Tree, column: Trait) -> List<List<State>> {
  var histories: List<List<State>> = [[]]
  for node in tree.nodes {
    var longer = List<List<State>>()
    known = column.cell_of(node.species else "").list()
    for state in 0..column.states.size {
      if not known.is_empty() and not known.has(state) { continue }
      for history in histories { longer.push(history + [state]) }
    }

    histories = longer
  }

  least = histories.map(history => count_changes(tree, history)).min()
  histories.filter(history => count_changes(tree, history) == least)
}

// How these species are divided from the tree's others, as the side that has A.
pub fn split_off(tree: Tree, species: [Text]) -> Text {
  tree.species().filter(name => species.has(name) == species.has("A")).sorted().join("")
}

// The ways in which a tree's inner branches divide its species, which don't depend on the root.
pub fn splits(tree: Tree) -> List<Text> {
  var found = Set<Text>()
  for node in 1..tree.size() {
    side = split_off(tree, tree.species_under(node))
    if 2 <= side.size <= tree.species().size - 2 { found.add(side) }
  }

  found.into_list().sorted()
}

// The nodes that are one branch away, whichever way it points.
pub fn adjacent(tree: Tree, node: Size) -> List<Size> {
  if node == 0 { tree.children(0) } else { tree.children(node) + [tree.parents[node]] }
}

// The Newick for all that's reached by going to `node`, and never back to `from`.
pub fn beyond(tree: Tree, from: Size?, node: Size) -> Text {
  if tree.nodes[node].species is some(species) { return species }
  onward = adjacent(tree, node).filter(next => next != from)
  "({onward.map(next => beyond(tree, node, next)).join(",")})"
}

// The same unrooted tree, with its root at each fork and on each branch.
pub fn rootings(tree: Tree) -> List<Tree> {
  var found = List<Tree>()
  for node in 0..tree.size() {
    if tree.nodes[node].species is none { found.push(tree_of(beyond(tree, none, node))) }
    if node == 0 { continue }
    parent = tree.parents[node]
    found.push(tree_of("({beyond(tree, parent, node)},{beyond(tree, node, parent)})"))
  }

  found
}

// Every way to join these branches two at a time. Some shapes come more than once.
pub fn joinings(branches: [Text]) -> List<Text> {
  if branches.size <= 3 { return ["({branches.join(",")})"] }
  var all = List<Text>()
  for later in 1..branches.size {
    for earlier in 0..later {
      var rest: List<Text> = branches
      rest[earlier] = "({branches[earlier]},{branches[later]})"
      _ = rest.remove(later)
      all.append(joinings(rest))
    }
  }

  all
}

// The names of each species' states, from the top of the tree, whatever order the trait has them
// in.
pub fn sorted_cells(study: Study, column: Trait) -> List<List<Text>> {
  study.tree.species()
    .map(species => column.cell_of(species).list().map(state => column.states[state]).sorted())
}

// A trait's name, its states, its cells from the top of the tree and its changes, as in
// "Color (red, blue): red red/blue blue ?: 1".
pub fn described(tree: Tree, column: Trait) -> Text {
  cells = tree.species()
    .map(name => column.cell_of(name).list().map(state => column.states[state]).join("/"))
    .map(cell => if cell.is_empty() { "?" } else { cell })
  changes = parsimony.fewest_changes(tree, column)
  "{column.name} ({column.states.join(", ")}): {cells.join(" ")}: {changes}"
}

pub const published = """
  #NEXUS
  [A made-up study; it's small]
  begin data;
    dimensions ntax=5 nchar=4;
    format symbols="0 1 2" missing=? gap=-;
    charstatelabels 1 Leaf_shape / round oval narrow,
      2 Petals / 'absent or reduced' large, 4 Fruit / dry unknown;
    matrix
      Acer_rubrum       0000
      'Bellis perennis' \{12}10?
      Carex             00 [checked] 11
      Draba             11(01)-
      Erica             0010
    ;
  end;
  begin assumptions; typeset * paper = ord: 1; end;
  begin trees;
    translate 1 Acer_rubrum, 2 'Bellis perennis', 3 Carex, 4 Draba, 5 Erica;
    tree one = [&R] (((1:0.1,2:0.2),(3,4)),5);
    tree two = (1,(2,(3,(4,5))));
  end;
  """

// That file without the block that has this name.
pub fn published_without(block: Str) -> Text {
  (before, rest) = published.cut_text("begin {block};")
  before + (rest?.cut_text("end;").1 else panic("the file has that block"))
}

// For each state that some species has, the rows that have it. The counts depend on nothing else.
pub fn likeness(study: Study, column: Trait) -> List<List<Text>> {
  List
    .filled_by(
      column.states.size,
      state => study.tree.species().filter(species => column.cell_of(species).has(state)),
    )
    .filter(having => not having.is_empty())
    .sorted()
}

// The study's traits, once its grid has been exported and read as a table.
pub fn pasted_back(study: Study) -> List<Trait> {
  (spreadsheet.read(grid_csv.write(study), study) catch e { panic("{e.message}") }).columns
}

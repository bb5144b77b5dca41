// A study is the whole document: a tree, and the grid of traits beside it.
import ./names
import ./state_sets { State, StateSet, max_states }
import ./traits { Trait }
import ./trees { Tree }

// Each edit compares every pair of traits, which takes a noticeable moment at this many.
pub const max_traits = 200

pub data Study { title: Text, tree: Tree, columns: List<Trait> }

// One state painted down a column, from one row to another in either order. None is unknown.
// `is_added` keeps the states that each cell has already.
pub data Stroke { column: Size, start: Size, end: Size, state: State?, is_added: Bool = false }

pub fn Stroke.over(self, cell: StateSet) -> StateSet {
  require (@state else 0) < max_states
  claim every state: State {
    result.has(state) == (@state == state or (@is_added and cell.has(state)))
  }

  if @is_added { cell.union(StateSet.just(@state)) } else { StateSet.just(@state) }
}

pub fn Study.paint(edit self, stroke: Stroke) {
  require stroke.column < @columns.size and max(stroke.start, stroke.end) < @tree.species().size
  claim identical(self, Study { ..old self, columns: @columns })
    and @columns.size == old @columns.size
  claim every other in 0..@columns.size {
    other == stroke.column or identical(@columns[other], (old @columns)[other])
  }

  claim @columns[stroke.column].name == (old @columns)[stroke.column].name
    and @columns[stroke.column].states == (old @columns)[stroke.column].states

  // The stroke's rows get its state, alone or beside their own, and no other cell changes.
  spec stroked =
    (old @tree).species()[min(stroke.start, stroke.end)..=max(stroke.start, stroke.end)]
  claim every species: Text {
    @columns[stroke.column].cell_of(species)
      == if stroked.has(species) {
        stroke.over((old @columns)[stroke.column].cell_of(species))
      } else {
        (old @columns)[stroke.column].cell_of(species)
      }
  }

  rows = @tree.species()[min(stroke.start, stroke.end)..=max(stroke.start, stroke.end)]
  edit column = @columns[stroke.column]
  spec before = column
  for row, species in rows {
    invariant every other: Text {
      column.cell_of(other)
        == if rows[..row].has(other) {
          stroke.over(before.cell_of(other))
        } else {
          before.cell_of(other)
        }
    }

    column.set_cell(species, stroke.over(column.cell_of(species)))
  }
}

// A study with one trait, which is ready to paint.
pub fn Study.blank(tree: Tree) -> Study {
  claim identical(result.tree, tree)

  Study { title: "My tree", tree, columns: [Trait("Trait 1", ["absent", "present"])] }
}

pub fn Study.has_known_cell(self) -> Bool { @columns.any(column => not column.cells.is_empty()) }

// For each of `wanted` that's a species in this study, its name here, which may be spelled a little
// differently.
pub fn Study.matches(self, wanted: [Text]) -> Map<Text, Text> {
  by_key = Map.of(@tree.species(), species => (names.key_of(species), species))
  var found = Map<Text, Text>()
  for name in wanted {
    if by_key.get(names.key_of(name)) is some(species) { found[name] = species }
  }

  found
}

// The species that a new tree brings to a study, and those that it leaves out.
pub data Turnover { added: List<Text>, dropped: List<Text> }

// It's none if no species stays. The old traits would then be no use, so the tree starts a new
// study.
pub fn Study.turnover(self, tree: Tree) -> Turnover? {
  claim (result is none) == @matches(tree.species()).is_empty()

  species = tree.species()
  staying = @matches(species)
  if staying.is_empty() { return none }
  kept = Set.of(staying.values())
  Turnover {
    added: species.filter(name => not staying.has(name)),
    dropped: @tree.species().filter(name => not kept.has(name)),
  }
}

// Species that stay keep their cells, and new ones are unknown.
pub fn Study.with_tree(self, tree: Tree) -> Study {
  claim identical(result.tree, tree)
  claim result.title == @title
    and result.columns.size == @columns.size
    and every position in 0..@columns.size {
      @columns[position].is_carried(@matches(tree.species()), result.columns[position])
    }

  staying = @matches(tree.species())
  Study { title: @title, tree, columns: @columns.map(column => column.carried_to(staying)) }
}

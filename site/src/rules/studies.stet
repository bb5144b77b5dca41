// A study is the whole document: a tree, and the grid of traits beside it.
import ./traits { State, Trait }
import ./trees { Tree }

pub data Study { title: Text, tree: Tree, columns: List<Trait> }

// One state painted down a column, from one row to another in either order. None is unknown.
pub data Stroke { column: Size, start: Size, end: Size, state: State? }

pub fn Study.paint(edit self, stroke: Stroke) {
  rows = @tree.species()[min(stroke.start, stroke.end)..=max(stroke.start, stroke.end)]
  for species in rows { @columns[stroke.column].paint(species, stroke.state) }
}

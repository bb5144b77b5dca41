// A study is the whole document: a tree, and the grid of traits beside it.
import ./traits { Trait }
import ./trees { Tree }

pub data Study { title: Text, tree: Tree, columns: List<Trait> }

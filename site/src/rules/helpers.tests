// Small trees for the rules' tests.
import ./newick
import ./trees { Tree }

pub fn tree_of(text: Str) -> Tree {
  newick.parse(text) catch e { panic("the test's tree can't be read: {e}") }
}

pub fn species_name(number: Int) -> Text { "{Char(u8('A' + number))}" }

// Grows a tree of `count` species, named A, B, C and so on, by joining two or three branches at a
// time. Every shape with forks of two or three comes from some `choices`.
pub fn grown_tree(count: Int, choices: [u8]) -> Tree {
  var branches = List.filled_by(count, number => species_name(number))
  var turn = 0
  while branches.size > 1 {
    width = if (choices.get(turn) else 0) % 4 == 3 { min(3, branches.size) } else { 2 }
    var joined = List<Text>()
    for step in 1..=width {
      joined.push(branches.remove(Int(choices.get(turn + step) else 0) % branches.size))
    }

    branches.push("({joined.join(",")})")
    turn += width + 1
  }

  tree_of(branches[0])
}

// Takes a tree, a grid or both from a NEXUS file.
import scan
import ../names
import ../newick
import ../readings { Reading, Refusal, too_many_states }
import ../state_sets { StateSet, max_states }
import ../studies { Study }
import ../traits { Trait }
import ../trees { Tree }
import ./blocks { Block, Command, blocks_in, is_nexus }
import ./formats { Format }
import ./labels { Labels, labels_of }
import ./rows { Row, rows_of }

// `grid` is the file's matrix on that tree, if it has one. `notes` say what was left out.
pub data Contents { tree: Tree, grid: Reading? = none, notes: List<Text> = [] }

pub fn read_tree(text: Str) -> Contents fails Refusal {
  require is_nexus(text)

  all = blocks_in(text)
  holders = all.filter(block => block.name == "trees" and block.commands.any(is_tree))
  block = holders.first() else fail Refusal {
    message: "This file has no tree. If it has a matrix, give it to “Paste a table”.",
  }

  tree = first_tree(text, block)
  Contents {
    tree,
    grid: grid_in(all, Study.blank(tree)),
    notes: first_of(holders.sum(holder => holder.commands.count(is_tree)), "trees"),
  }
}

pub fn read_grid(text: Str, study: Study) -> Reading fails Refusal {
  require is_nexus(text)

  grid_in(blocks_in(text), study) else fail Refusal {
    message: "This file has no matrix. If it has a tree, give it to “Paste a tree”.",
  }
}

fn is_tree(command: Command) -> Bool { command.name is "tree" | "utree" }

fn first_of(count: Int, things: Str) -> List<Text> {
  if count > 1 { ["The first of {count.with_commas()} {things} is used."] } else { [] }
}

fn first_tree(text: Str, block: Block) -> Tree fails Refusal {
  command = block.commands.first_where(is_tree) else panic("the block has a tree")
  var input = scan.new(command.body)

  // A star marks the default tree, and then comes its name.
  _ = blocks.eat_mark(edit input, "*")
  while blocks.read_word(edit input, enders: "=") is not none {}
  if not input.eat("=") {
    fail blocks.refusal_at(text, command.start, "A tree needs a “=” after its name.")
  }

  full_names = translations(block)
  newick.parse_translated(input.rest, full_names) catch mistake {
    fail blocks.refusal_at(text, command.start + input.offset() + mistake.offset, mistake.message)
  }
}

fn translations(block: Block) -> Map<Text, Text> fails Refusal {
  var full_names = Map<Text, Text>()
  for body in block.bodies_of("translate") {
    var input = scan.new(body)
    while not input.is_at_end() {
      words = blocks.read_names(edit input)
      label = words.first() else continue
      if words.size != 2 or full_names.has(names.key_of(label)) {
        fail Refusal { message: "TRANSLATE has to give “{label}” just one name, and then a comma." }
      }

      full_names[names.key_of(label)] = words[1]
    }
  }

  full_names
}

// This is none if the file has no matrix.
fn grid_in(all: [Block], study: Study) -> Reading? fails Refusal {
  holders = all.filter(
    block => block.name is "data" | "characters"
      and block.commands.any(command => command.name == "matrix")
  )
  block = try holders.first()
  format = Format.of(block)
  rows = rows_of(block, format)
  listed = rows.map(row => row.species)
  in_tree = study.matches(listed)
  if in_tree.is_empty() {
    fail Refusal { message: "No species in the matrix is in the tree." }
  }

  used = rows.filter_map(row => Row { ..row, species: try in_tree.get(row.species) })
  var columns = List<Trait>()
  for position, labels in labels_of(block, rows[0].cells.size) {
    columns.push(column_of(used, position, labels, format.symbols))
  }

  var notes = first_of(holders.size, "matrices")
  notes.push("Traits are counted unordered and unweighted, whatever the file says.")
  Reading { ..Reading(columns, listed, study), notes }
}

fn column_of(rows: [Row], position: Size, labels: Labels, symbols: [Text]) -> Trait fails Refusal {
  name = labels.trait_name(position)
  places = labels.places(rows.flat_map(row => row.cells[position]))
  if places.size > max_states { fail too_many_states(name, places.size) }

  var column = Trait(name, labels.state_names(places, symbols))
  for row in rows {
    states: List<Size> =
      row.cells[position].map(place => places.find(place) else panic("it's a used symbol"))
    column.set_cell(row.species, StateSet.of(states))
  }

  column
}

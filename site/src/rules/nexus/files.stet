// Takes a tree from a NEXUS file.
import scan
import ../names
import ../newick
import ../spreadsheet { Refusal }
import ../trees { Tree }
import ./blocks { Block, Command, blocks_in }

// `notes` say what was left out.
pub data Contents { tree: Tree, notes: List<Text> = [] }

pub fn read_tree(text: Str) -> Contents fails Refusal {
  holders = blocks_in(text).filter(block => block.name == "trees" and block.commands.any(is_tree))
  block = holders.first() else fail Refusal {
    message: "This file has no tree. If it has a matrix, give it to “Paste a table”.",
  }

  Contents {
    tree: first_tree(text, block),
    notes: first_of(holders.sum(holder => holder.commands.count(is_tree)), "trees"),
  }
}

fn is_tree(command: Command) -> Bool { command.name is "tree" | "utree" }

fn first_of(count: Int, things: Str) -> List<Text> {
  if count > 1 { ["The first of {count.with_commas()} {things} is used."] } else { [] }
}

fn first_tree(text: Str, block: Block) -> Tree fails Refusal {
  command = block.commands.first_where(is_tree) else panic("the block has a tree")
  var input = scan.new(command.body)

  // A star marks the default tree, and then comes its name.
  _ = blocks.eat_mark(edit input, "*")
  while blocks.read_word(edit input, enders: "=") is not none {}
  if not input.eat("=") {
    fail blocks.refusal_at(text, command.start, "A tree needs a “=” after its name.")
  }

  full_names = translations(block)
  newick.parse_translated(input.rest, full_names) catch mistake {
    fail blocks.refusal_at(text, command.start + input.offset() + mistake.offset, mistake.message)
  }
}

fn translations(block: Block) -> Map<Text, Text> fails Refusal {
  var full_names = Map<Text, Text>()
  for body in block.bodies_of("translate") {
    var input = scan.new(body)
    while not input.is_at_end() {
      words = blocks.read_names(edit input)
      label = words.first() else continue
      if words.size != 2 or full_names.has(names.key_of(label)) {
        fail Refusal { message: "TRANSLATE has to give “{label}” just one name, and then a comma." }
      }

      full_names[names.key_of(label)] = words[1]
    }
  }

  full_names
}

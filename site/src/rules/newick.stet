// Reads and writes Newick, the usual text for a tree, as in "((Bat,Whale),Eagle);".
import scan
import ./names
import ./quoting { read_quoted }
import ./trees { Node, Tree }

// Every edit recounts the whole grid, and beyond this many rows the page would feel slow.
pub const max_species = 500

const name_enders = ascii_set("()[]:;,\r\n")
const length_characters = ascii_set("0123456789.eE+-")
const needing_quotes = ascii_set(`()[]'":;,_`)

type Reader {
  input: scan.Scanner,
  quotes: AsciiSet,
  full_names: Map<Text, Text>,
  seen: Set<Text> = Set(),
}

// Branch lengths, comments and the labels of ancestors are read and left out.
pub fn parse(text: Str) -> Tree fails scan.ParseError { parse_translated(text, Map()) }

// A tip whose label's key is in `full_names` gets the name that's there.
pub fn parse_translated(text: Str, full_names: Map<Text, Text>) -> Tree fails scan.ParseError {
  parse_with(text, ascii_set(`'"`), full_names)
}

// Reads what any version of `write` gave. Earlier ones left a name such as "A" bare, with its
// double quotes as a part of it.
pub fn parse_saved(text: Str) -> Tree fails scan.ParseError {
  parse_with(text, ascii_set("'"), Map())
}

fn parse_with(text: Str, quotes: AsciiSet, full_names: Map<Text, Text>) -> Tree
    fails scan.ParseError {
  comments = scan.Comments { open: "[", close: "]" }
  var reader = Reader {
    input: scan.new(text.strip_prefix("\u{feff}") else text, comments),
    quotes,
    full_names,
  }

  if reader.input.skip_to_token() != '(' {
    fail reader.input.error("A tree starts with “(”, as in ((Bat, Whale), Eagle);")
  }

  nodes = reader.read_branch() catch TooDeep {} {
    fail reader.input.error("The brackets are nested too deeply.")
  }

  reader.read_end()
  if reader.seen.size < 2 {
    fail reader.input.error_at(0, "A tree needs at least two species.")
  }

  Tree(trees.numbered(nodes))
}

fn Reader.read_end(edit self) fails scan.ParseError {
  has_ended = @input.eat_token(";")
  next = @input.skip_to_token() else return
  fail @input.error(match next {
    ')' => "This “)” has no “(” to match it."
    _ if has_ended => "There's more after the “;”. Paste one tree at a time."
    else => "This is outside the tree. Put one pair of brackets round all of it."
  })
}

// Returns the outline of one branch, whose own depth is 0.
fn Reader.read_branch(edit self) -> List<Node> {
  max_depth 600
  claim if succeeds { trees.is_outline(result) }

  if not @input.eat_token("(") { return [@read_tip()] }
  opening = @input.offset() - 1
  var branches: List<List<Node>> = [@read_branch()]
  while @input.eat_token(",") { branches.push(@read_branch()) }
  if not @input.eat_token(")") {
    if @input.skip_to_token() is none | some(';') {
      fail @input.error_at(opening, "This “(” is never closed.")
    }

    fail @input.error("A “,” or a “)” is missing here.")
  }

  _ = @read_label()
  @skip_length()

  // Brackets round a single branch don't make a fork.
  if branches is [only] { return only }
  trees.joined(branches)
}

fn Reader.read_tip(edit self) -> Node fails scan.ParseError {
  _ = @input.skip_to_token()
  start = @input.offset()
  label = @read_label()
  name: Text = @full_names.get(names.key_of(label)) else label
  if name.is_empty() {
    fail @input.error_at(start, "A species' name is missing here.")
  }

  if @seen.has(names.key_of(name)) {
    fail @input.error_at(start, "“{name}” is in the tree twice.")
  }

  if @seen.size == max_species {
    fail @input.error_at(start, "This page takes up to {max_species} species.")
  }

  @seen.add(names.key_of(name))
  @skip_length()
  Node { id: 0, depth: 0, species: name }
}

fn Reader.read_label(edit self) -> Text fails scan.ParseError {
  if @input.skip_to_token() is some(byte) and @quotes.has(byte) {
    return names.tidy(read_quoted(edit @input))
  }

  names.tidy(@input.eat_until_one_of(name_enders).replace("_", " "))
}

fn Reader.skip_length(edit self) fails scan.ParseError {
  if not @input.eat_token(":") { return }
  start = @input.offset()
  if @input.eat_word(length_characters).to_float() is none {
    fail @input.error_at(start, "A “:” has to be followed by a branch length.")
  }
}

pub fn write(tree: Tree) -> Text {
  var text = ""
  for position, node in tree.nodes {
    species = node.species else {
      text.add("(")
      continue
    }

    next = tree.nodes.get(position + 1)
    text.add(label_for(species))
    text.add(")".repeat(node.depth - (next?.depth else 0)))
    text.add(if next is none { ";" } else { ", " })
  }

  text
}

fn label_for(name: Str) -> Text {
  if name.find_in(needing_quotes) is none { return name.replace(" ", "_") }
  "'{name.replace("'", "''")}'"
}

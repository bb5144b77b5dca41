import ./helpers { grown_tree, ladder, tree_of }

type Count = Int where 2 <= it <= 12

fn rewritten(text: Str) -> Text { write(tree_of(text)) }

// The column at which the text is refused, and why.
fn refusal(text: Str) -> (Int, Text)? {
  _ = parse(text) catch e { return (e.column, e.message) }
  none
}

test "a tree is read as an outline" {
  tree = tree_of("((Bat,Whale),Frog,(Eagle,Gecko));")
  expect tree.species() == ["Bat", "Whale", "Frog", "Eagle", "Gecko"]
  expect tree.parents[1..] == [0, 1, 1, 0, 0, 5, 5]
  expect tree.children(0) == [1, 4, 5]
  expect tree.species_under(5) == ["Eagle", "Gecko"]
}

test "lengths, support values, comments and line breaks are left out" {
  expect rewritten("\u{feff}[&R] ((A:0.1,B : 2e-3)95/100:1[&&NHX:S=x],\r\n  C[note]:4)root:0.0;\n")
    == "((A, B), C);"
}

test "names can have spaces, underscores, quotes and accents" {
  tree = tree_of("(Sea turtle, Homo_sapiens, 'a_b (wild), ''x''', Darwin's finch, Émeu)")
  expect tree.species()
    == ["Sea turtle", "Homo sapiens", "a_b (wild), 'x'", "Darwin's finch", "Émeu"]
  expect tree_of(write(tree)) == tree
}

test "brackets round one branch make no fork" {
  expect rewritten("((((A),B)),((C)));") == "((A, B), C);"
}

test "a mistake is explained where it is" {
  expect refusal("") == (1, "A tree starts with “(”, as in ((Bat, Whale), Eagle);")
  expect refusal("(A);") == (1, "A tree needs at least two species.")
  expect refusal("(A,(B,C);") == (1, "This “(” is never closed.")
  expect refusal("(A,B));") == (6, "This “)” has no “(” to match it.")
  expect refusal("(A,,B)") == (4, "A species' name is missing here.")
  expect refusal("(A(B,C))") == (3, "A “,” or a “)” is missing here.")
  expect refusal("(Bat, bat)") == (7, "“bat” is in the tree twice.")
  expect refusal("(A,'B)") == (4, "This quote is never closed.")
  expect refusal("(A:x,B)") == (4, "A “:” has to be followed by a branch length.")
  expect refusal("(A,B);(C,D);") == (7, "There's more after the “;”. Paste one tree at a time.")
  expect refusal("(A,B),C")
    == (6, "This is outside the tree. Put one pair of brackets round all of it.")
  expect refusal("(".repeat(5000))?.1 == "The brackets are nested too deeply."
}

test "the deepest tree that's allowed is read, and one more species is refused" {
  text = ladder(500)
  expect tree_of(text).species().size == 500
  expect refusal("({text},extra)")?.1 == "This page takes up to 500 species."
}

test "a tree reads back as it was written" (count: Count, choices: List<u8>) {
  tree = grown_tree(count, choices)
  expect tree_of(write(tree)) == tree
}

test "any text is either refused or reads back" (first: Text, second: Text) {
  tree = parse("({first},{second})") catch _ { return }
  expect tree_of(write(tree)) == tree
}

// The ways in which a branch can be written.
type Style = bare | with_length | with_comment | in_extra_brackets | on_a_new_line

type Shape = tip(Style) | fork(Style, Shape, Shape, List<Shape>)

// A node's parent and its species, in the order in which the text has them.
type Listing = List<(Size, Text?)>

// Returns a shape's Newick, and lists its nodes. This shares nothing with the outline's depths.
fn spell(shape: Shape, parent: Size, edit listing: Listing) -> Text {
  position = listing.size
  (style, text) = match shape {
    :tip(style) => {
      listing.push((parent, "tip {position}"))
      (style, "tip_{position}")
    }
    :fork(style, first, second, others) => {
      listing.push((parent, none))
      var parts = List<Text>()
      for child in [first, second] + others { parts.push(spell(child, position, edit listing)) }
      (style, "({parts.join(",")})")
    }
  }

  match style {
    :bare => text
    :with_length => "{text}:0.5"
    :with_comment => "[a, (b]{text}[c)]"
    :in_extra_brackets => "({text})label"
    :on_a_new_line => "\r\n  {text}"
  }
}

test "each node gets the parent that its brackets give it" (first: Shape, second: Shape) {
  var listing: Listing = []
  text = spell(:fork(:bare, first, second, []), 0, edit listing)
  if listing.count(node => node.1 is not none) > 500 {
    expect refusal(text)?.1 == "This page takes up to 500 species."
    return
  }

  tree = tree_of(text)
  expect tree.parents == listing.map(node => node.0)
  expect tree.nodes.map(node => node.species) == listing.map(node => node.1)
}

// Pieces of a name that mean something in Newick, or that may be taken for spaces.
const awkward: List<Text> = [
  "a",
  "_",
  " ",
  "'",
  "\"",
  "(",
  ")",
  "[",
  "]",
  ":",
  ";",
  ",",
  "\t",
  "\n",
  "\u{0}",
  "\u{b}",
  "\u{c}",
  "\u{1f}",
  "\u{85}",
  "\u{a0}",
  "\u{2003}",
  "\u{200b}",
  "\u{feff}",
]

// The browser keeps the tree as Newick and the cells by name, so a name that read back differently
// would lose its cells at the next visit.
test "a name reads back as it was, whatever is in it" {
  for first in awkward {
    for second in awkward {
      for name in ["{first}{second}x", "x{first}{second}", "x{first}{second}y"] {
        for label in ["'{name.replace("'", "''")}'", name] {
          tree = parse("({label},other)") catch _ {
            expect label == name
            continue
          }

          expect tree_of(write(tree)) == tree and parse_saved(write(tree)) == tree
        }
      }
    }
  }
}

test "a name in double quotes is one species, without its quotes" {
  expect tree_of(`(("Homo sapiens","Pan, chimp"),Gorilla);`).species()
    == ["Homo sapiens", "Pan, chimp", "Gorilla"]
  expect refusal(`(("A,B),C);`) == (3, "This quote is never closed.")
}

type Picks = List<u8> where it.size <= 5

test "whatever is in quotes of either kind is one name, and is the same once exported" (
  picks: Picks,
  has_label: Bool,
) {
  quote = each("'", "\"")
  name = picks.map(pick => awkward[Int(pick) % awkward.size]).join("") + "x"
  quoted = "{quote}{name.replace(quote, quote.repeat(2))}{quote}"
  tree = tree_of("(( {quoted}:1,B){if has_label { quoted[..] } else { "" }},C);")
  expect tree.species() == [names.tidy(name), "B", "C"]
  expect tree_of(write(tree)) == tree and parse_saved(write(tree)) == tree
}

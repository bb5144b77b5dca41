import ../drafts { Draft }
import ../helpers {
  AnyCell, described, grown_tree, likeness, pasted_back, published, published_without, six_species,
  species_name, study_of, trait_with, tree_of,
}

fn newick_in(text: Str) -> Text {
  newick.write((read_tree(text) catch e { return e.message }).tree)
}

fn trees_block(commands: Str) -> Text { "#NEXUS\nbegin trees;\n{commands}\nend;" }

test "the first tree is read, with its names translated" {
  found = read_tree(published)
  expect found.tree == tree_of("(((Acer_rubrum,Bellis_perennis),(Carex,Draba)),Erica);")
  expect found.notes[0] == "The first of 2 trees is used."
  expect read_tree(trees_block("tree t = (A,B);")).notes.is_empty()
}

test "a file is known by how it begins" {
  expect ["#NEXUS", "\u{feff} \n#nexus[x]"].all(text => blocks.is_nexus(text))
  expect not ["", "#NEX", "(A,B); #NEXUS", "ééééé"].any(text => blocks.is_nexus(text))
}

test "comments, quotes and other blocks hide whatever is in them" {
  text = """
    #nexus [begin trees; tree no = (X,Y); [it's nested;] end;]
    BEGIN NOTES; TEXT TAXON=1 TEXT='end; begin trees; [it''s'; tree no = (X,Y); ENDBLOCK;
    tree outside = (X,Y);
    Begin Trees; Title O'Neil;
      Translate a 'Pan; [chimp]', 2 "Homo, wise", 3 Rosa_x-hybrida,;
      Tree *'a = b'=[&U]((A[&rate=\{1,2}[x]]:[y]1,2)3,[z]3,d'Or);
    End;
    begin trees; translate 2 Other; utree later = (1,2); end;
    """
  found = read_tree(text.replace("\n", each("\n", "\r\n", "\r", " ")))
  expect found.tree.species() == ["Pan; [chimp]", "Homo, wise", "Rosa x-hybrida", "d'Or"]
  expect found.notes == ["The first of 2 trees is used."]
}

test "a translated tree is the one that its Newick gives" (choices: List<u8>) {
  tree = grown_tree(9, choices)
  var numbered = newick.write(tree)
  var entries = List<Text>()
  for number, name in tree.species().sorted() {
    numbered = numbered.replace(name, "{9 - number}")
    entries.push("{9 - number} {name}")
  }

  expect read_tree(trees_block("translate {entries.join(",")}; tree t = {numbered}")).tree == tree
}

test "a tree that can't be read is refused, with its place in the file" {
  for (commands, message) in [
    ("tree t = [é] (A,(B,C);", "Line 3, column 14: This “(” is never closed."),
    ("translate 1 A, 2 a;\ntree t = (1,2);", "Line 4, column 13: “a” is in the tree twice."),
    ("tree (A,B);", "Line 3, column 5: A tree needs a “=” after its name."),
    ("tree t = (A,B) [;", "Line 3, column 16: This comment is never closed."),
    ("tree t = (A,'B);", "Line 3, column 13: This quote is never closed."),
    (
      "translate 1 A 2 B; tree t = (1,2);",
      "TRANSLATE has to give “1” just one name, and then a comma.",
    ),
    (
      "translate 1 A, 1 B; tree t = (1,2);",
      "TRANSLATE has to give “1” just one name, and then a comma.",
    ),
    ("title none;", "This file has no tree. If it has a matrix, give it to “Paste a table”."),
  ] {
    expect newick_in(trees_block(commands)) == message
  }

  crowd = List.filled_by(501, number => "s{number}").join(",")
  expect newick_in(trees_block("tree t = ({crowd});"))
    .ends_with("This page takes up to 500 species.")
}

fn five_species() -> Study {
  study_of("(((Acer_rubrum,Carex),(Bellis_perennis,Draba)),Erica);")
}

fn four_species() -> Study { study_of("((A,B),(C,D));") }

// Each trait of a file's matrix, or else why it's refused.
fn matrix_in(text: Str, study: Study) -> List<Text> {
  reading = read_grid(text, study) catch e { return [e.message] }
  reading.columns.map(column => described(study.tree, column))
}

test "a matrix is put on the open tree, with labels of either kind" {
  (before, rest) = published.cut_text("charstatelabels")
  apart = before
    + "charlabels Leaf_shape Petals _ Fruit; statelabels 1 round oval narrow, 2 'absent or reduced' large, 4 dry unknown;"
    + (rest?.cut(';').1 else "")
  expect matrix_in(each(Text(published), apart, published_without("trees")), five_species()) == [
    "1. Leaf shape (round, oval, narrow): round round oval/narrow oval round: 1",
    "2. Petals (absent or reduced, large): absent or reduced absent or reduced large large absent or reduced: 1",
    "Character 3 (0, 1): 0 1 0 0/1 1: 2",
    "4. Fruit (dry, 1): dry 1 ? ? dry: 1",
  ]
}

test "a fault in the matrix or in its labels is refused" {
  for (right, wrong, message) in [
    ("0010", "001", "The row for “Erica” has 3 cells, and should have 4."),
    ("0010", "0013", "The row for “Erica” has “3”, which isn't one of the file's symbols."),
    (
      "format",
      "format datatype=continuous",
      "The matrix's data type is “continuous”, and this page reads only STANDARD, DNA and RNA.",
    ),
    (
      "format",
      "format transpose",
      "The matrix's format has “transpose”, which this page doesn't read.",
    ),
    (
      "begin data",
      "begin distances",
      "This file has no matrix. If it has a tree, give it to “Paste a tree”.",
    ),
    (
      "4 Fruit",
      "5 Fruit",
      "CHARSTATELABELS has “5” where a trait's number, from 1 to 4, should be.",
    ),
    (
      "dry unknown",
      "dry, fleshy",
      "CHARSTATELABELS has “fleshy” where a trait's number, from 1 to 4, should be.",
    ),
    (
      "matrix",
      "charlabels Leaf shape Petals Stem Fruit; matrix",
      "CHARLABELS has 5 names, but NCHAR is 4.",
    ),
    ("dry unknown", "a b c d e f g h i", "“4. Fruit” has 9 states, and a trait can have up to 8."),
  ] {
    expect matrix_in(published.replace(right, wrong), five_species()) == [message]
  }

  expect matrix_in(published, four_species()) == ["No species in the matrix is in the tree."]
}

test "an interleaved matrix of DNA is read, with its codes and its MATCHCHAR" {
  text = """
    #NEXUS
    BEGIN TAXA; DIMENSIONS NTAX=4; TAXLABELS A B C D; END;
    BEGIN CHARACTERS;
      DIMENSIONS NCHAR=4;
      FORMAT DATATYPE=DNA INTERLEAVE MATCHCHAR=. GAP=-;
      MATRIX
        A AC
        B RY
        C G.
        D g.

        A GT
        B CN
        C .-
        D YA
      ;
    END;
    """
  expect matrix_in(text, four_species()) == [
    "Character 1 (A, G): A A/G G G: 1",
    "Character 2 (C, T): C C/T C C: 0",
    "Character 3 (C, G, T): G C G C/T: 2",
    "Character 4 (A, T): T ? ? A: 1",
  ]
}

fn data_block(commands: Str, rows: Str) -> Text {
  "begin data; dimensions nchar=1; {commands} matrix\n{rows}\n; end;"
}

test "the first matrix is used, and its species are matched as a table's are" {
  text =
    "#NEXUS " + data_block("", "b 7\nMoth 5\nA 2") + data_block("format datatype=protein;", "A W")
  reading = read_grid(text + "begin trees; tree broken = (; end;", four_species())
  expect matrix_in(text, four_species()) == ["Character 1 (2, 7): 2 7 ? ?: 1"]
  expect reading.strangers == ["Moth"] and reading.missing == ["C", "D"]
  expect reading.notes == [
    "The first of 2 matrices is used.",
    "Traits are counted unordered and unweighted, whatever the file says.",
  ]
}

test "a trait has its labeled states and any others used, and a label that won't do gives way" {
  for (commands, rows, states) in [
    ("statelabels 1 a _ c;", "A 3", "a, c, 3"),
    ("statelabels 1 a _ c;", "A 1", "a, 1, c"),
    ("statelabels 1 small Small large;", "A 0", "0, 1, large"),
    ("statelabels 1 ? 'N/A' - blue-green;", "A 0", "0, 1, 2, blue-green"),
    ("statelabels 1 - + 'it''s' a/b;", "A 0", "-, +, it's, a/b"),
    ("statelabels 1 1 2 _ 9;", "A 2", "0, 1, 2, 9"),
    ("charstatelabels 1/a b,;", "A ?", "a, b"),
    ("format symbols=\"b a 1\";", "A 1\nB A\nC b", "b, a, 1"),
    ("format symbols=\"b a 1\"; statelabels 1 x y;", "A 1", "x, y, 1"),
    ("format symbols=01; statelabels 1 x y z NA;", "A 1", "x, y, z, state 4"),
    ("format datatype=dna;", "A G", "A, G"),
    ("format symbols=0;", "A 0", "0, state 2"),
    ("", "A ?", "0, 1"),
  ] {
    expect read_grid("#NEXUS " + data_block(commands, rows), four_species()).columns[0].states
        .join(", ")
      == states
  }
}

const touchy_labels: List<Text> = [
  "_",
  "0",
  "1",
  "2",
  "x",
  "X",
  "N",
  "A",
  "-",
  "–",
  "+",
  "?",
  "'a or b'",
  "'_'",
  "'`'",
  "'\{01}'",
]

test "whatever its labels, a trait has its matrix's cells, and can be edited and exported" (
  picks: [u8; 3],
  cells: [AnyCell; 4],
) {
  labeled = picks.map(pick => touchy_labels[Int(pick) % touchy_labels.size]).join(" ")
  rows = List.filled_by(4, row => "{species_name(row)} {cells[row].spelling}").join("\n")
  var study = four_species()
  study.columns = read_grid("#NEXUS " + data_block("statelabels 1 {labeled};", rows), study).columns
  expect Draft.of(study.columns[0]).problem([]) is none
  for column in [study.columns[0], pasted_back(study)[0]] {
    expect likeness(study, column) == likeness(study, trait_with(cells))
  }
}

test "a file that's cut short or damaged anywhere is refused or read" {
  set_time_limit(120s)

  for at in "#NEXUS".size..published.size {
    for ending in ["", "'", "[", "(", ";", "=", ",", "\n", "é"] {
      text = published[..at] + ending + if ending.is_empty() { "" } else { published[at + 1..] }
      expect not matrix_in(text, five_species()).is_empty() and not newick_in(text).is_empty()
    }
  }
}

fn read_as(settings: Str, cells: Str) -> List<Text> {
  rows = List.filled_by(6, row => "{species_name(row)} {cells[row..=row]}").join("\n")
  matrix_in("#NEXUS " + data_block("format {settings};", rows), study_of(six_species))
}

test "a state isn't taken for MISSING in another case, though a base's code may be" {
  expect read_as(each("", "RESPECTCASE ") + `SYMBOLS="n y" MISSING=N`, "ynynnn")
    == ["SYMBOLS has “n” and MISSING is “N”, which this page can't tell apart."]
  expect read_as(`SYMBOLS="n y" MISSING=?`, "ynynnn") == ["Character 1 (n, y): y n y n n n: 2"]
  expect read_as("DATATYPE=DNA MISSING=N", "AnACCC") == ["Character 1 (A, C): A ? A C C C: 2"]
}

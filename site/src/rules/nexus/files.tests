import ../helpers { grown_tree, published, tree_of }

fn newick_in(text: Str) -> Text {
  newick.write((read_tree(text) catch e { return e.message }).tree)
}

fn trees_block(commands: Str) -> Text { "#NEXUS\nbegin trees;\n{commands}\nend;" }

test "the first tree is read, with its names translated" {
  found = read_tree(published)
  expect found.tree == tree_of("(((Acer_rubrum,Bellis_perennis),(Carex,Draba)),Erica);")
  expect found.notes[0] == "The first of 2 trees is used."
  expect read_tree(trees_block("tree t = (A,B);")).notes.is_empty()
}

test "a file is known by how it begins" {
  expect ["#NEXUS", "\u{feff} \n#nexus[x]"].all(text => blocks.is_nexus(text))
  expect not ["", "#NEX", "(A,B); #NEXUS", "ééééé"].any(text => blocks.is_nexus(text))
}

test "comments, quotes and other blocks hide whatever is in them" {
  text = """
    #nexus [begin trees; tree no = (X,Y); [it's nested;] end;]
    BEGIN NOTES; TEXT TAXON=1 TEXT='end; begin trees; [it''s'; tree no = (X,Y); ENDBLOCK;
    tree outside = (X,Y);
    Begin Trees; Title O'Neil;
      Translate a 'Pan; [chimp]', 2 "Homo, wise", 3 Rosa_x-hybrida,;
      Tree *'a = b'=[&U]((A[&rate=\{1,2}[x]]:[y]1,2)3,[z]3,d'Or);
    End;
    begin trees; translate 2 Other; utree later = (1,2); end;
    """
  found = read_tree(text.replace("\n", each("\n", "\r\n", "\r", " ")))
  expect found.tree.species() == ["Pan; [chimp]", "Homo, wise", "Rosa x-hybrida", "d'Or"]
  expect found.notes == ["The first of 2 trees is used."]
}

test "a translated tree is the one that its Newick gives" (choices: List<u8>) {
  tree = grown_tree(9, choices)
  var numbered = newick.write(tree)
  var entries = List<Text>()
  for number, name in tree.species().sorted() {
    numbered = numbered.replace(name, "{9 - number}")
    entries.push("{9 - number} {name}")
  }

  expect read_tree(trees_block("translate {entries.join(",")}; tree t = {numbered}")).tree == tree
}

test "a tree that can't be read is refused, with its place in the file" {
  for (commands, message) in [
    ("tree t = [é] (A,(B,C);", "Line 3, column 14: This “(” is never closed."),
    ("translate 1 A, 2 a;\ntree t = (1,2);", "Line 4, column 13: “a” is in the tree twice."),
    ("tree (A,B);", "Line 3, column 5: A tree needs a “=” after its name."),
    ("tree t = (A,B) [;", "Line 3, column 16: This comment is never closed."),
    ("tree t = (A,'B);", "Line 3, column 13: This quote is never closed."),
    (
      "translate 1 A 2 B; tree t = (1,2);",
      "TRANSLATE has to give “1” just one name, and then a comma.",
    ),
    (
      "translate 1 A, 1 B; tree t = (1,2);",
      "TRANSLATE has to give “1” just one name, and then a comma.",
    ),
    ("title none;", "This file has no tree. If it has a matrix, give it to “Paste a table”."),
  ] {
    expect newick_in(trees_block(commands)) == message
  }

  crowd = List.filled_by(501, number => "s{number}").join(",")
  expect newick_in(trees_block("tree t = ({crowd});"))
    .ends_with("This page takes up to 500 species.")
}

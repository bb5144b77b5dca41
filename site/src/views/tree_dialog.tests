import test_tabs { css, open_tab, role }
import ../helpers {
  cell, cells_in, column, counts, drawn_tree, open_example, paste_export, paste_table, paste_tree,
  rows, title, total,
}
import ../rules/helpers as samples { published, published_without }

with test_tabs

test "a tree of new species starts a blank grid, which can be painted" {
  tab = open_tab("/")
  tab.click("Paste a tree")
  tab.paste("Newick", "((Oak:1.5,Beech),(Fir,Larch,Pine)95);")
  expect tab.texts(css(".preview"))
    == ["5 species. None is in the study that's open, so this starts a new grid."]
  tab.click("Use this tree")
  expect rows(tab) == ["Oak", "Beech", "Fir", "Larch", "Pine"]
  expect column(tab, 1) == "?????" and counts(tab) == "0"
  expect title(tab) == "My tree"
  tab.focus(css("#grid"))
  for key in ["1", "0", "0", "1", "0"] { tab.press(key) }
  expect total(tab) == "2"
}

test "species that stay keep their cells, and it says who comes and goes" {
  tab = open_tab("/")
  tab.click(cell(18, 11))
  tab.click("Paste a tree")
  tab.type("Newick", "((eagle, Bat), (Moth, sea_turtle));")
  expect tab.texts(css(".preview"))
    == ["4 species. Added as unknown: Moth. Removed from the grid: Frog + 14 more."]
  tab.click("Use this tree")
  expect column(tab, 1) == "11?0" and column(tab, 10) == "31?2"
  tab.focus(css("#grid"))
  tab.press("0")
  expect column(tab, 11) == "10?0"
}

test "a mistake is pointed out, and the tree can't be used" {
  tab = open_tab("/")
  tab.click("Paste a tree")
  tab.click("Start from the open tree")
  expect tab.value("Newick").starts_with("(Frog, ((Platypus, (Kangaroo")
  tab.type("Newick", "((Émeu, Bat),\n (Émeu, Cow));")
  expect tab.texts(css(".preview p")) == ["Line 2, column 3: “Émeu” is in the tree twice."]
  expect tab.texts(css(".preview mark")) == ["É"] and tab.is_disabled("Use this tree")
  tab.type("Newick", " ")
  expect tab.is_disabled("Use this tree")
  tab.press("escape")
  expect tab.count(role(:dialog)) == 0 and total(tab) == "26" and tab.is_disabled("Undo")
}

test "an unclosed quote is placed in Newick and in NEXUS, and a doubled one is a part of the name" {
  (text, place, marks): (Str, Str, List<Text>) = each(
    ("((A,B),\n (C,'D''s));", "Line 2, column 5", ["'"]),
    ("#NEXUS\nBEGIN TREES;\nTREE t = ((A,B),(C,'D''s)); END;", "Line 3, column 20", []),
  )
  tab = open_tab("/")
  tab.click("Paste a tree")
  tab.type("Newick", text)
  expect tab.texts(css(".preview p")) == ["{place}: This quote is never closed."]
  expect tab.texts(css(".preview mark")) == marks and tab.count(css(".preview code")) == marks.size
  tab.type("Newick", text.replace("''s", "''s'"))
  tab.click("Use this tree")
  expect rows(tab) == ["A", "B", "C", "D's"]
}

test "a table's row is matched with a species that was in double quotes" {
  tab = open_tab("/")
  paste_tree(tab, `(("Homo sapiens","Pan, chimp"),Gorilla);`)
  expect rows(tab) == ["Homo sapiens", "Pan, chimp", "Gorilla"]
  paste_table(tab, "Species,Speech\nHomo sapiens,1\nGorilla,0")
  expect column(tab, 1) == "1?0"
}

test "a NEXUS file with no matrix is taken as its tree would be in Newick" {
  set_time_limit(120s)

  tab = open_tab("/")
  tab.set_reduced_motion(true)
  paste_tree(tab, "(Carex,(Oak,Erica))")
  paste_table(tab, "Species,Woody\nCarex,0\nOak,1\nErica,1")
  tab.click("Paste a tree")
  tab.paste("Newick", published_without("data"))
  expect tab.texts(css(".preview")) == [
    "5 species. Added as unknown: Acer rubrum, Bellis perennis, Draba. Removed from the grid: Oak. The first of 2 trees is used.",
  ]
  tab.click("Use this tree")
  expect drawn_tree(tab) == "(((Acer rubrum,Bellis perennis),(Carex,Draba)),Erica)"
  expect column(tab, 1) == "??0?1"
}

test "a NEXUS file with no tree, or with a matrix that can't be read, is refused" {
  set_time_limit(120s)

  tab = open_tab("/")
  tab.click("Paste a tree")
  for (text, reason) in [
    (published_without("trees"), "This file has no tree."),
    (published.replace("0010", "0013"), "The row for “Erica” has “3”"),
    (published.replace("translate", "title"), "No species in the matrix is in the tree."),
  ] {
    tab.type("Newick", text)
    expect tab.has_text(css(".preview .danger"), reason) and tab.is_disabled("Use this tree")
  }

  tab.click("Cancel")
  expect total(tab) == "26" and tab.is_disabled("Undo")
}

test "a NEXUS tree and its matrix open as a new study, which can be exported and edited" {
  set_time_limit(120s)

  tab = open_tab("/")
  tab.click("Paste a tree")
  tab.paste("Newick", published)
  expect tab.texts(css(".preview p")) == [
    "5 species. The tree and its matrix open as a new study, in place of this one. The first of 2 trees is used.",
    "4 traits for 5 species. Traits are counted unordered and unweighted, whatever the file says.",
    "2 cells have several states, in “1. Leaf shape” and “Character 3”.",
  ]
  expect tab.texts(css(".preview li")) == [
    "1. Leaf shape: round, oval, narrow",
    "2. Petals: absent or reduced, large",
    "Character 3: 0, 1",
    "4. Fruit: dry, 1",
  ]
  tab.click("Use this tree")
  expect drawn_tree(tab) == "(((Acer rubrum,Bellis perennis),(Carex,Draba)),Erica)"
  for turn in 0..2 {
    if turn == 1 { paste_export(tab) }
    expect counts(tab) == "2 2 1 1"
    expect [1, 2, 3, 4].map(number => cells_in(tab, number))
      == ["0 12 0 1 0", "0 1 0 1 0", "0 0 1 01 1", "0 ? 1 ? 0"]
    expect tab.attribute(cell(2, 1), "aria-label")
      == "Bellis perennis, 1. Leaf shape: oval or narrow"
    expect tab.attribute(cell(1, 2), "aria-label") == "Acer rubrum, 2. Petals: absent or reduced"
  }

  tab.click("Trace 2. Petals")
  tab.click("Edit 2. Petals")
  tab.click("Save")
  expect tab.count(role(:dialog)) == 0 and counts(tab) == "2 2 1 1"
}

test "a NEXUS matrix is matched with its file's tree, and not with the open one" {
  tab = open_tab("/")
  tab.click("Paste a tree")
  tab.paste(
    "Newick",
    """
      #NEXUS
      BEGIN DATA; DIMENSIONS NCHAR=1;
      MATRIX
      A 1
      B 0
      C 1
      Moth 0
      ;
      END;
      BEGIN TREES; TREE t = ((A,B),(C,D)); END;
      """,
  )
  expect tab.texts(css(".preview p"))[1].starts_with(
    "1 trait for 3 species. Left out, as not in the tree: Moth. Unknown, as not in the table: D."
  )
  tab.click("Use this tree")
  expect column(tab, 1) == "101?" and total(tab) == "1"
}

test "the study that a NEXUS file replaces is one Undo away, and can be brought back" {
  set_time_limit(120s)

  // It's replaced even though it shares a species with the file.
  tab = open_tab("/")
  tab.set_reduced_motion(true)
  paste_tree(tab, "(Carex,(Oak,Fir))")
  paste_table(tab, "Species,Woody\nCarex,0\nOak,1\nFir,1")
  tab.type("Title of the study", "Woods")
  paste_tree(tab, published)
  expect title(tab) == "My tree" and counts(tab) == "2 2 1 1"
  tab.click("Undo")
  expect title(tab) == "Woods" and column(tab, 1) == "011"
  tab.click("Redo")
  tab.reload()
  open_example(tab, "Bring back “Woods”")
  expect rows(tab) == ["Carex", "Oak", "Fir"] and column(tab, 1) == "011"
  open_example(tab, "Bring back “My tree”")
  expect cells_in(tab, 1) == "0 12 0 1 0"
}

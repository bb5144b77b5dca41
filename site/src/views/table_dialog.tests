import test_tabs { css, open_tab }
import ../helpers {
  cells_in, colors, column, counts, drawn_tree, headline, marked, open_six_species, paste_table,
  paste_tree, total,
}
import ../rules/helpers as samples { published, table_with }

with test_tabs

test "a pasted table is previewed, and then replaces the grid" {
  tab = open_tab("/")
  paste_tree(tab, "((Oak,Beech),(Fir,(Larch,Pine)))")
  tab.click("Paste a table")
  expect tab.is_disabled("Use this table")
  tab.type(
    "Table",
    "\tCones\tSheds\nPine\tyes\tno\nLarch\tyes\tyes\nFir\tyes\tno\nOak\tno\t?\nElm\tno\tyes",
  )
  expect tab.texts(css(".preview p")) == [
    "2 traits for 4 species. Left out, as not in the tree: Elm. Unknown, as not in the table: Beech.",
  ]
  expect tab.texts(css(".preview li")) == ["Cones: no, yes", "Sheds: no, yes"]
  tab.click("Use this table")
  expect column(tab, 1) == "0?111" and column(tab, 2) == "??010" and counts(tab) == "1 1"
}

test "a table that can't be read leaves the grid alone" {
  tab = open_tab("/")
  tab.click("Paste a table")
  tab.type("Table", "Species,Wings\nBat,1\nbat,0")
  expect tab.texts(css(".preview")) == ["“bat” has two rows."] and tab.is_disabled("Use this table")
  tab.click("Cancel")
  expect total(tab) == "26"
}

test "an unclear list of states is refused, and the open study stays as it was" {
  tab = open_six_species()
  paste_table(tab, "Species,Tall\nA,0\nB,0\nC,1\nD,1\nE,0\nF,0")
  text = "Species,Life span\nA,annual\nB,annual (or perennial)\nC,annual\nD,annual\nE,annual (or perennial)\nF,annual"
  tab.click("Paste a table")
  tab.type("Table", text)
  expect tab.is_disabled("Use this table")
  expect tab.texts(css(".preview")) == [
    "“Life span” has a cell with several states, “annual (or perennial)”, for “B”. Join them by “/”, or write “?”.",
  ]
  tab.click("Cancel")
  expect column(tab, 1) == "001100" and total(tab) == "1"
  paste_table(tab, text.replace("annual (or perennial)", "?"))
  expect column(tab, 1) == "0?00?0" and total(tab) == "0"
}

test "a cell of two states is previewed, shown and traced, however it's spelled" {
  set_time_limit(120s)

  tab = open_six_species()
  for spelling in ["1/2", "1&2", "1|2", "1 or 2", `{12}`, "(1,2)", "[1 2]"] {
    tab.click("Paste a table")
    tab.paste("Table", table_with(["0", spelling, "0", "0", "0", "0"]))
    expect tab.texts(css(".preview p"))
      == ["1 trait for 6 species.", "1 cell has several states, in “X”."]
    tab.click("Use this table")
    expect cells_in(tab, 1) == "0 12 0 0 0 0" and total(tab) == "1"
  }

  expect headline(tab) == "Fits the tree"
  expect tab.attribute(css("#cell-1-0"), "aria-label") == "B, X: 1 or 2"
    and colors(tab, "B: 1 or 2") == [1, 2]
  expect marked(tab, "certain") == ["B"] and marked(tab, "possible").is_empty()
  expect tab.count(css(".node:not(.tip)[aria-label$=': 0']")) == 5
  expect tab.texts(css(".panel h3"))[0].lower_ascii() == "2 equally short histories"
  for change in ["0 → 1", "0 → 2"] {
    tab.click("Next history")
    expect tab.texts(css(".changes .what")) == [change]
  }

  for (spelling, cells) in [
    ("0/1", "0 01 0 0 0 0"), ("1/?", "0 ? 0 0 0 0"), ("N/A", "0 ? 0 0 0 0"),
  ] {
    paste_table(tab, table_with(["0", spelling, "0", "0", "0", "0"]))
    expect cells_in(tab, 1) == cells and total(tab) == "0"
  }

  paste_table(tab, table_with(["G", `{AG}`, "G", "G", "(AG)", "G"]))
  expect cells_in(tab, 1) == "G AG G G AG G" and total(tab) == "0"
}

test "a NEXUS matrix goes on the open tree, unless it's refused" {
  set_time_limit(120s)

  tab = open_tab("/")
  tab.set_reduced_motion(true)
  paste_tree(tab, "(((Acer_rubrum,Carex),(Bellis_perennis,Draba)),Erica);")
  tab.click("Paste a table")
  tab.type("Table", published.replace("0010", "001"))
  expect tab.texts(css(".preview")) == ["The row for “Erica” has 3 cells, and should have 4."]
  expect tab.is_disabled("Use this table")
  tab.type("Table", published)
  expect tab.texts(css(".preview p")) == [
    "4 traits for 5 species. Traits are counted unordered and unweighted, whatever the file says.",
    "2 cells have several states, in “1. Leaf shape” and “Character 3”.",
  ]
  tab.click("Use this table")
  expect drawn_tree(tab) == "(((Acer rubrum,Carex),(Bellis perennis,Draba)),Erica)"
  expect counts(tab) == "1 1 2 1"
}

test "a matrix with RESPECTCASE is taken, unless two of its symbols differ only in case" {
  set_time_limit(120s)

  text = """
    #NEXUS
    BEGIN CHARACTERS;
      DIMENSIONS NCHAR=1;
      FORMAT DATATYPE = STANDARD RESPECTCASE GAP = - MISSING = ? SYMBOLS = "  0 1";
      MATRIX
        A 1
        B 1
        C 0
        D 0
        E 0
        F 0
      ;
    END;
    """
  tab = open_six_species()
  paste_table(tab, text)
  expect column(tab, 1) == "110000" and counts(tab) == "1"
  tab.click("Paste a table")
  tab.type("Table", text.replace(`"  0 1"`, `"0 1 a A"`))
  expect tab.texts(css(".preview"))
    == ["SYMBOLS has “A” in both cases, which this page can't tell apart."]
  expect tab.is_disabled("Use this table")
}

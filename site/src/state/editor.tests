import test_tabs { BrowserTab, css, open_tab, wait }
import ../helpers {
  cell, column, drawn_tree, open_example, open_six_species, paste_table, paste_tree, title, total,
}
import ../rules/helpers as samples { table_with }

with test_tabs

// What the Examples menu has after its three examples.
fn offers(tab: BrowserTab) -> List<Text> {
  tab.click("Examples")
  items = tab.texts(css("[role=menuitem]"))
  tab.press("escape")
  items[3..]
}

fn make_ferns(tab: BrowserTab) {
  paste_tree(tab, "((A,B),(C,D));")
  paste_table(tab, "Species,Spores\nA,1\nB,0\nC,1\nD,0")
  tab.type("Title of the study", "Ferns")
}

fn shows_ferns(tab: BrowserTab) -> Bool {
  title(tab) == "Ferns"
    and drawn_tree(tab) == "((A,B),(C,D))"
    and column(tab, 1) == "1010"
    and total(tab) == "2"
}

test "a study that a new tree replaced can be brought back after examples and a reload" {
  set_time_limit(120s)

  tab = open_tab("/")
  tab.set_reduced_motion(true)
  expect offers(tab).is_empty()
  make_ferns(tab)
  paste_tree(tab, "((P,Q),(R,S));")
  open_example(tab, "Plants that eat animals")
  open_example(tab, "Scrambled primates (made-up DNA)")
  tab.reload()
  expect offers(tab) == ["Bring back “Ferns”"]
  open_example(tab, "Bring back “Ferns”")
  expect shows_ferns(tab)
  tab.click("Undo")
  expect title(tab) == "Scrambled primates (made-up DNA)" and total(tab) == "20"
  expect offers(tab) == ["Bring back “Ferns”"]
}

type Opened = painted | untitled | edited_example | unedited_example | no_known_cell
type Replacement = new_tree | example | brought_back

test "whatever replaces a study, it's kept just if it has work in it, and every tab offers it" {
  set_time_limit(600s)

  (tab, other) = (open_tab("/"), open_tab("/"))
  make_ferns(tab)
  open_example(tab, "Plants that eat animals")
  opened = Opened.all[each(0..Opened.all.size)]
  if opened is :painted | :untitled | :no_known_cell {
    paste_tree(tab, "(Oak,(Fir,Pine))")
    tab.type("Title of the study", if opened == :untitled { " " } else { "Woods" })
  }

  if opened is not :no_known_cell { tab.click(cell(1, 1)) }
  if opened == :unedited_example { tab.click("Undo") }
  cells = column(tab, 1)
  match Replacement.all[each(0..Replacement.all.size)] {
    :new_tree => paste_tree(tab, "((P,Q),(R,S));")
    :example => open_example(tab, "Wings and flippers")
    :brought_back => open_example(tab, "Bring back “Ferns”")
  }

  (kept_title, kept_cells): (Str, Str) = match opened {
    :painted => ("Woods", cells)
    :untitled => ("Untitled", cells)
    :edited_example => ("Plants that eat animals", cells)
    :unedited_example | :no_known_cell => ("Ferns", "1010")
  }

  offer: Text = "Bring back “{kept_title}”"
  expect offers(other) == [offer]
  tab.reload()
  open_example(tab, offer)
  expect column(tab, 1) == kept_cells and column(other, 1) == kept_cells
}

test "a tree that has some of the species replaces nothing" {
  tab = open_tab("/")
  make_ferns(tab)
  paste_tree(tab, "(A,(P,Q));")
  expect offers(tab).is_empty()
}

test "undoing or redoing “Bring back” loses neither study" {
  set_time_limit(120s)

  tab = open_tab("/")
  tab.set_reduced_motion(true)
  make_ferns(tab)
  paste_tree(tab, "(Oak,(Fir,Pine))")
  tab.click(cell(1, 1))
  open_example(tab, "Bring back “Ferns”")
  tab.type("Title of the study", "Fronds")
  tab.click(cell(1, 1))
  for (step, shown, offered) in [
    ("Undo", "Fronds", "My tree"), ("Undo", "Ferns", "My tree"), ("Undo", "My tree", "Ferns"),
    ("Undo", "My tree", "Ferns"), ("Redo", "My tree", "Ferns"), ("Redo", "Ferns", "My tree"),
    ("Redo", "Fronds", "My tree"), ("Undo", "Ferns", "My tree"), ("Undo", "My tree", "Ferns"),
  ] {
    tab.click(step)
    expect title(tab) == shown and offers(tab) == ["Bring back “{offered}”"]
  }

  tab.reload()
  open_example(tab, "Bring back “Ferns”")
  expect shows_ferns(tab)
}

test "Undo and Redo trade the studies at “Bring back”, and not at a pasted tree after it" {
  set_time_limit(120s)

  tab = open_six_species()
  tab.set_reduced_motion(true)
  paste_table(tab, table_with(["1", "0", "1", "0", "0", "0"]))
  tab.type("Title of the study", "Ferns")
  paste_tree(tab, "((P,Q),(R,S));")
  paste_table(tab, "Species,X\nP,1\nQ,1\nR,0\nS,0")
  tab.type("Title of the study", "Mosses")
  open_example(tab, "Bring back “Ferns”")
  paste_tree(tab, "((A,C),(B,D));")
  expect title(tab) == "Ferns" and total(tab) == "1" and offers(tab) == ["Bring back “Mosses”"]
  for (step, shown, changes, offered) in [
    ("Undo", "Ferns", "2", "Mosses"),
    ("Undo", "Mosses", "1", "Ferns"),
    ("Redo", "Ferns", "2", "Mosses"),
    ("Redo", "Ferns", "1", "Mosses"),
  ] {
    tab.click(step)
    expect title(tab) == shown and total(tab) == changes
    expect offers(tab) == ["Bring back “{offered}”"]
  }
}

test "an example that replaces someone's work can be undone" {
  tab = open_tab("/")
  tab.click(cell(1, 1))
  open_example(tab, "Scrambled primates (made-up DNA)")
  expect tab.is_visible("The example replaced your study. Undo brings yours back.")
  expect column(tab, 1) == "AAAAAAGAG"
  tab.click("Undo")
  expect total(tab) == "27"
}

test "the title can be changed, and is kept" {
  tab = open_tab("/")
  tab.type("Title of the study", "Amniotes")
  tab.press("enter")
  tab.reload()
  expect title(tab) == "Amniotes"
}

test "a title that's still being typed outlasts a reload" {
  tab = open_tab("/")
  tab.type("Title of the study", "Amniotes")
  tab.reload()
  expect title(tab) == "Amniotes"
}

type Ending = enter | tab_away | turn_screen | visit_again | paint | paint_in_other_tab

test "however the typing of a title ends, the title is kept" {
  set_time_limit(120s)

  tab = open_tab("/")
  tab.type("Title of the study", "Land")
  for key in ["space", "l", "i", "f", "e"] { tab.press(key) }
  match Ending.all[each(0..Ending.all.size)] {
    :enter => tab.press("enter")
    :tab_away => tab.press("tab")
    :turn_screen => tab.resize(600, 900)
    :visit_again => tab.visit("/")
    :paint => tab.click(cell(1, 1))
    :paint_in_other_tab => open_tab("/").click(cell(1, 1))
  }

  wait(100ms)
  expect title(tab) == "Land life"
  expect title(open_tab("/")) == "Land life"
}

test "the typing of a title is one step to undo, apart from the edits around it" {
  tab = open_tab("/")
  for (row, typed) in [(1, "Land"), (2, "Sea")] {
    tab.click(cell(row, 1))
    tab.type("Title of the study", typed)
    for key in ["space", "1"] { tab.press(key) }
  }

  for (shown, wings) in [
    ("Land 1", "11"), ("Land 1", "10"), ("Wings and flippers", "10"), ("Wings and flippers", "00"),
  ] {
    tab.click("Undo")
    expect title(tab) == shown and column(tab, 1).starts_with(wings)
  }

  expect tab.is_disabled("Undo")
}

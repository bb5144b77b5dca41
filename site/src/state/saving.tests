import test_tabs { BrowserTab, open_tab }
import ../helpers {
  cell, column, counts, headline, hold_and_move, open_example, paste_export, paste_table,
  paste_tree, rows, title, total,
}
import ../rules/helpers as samples { six_species }

with test_tabs

test "work is still there after a reload" {
  tab = open_tab("/")
  open_example(tab, "Plants that eat animals")
  expect counts(tab) == "9 6 2 2 1 1"
  tab.click(cell(3, 1))
  painted = column(tab, 1)
  tab.reload()
  expect rows(tab)[0] == "Rice" and column(tab, 1) == painted and painted.starts_with("002")
}

// Pastes one fork of species, whose names start with `genus`, and a grid with every cell known.
// Returns the number of bytes that were pasted.
fn paste_study(tab: BrowserTab, genus: Str, species_count: Size, trait_count: Size) -> Int {
  species = List.filled_by(species_count, number => "{genus} {number}")
  tree_text = "({species.join(",")})"
  var table_text = "Species" + List.filled_by(trait_count, number => ",t{number}").join("")
  for row, name in species {
    table_text.add("\n{name}{(if row == 0 { ",1" } else { ",0" }).repeat(trait_count)}")
  }

  paste_tree(tab, tree_text)
  paste_table(tab, table_text)
  tree_text.size + table_text.size
}

test "the largest study is still there after a reload, with names as long as GenBank's" {
  set_time_limit(240s)

  tab = open_tab("/")
  _ = paste_study(tab, "MN908947.3 Drosophila melanogaster isolate Kenya", 500, 200)
  expect total(tab) == "200"
  tab.reload()
  expect total(tab) == "200"

  // The browser has room to keep it beside another that's as large.
  tab.type("Title of the study", "Flies")
  _ = paste_study(tab, "MN908947.3 Anopheles gambiae sensu stricto Uganda", 500, 199)
  tab.reload()
  expect total(tab) == "199"
  open_example(tab, "Bring back “Flies”")
  expect total(tab) == "200"
}

test "a save is at most twice the size of the text that its study was pasted from" {
  set_time_limit(120s)

  tab = open_tab("/")
  pasted = paste_study(tab, "x".repeat(each(1, 300)), 30, each(1, 40))
  saved = tab.stored(:local, "traits-on-a-tree") else panic("an edit is saved")
  expect saved.size <= 2 * pasted
}

test "another tab's edit is shown, and can't be erased by Undo or by a stroke under way" {
  (first, second) = (open_tab("/"), open_tab("/"))
  first.click(cell(1, 1))
  hold_and_move(first, cell(17, 9), cell(18, 9))
  open_example(second, "Scrambled primates (made-up DNA)")
  first.pointer_up()
  expect rows(first)[0] == "Lemur" and first.is_disabled("Undo")
  expect counts(first) == counts(second)
}

// Loads the page again with this text in its storage, as an earlier visit might have left it.
fn reload_with(tab: BrowserTab, saved: Str, key: Str = "traits-on-a-tree") {
  tab.store(:local, key, saved, is_heard: false)
  tab.reload()
}

// These two are the text that earlier versions saved, for a study of one trait. They're written
// out, and never made by today's code, which could drift without a test noticing.
fn version_1(newick: Str, states: Str, cells: Str) -> Text {
  `{"title":"Old","newick":"$newick","columns":[{"name":"X","states":$states,"cells":$cells}]}`
    .replace("$newick", newick)
    .replace("$states", states)
    .replace("$cells", cells)
}

fn version_2(newick: Str, species: Str, states: Str, cells: Str) -> Text {
  (
    `{"stet_version":2,"title":"Old","newick":"$newick","grid":{"species":$species,`
      + `"columns":[{"name":"X","states":$states,"cells":$cells}]}}`
  )
    .replace("$newick", newick)
    .replace("$species", species)
    .replace("$states", states)
    .replace("$cells", cells)
}

// Opens a save of version 2, whose cells are for A to F.
fn open_version_2(states: Str, cells: Str) -> BrowserTab {
  tab = open_tab("/")
  newick = "(((A, B), (C, D)), (E, F));"
  reload_with(tab, version_2(newick, `["A","B","C","D","E","F"]`, states, cells))
  tab
}

test "a damaged save gives the first example" {
  damaged: List<Text> = [
    `not json`,
    `{"title":"x","newick":"(A,","columns":[]}`,
    `{"title":"x","newick":"(A,B,a)","columns":[]}`,
    version_2("(A,B)", `["A"]`, `["a","b"]`, "[2]"),
    version_2("(A,B)", `["A"]`, `["a","b"]`, "[]"),
    version_1("(A,B)", `["a","b"]`, `{"A":5}`),
  ]
  for saved in damaged {
    tab = open_tab("/")
    reload_with(tab, saved)
    expect total(tab) == "26"
  }
}

const unreadable =
  "The study that's saved in this browser can't be read, so it isn't the one shown."

test "a save whose tree can't be read is reported, and outlasts the next edit" {
  saved = `{"title":"Years of work","newick":"(A,B,a)","columns":[]}`
  tab = open_tab("/")
  reload_with(tab, saved)
  was_told = tab.is_visible(unreadable)
  tab.click(cell(1, 1))
  expect tab.stored(:local, "traits-on-a-tree.unread") == saved and was_told
}

test "wherever a save is damaged, it either opens or is reported and kept" {
  set_time_limit(120s)

  tab = open_tab("/")
  paste_tree(tab, "(Oak,(Fir,Pine))")
  tab.click(cell(1, 1))
  whole = tab.stored(:local, "traits-on-a-tree") else panic("an edit is saved")
  for at in 0..whole.size by 7 {
    damaged = "{whole[..at]}({whole[at + 1..]}"
    tab.store(:local, "traits-on-a-tree.unread", none, is_heard: false)
    reload_with(tab, damaged)
    has_opened = rows(tab).size == 3
    expect tab.is_visible(unreadable) == not has_opened
    tab.click(cell(1, 1))
    expect has_opened or tab.stored(:local, "traits-on-a-tree.unread") == damaged
  }
}

test "a saved state whose name lists several keeps its count, and can be renamed" {
  tab = open_tab("/")
  saved =
    version_1(six_species, `["annual","annual/perennial"]`, `{"A":0,"B":1,"C":0,"D":0,"E":1,"F":0}`)
  reload_with(tab, saved)
  expect column(tab, 1) == "010010" and total(tab) == "2"
  tab.click("Edit X")
  expect tab.value("State 1") == "annual/perennial"
  tab.type("State 1", "biennial")
  tab.click("Save")
  tab.reload()
  expect headline(tab) == "“biennial” arose twice" and total(tab) == "2"
}

// These were saved when a double quote was a part of a name like any other.
test "an earlier save keeps the double quotes in its names" {
  set_time_limit(120s)

  (first, second) = each((`\"A\"`, `\"B\"`), (`\"Pan`, `chimp\"`), (`\"A`, `B`), (`\"A\"`, `A`))
  (newick, states) = ("((1st, 2nd), (C, D));", `["0","1"]`)
  saved = each(
    version_1(newick, states, `{"1st":1,"2nd":1,"C":0,"D":0}`),
    version_2(newick, `["1st","2nd","C","D"]`, states, "[1,1,0,0]"),
  )
  tab = open_tab("/")
  reload_with(tab, saved.replace("1st", first).replace("2nd", second))
  for expected in ["Old", "Saved again"] {
    expect title(tab) == expected
    expect rows(tab) == [first, second, "C", "D"].map(name => name.replace(`\`, ""))
    expect column(tab, 1) == "1100" and total(tab) == "1"
    tab.type("Title of the study", "Saved again")
    tab.reload()
  }
}

test "a saved state called NaN keeps its changes, and so does its export" {
  tab = open_version_2(`["1","NaN"]`, "[0,1,0,0,1,0]")
  expect headline(tab) == "“NaN” arose twice" and total(tab) == "2"
  paste_export(tab)
  expect column(tab, 1) == "1a11a1" and total(tab) == "2"
}

test "a study that was kept before cells had several states is brought back as it was" {
  tab = open_tab("/")
  saved = version_2("((A, B), (C, D));", `["D","A","B","C"]`, `["a","b","c","d"]`, "[3,0,null,2]")
  reload_with(tab, saved, key: "traits-on-a-tree-kept")
  open_example(tab, "Bring back “Old”")
  expect column(tab, 1) == "a?cd" and total(tab) == "2"
}

test "a saved state that's now spelled like a list stays one state, and so does its export" {
  set_time_limit(120s)

  tab = open_version_2(`["G","{AG}"]`, "[0,1,0,0,1,0]")
  expect headline(tab) == `“{AG}” arose twice` and total(tab) == "2"
  paste_export(tab)
  expect headline(tab) == `“{AG}” arose twice` and total(tab) == "2"
}

test "a saved trait with the states 1 and 1.0 keeps its changes, and so does its export" {
  set_time_limit(120s)

  tab = open_version_2(`["0","1","1.0","0.0"]`, "[1,2,1,0,3,0]")
  expect column(tab, 1) == "1a10b0" and total(tab) == "4"
  paste_export(tab)
  expect total(tab) == "4"
  expect List.filled_by(6, row => tab.name_of(cell(row + 1, 1)))
    == ["A, X: 1", "B, X: [1.0]", "C, X: 1", "D, X: 0", "E, X: [0.0]", "F, X: 0"]
}

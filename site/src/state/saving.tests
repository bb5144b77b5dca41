import test_tabs { BrowserTab, open_tab }
import ../helpers {
  cell, column, counts, headline, hold_and_move, open_example, paste_export, paste_table,
  paste_tree, rows, title, total,
}

with test_tabs

test "work is still there after a reload" {
  tab = open_tab("/")
  open_example(tab, "Plants that eat animals")
  expect counts(tab) == "9 6 2 2 1 1"
  tab.click(cell(3, 1))
  painted = column(tab, 1)
  tab.reload()
  expect rows(tab)[0] == "Rice" and column(tab, 1) == painted and painted.starts_with("002")
}

// Pastes one fork of species, whose names start with `genus`, and a grid with every cell known.
// Returns the number of bytes that were pasted.
fn paste_study(tab: BrowserTab, genus: Str, species_count: Size, trait_count: Size) -> Int {
  species = List.filled_by(species_count, number => "{genus} {number}")
  tree_text = "({species.join(",")})"
  var table_text = "Species" + List.filled_by(trait_count, number => ",t{number}").join("")
  for row, name in species {
    table_text.add("\n{name}{(if row == 0 { ",1" } else { ",0" }).repeat(trait_count)}")
  }

  paste_tree(tab, tree_text)
  paste_table(tab, table_text)
  tree_text.size + table_text.size
}

test "the largest study is still there after a reload, with names as long as GenBank's" {
  set_time_limit(240s)

  tab = open_tab("/")
  _ = paste_study(tab, "MN908947.3 Drosophila melanogaster isolate Kenya", 500, 200)
  expect total(tab) == "200"
  tab.reload()
  expect total(tab) == "200"

  // The browser has room to keep it beside another that's as large.
  tab.type("Title of the study", "Flies")
  _ = paste_study(tab, "MN908947.3 Anopheles gambiae sensu stricto Uganda", 500, 199)
  tab.reload()
  expect total(tab) == "199"
  open_example(tab, "Bring back “Flies”")
  expect total(tab) == "200"
}

test "a save is at most twice the size of the text that its study was pasted from" {
  set_time_limit(120s)

  tab = open_tab("/")
  pasted = paste_study(tab, "x".repeat(each(1, 300)), 30, each(1, 40))
  saved = tab.stored(:local, "traits-on-a-tree") else panic("an edit is saved")
  expect saved.size <= 2 * pasted
}

test "an example that replaces someone's work can be undone" {
  tab = open_tab("/")
  tab.click(cell(1, 1))
  open_example(tab, "Scrambled primates (made-up DNA)")
  expect tab.is_visible("The example replaced your study. Undo brings yours back.")
  expect column(tab, 1) == "AAAAAAGAG"
  tab.click("Undo")
  expect total(tab) == "27"
}

test "another tab's edit is shown, and can't be erased by Undo or by a stroke under way" {
  (first, second) = (open_tab("/"), open_tab("/"))
  first.click(cell(1, 1))
  hold_and_move(first, cell(17, 9), cell(18, 9))
  open_example(second, "Scrambled primates (made-up DNA)")
  first.pointer_up()
  expect rows(first)[0] == "Lemur" and first.is_disabled("Undo")
  expect counts(first) == counts(second)
}

test "a damaged save gives the first example" {
  for saved in [
    `not json`,
    `{"title":"x","newick":"(A,","columns":[]}`,
    `{"title":"x","newick":"(A,B,a)","columns":[]}`,
    `{"stet_version":2,"title":"x","newick":"(A,B)","grid":{"species":["A"],"columns":[{"name":"n","states":["a","b"],"cells":[2]}]}}`,
    `{"stet_version":2,"title":"x","newick":"(A,B)","grid":{"species":["A"],"columns":[{"name":"n","states":["a","b"],"cells":[]}]}}`,
    `{"title":"x","newick":"(A,B)","columns":[{"name":"n","states":["a","b"],"cells":{"A":5}}]}`,
  ] {
    tab = open_tab("/")
    tab.store(:local, "traits-on-a-tree", saved, is_heard: false)
    tab.reload()
    expect total(tab) == "26"
  }
}

const unreadable =
  "The study that's saved in this browser can't be read, so it isn't the one shown."

test "a save whose tree can't be read is reported, and outlasts the next edit" {
  saved = `{"title":"Years of work","newick":"(A,B,a)","columns":[]}`
  tab = open_tab("/")
  tab.store(:local, "traits-on-a-tree", saved, is_heard: false)
  tab.reload()
  was_told = tab.is_visible(unreadable)
  tab.click(cell(1, 1))
  expect tab.stored(:local, "traits-on-a-tree.unread") == saved and was_told
}

test "wherever a save is damaged, it either opens or is reported and kept" {
  set_time_limit(120s)

  tab = open_tab("/")
  paste_tree(tab, "(Oak,(Fir,Pine))")
  tab.click(cell(1, 1))
  whole = tab.stored(:local, "traits-on-a-tree") else panic("an edit is saved")
  for at in 0..whole.size by 7 {
    damaged = "{whole[..at]}({whole[at + 1..]}"
    tab.store(:local, "traits-on-a-tree", damaged, is_heard: false)
    tab.store(:local, "traits-on-a-tree.unread", none, is_heard: false)
    tab.reload()
    has_opened = rows(tab).size == 3
    expect tab.is_visible(unreadable) == not has_opened
    tab.click(cell(1, 1))
    expect has_opened or tab.stored(:local, "traits-on-a-tree.unread") == damaged
  }
}

test "a saved state whose name lists several keeps its count, and can be renamed" {
  tab = open_tab("/")
  saved = `{"title":"Plants","newick":"(((A,B),(C,D)),(E,F));","columns":[{"name":"Life span",`
    + `"states":["annual","annual/perennial"],"cells":{"A":0,"B":1,"C":0,"D":0,"E":1,"F":0}}]}`
  tab.store(:local, "traits-on-a-tree", saved, is_heard: false)
  tab.reload()
  expect column(tab, 1) == "010010" and total(tab) == "2"
  tab.click("Edit Life span")
  expect tab.value("State 1") == "annual/perennial"
  tab.type("State 1", "biennial")
  tab.click("Save")
  tab.reload()
  expect headline(tab) == "“biennial” arose twice" and total(tab) == "2"
}

// These were saved when a double quote was a part of a name like any other.
test "an earlier save keeps the double quotes in its names" {
  set_time_limit(120s)

  (first, second) = each((`\"A\"`, `\"B\"`), (`\"Pan`, `chimp\"`), (`\"A`, `B`), (`\"A\"`, `A`))
  start = `{"title":"Old","newick":"((1st, 2nd), (C, D));",`
  trait_start = `{"name":"X","states":["0","1"],"cells":`
  version_1 = start + `"columns":[` + trait_start + `{"1st":1,"2nd":1,"C":0,"D":0}}]}`
  version_2 = start
    + `"stet_version":2,"grid":{"species":["1st","2nd","C","D"],"columns":[`
    + trait_start
    + `[1,1,0,0]}]}}`
  saved = each(version_1, version_2).replace("1st", first).replace("2nd", second)
  tab = open_tab("/")
  tab.store(:local, "traits-on-a-tree", saved, is_heard: false)
  for expected in ["Old", "Saved again"] {
    tab.reload()
    expect title(tab) == expected
    expect rows(tab) == [first, second, "C", "D"].map(name => name.replace(`\`, ""))
    expect column(tab, 1) == "1100" and total(tab) == "1"
    tab.type("Title of the study", "Saved again")
  }
}

test "a saved state called NaN keeps its changes, and so does its export" {
  tab = open_tab("/")
  saved = `{"stet_version":2,"title":"Old","newick":"(((A, B), (C, D)), (E, F));","grid":{`
    + `"species":["A","B","C","D","E","F"],`
    + `"columns":[{"name":"X","states":["1","NaN"],"cells":[0,1,0,0,1,0]}]}}`
  tab.store(:local, "traits-on-a-tree", saved, is_heard: false)
  tab.reload()
  expect headline(tab) == "“NaN” arose twice" and total(tab) == "2"
  paste_export(tab)
  expect column(tab, 1) == "1a11a1" and total(tab) == "2"
}

test "a study that was kept before cells had several states is brought back as it was" {
  tab = open_tab("/")
  saved = `{"stet_version":2,"title":"Old","newick":"((A, B), (C, D));","grid":{`
    + `"species":["D","A","B","C"],`
    + `"columns":[{"name":"X","states":["a","b","c","d"],"cells":[3,0,null,2]}]}}`
  tab.store(:local, "traits-on-a-tree-kept", saved, is_heard: false)
  tab.reload()
  open_example(tab, "Bring back “Old”")
  expect column(tab, 1) == "a?cd" and total(tab) == "2"
}

test "a saved state that's now spelled like a list stays one state, and so does its export" {
  set_time_limit(120s)

  tab = open_tab("/")
  saved = `{"stet_version":2,"title":"Old","newick":"(((A, B), (C, D)), (E, F));","grid":{`
    + `"species":["A","B","C","D","E","F"],`
    + `"columns":[{"name":"X","states":["G","{AG}"],"cells":[0,1,0,0,1,0]}]}}`
  tab.store(:local, "traits-on-a-tree", saved, is_heard: false)
  tab.reload()
  expect headline(tab) == `“{AG}” arose twice` and total(tab) == "2"
  paste_export(tab)
  expect headline(tab) == `“{AG}” arose twice` and total(tab) == "2"
}

test "a saved trait with the states 1 and 1.0 keeps its changes, and so does its export" {
  set_time_limit(120s)

  tab = open_tab("/")
  saved = `{"stet_version":2,"title":"Old","newick":"(((A, B), (C, D)), (E, F));","grid":{`
    + `"species":["A","B","C","D","E","F"],`
    + `"columns":[{"name":"X","states":["0","1","1.0","0.0"],"cells":[1,2,1,0,3,0]}]}}`
  tab.store(:local, "traits-on-a-tree", saved, is_heard: false)
  tab.reload()
  expect column(tab, 1) == "1a10b0" and total(tab) == "4"
  paste_export(tab)
  expect total(tab) == "4"
  expect List.filled_by(6, row => tab.name_of(cell(row + 1, 1)))
    == ["A, X: 1", "B, X: [1.0]", "C, X: 1", "D, X: 0", "E, X: [0.0]", "F, X: 0"]
}

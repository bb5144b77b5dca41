import test_tabs { BrowserTab, css, open_tab }
import ../helpers {
  cell, colors, headline, marked, open_six_species, paste_table, paste_tree, total,
}
import ../rules/helpers as samples { table_with }

with test_tabs

fn listed_changes(tab: BrowserTab) -> List<Text> {
  whats = tab.texts(css(".changes .what"))
  places = tab.texts(css(".changes .where"))
  List.filled_by(places.size, row => "{places[row]}: {whats[row]}")
}

test "it says how often a state arose, and where" {
  tab = open_tab("/")
  expect tab.texts(css(".score")) == ["2 changes; an ideal tree needs 1"]
  expect headline(tab) == "Arose twice"
  expect listed_changes(tab)
    == ["Bat: absent → present", "Ostrich + Penguin + Eagle: absent → present"]
  tab.click("Trace Flippers")
  expect headline(tab) == "Arose 4 times"
  tab.click("Trace Covering")
  expect headline(tab) == "“bare” may have arisen more than once"
  expect listed_changes(tab)[..2] == ["Hippo + Dolphin: hair → bare", "Frog: in some histories"]
  tab.click("Trace Milk")
  expect headline(tab) == "Fits the tree" and tab.texts(css(".score")) == ["1 change"]
  tab.click("Trace Hooves")
  expect headline(tab) == "May have arisen more than once"
}

test "a loss is told as a return to the ancestral state" {
  tab = open_tab("/")
  tab.click(cell(5, 5))
  tab.press("0")
  expect headline(tab) == "Went back to the ancestral state"
  expect listed_changes(tab) == ["Platypus + 9 more: absent → present", "Mouse: present → absent"]
  tab.click(cell(8, 5))
  tab.press("0")
  expect headline(tab) == "Was lost twice"
}

test "equally short histories can be seen one at a time" {
  tab = open_tab("/")
  tab.click("Trace Hooves")
  expect tab.texts(css(".panel h3"))[0].lower_ascii() == "2 equally short histories"
  tab.click("Next history")
  expect marked(tab, "certain") == ["Cow", "Hippo"] and marked(tab, "possible").is_empty()
  tab.click("Next history")
  expect listed_changes(tab)
    == ["Cow + Hippo + Dolphin: absent → present", "Dolphin: present → absent"]

  // One history doesn't make an ancestor certain.
  expect colors(tab, "Ancestor of Hippo + Dolphin: absent or present") == [0, 1]
  tab.click("Next history")
  expect tab.texts(css(".position")) == ["History 1"]
  tab.click("Show all")
  expect marked(tab, "possible").size == 4
}

test "a history is let go when its trait is changed or left" {
  tab = open_tab("/")
  tab.click("Trace Hooves")
  tab.click("Previous history")
  expect tab.texts(css(".position")) == ["History 2"]
  tab.click("Trace Wings")
  tab.click("Trace Hooves")
  expect tab.texts(css(".position")) == ["All of them at once"]
  tab.click("Previous history")
  tab.click(cell(11, 3))
  expect listed_changes(tab) == ["Cow + Hippo + Dolphin: absent → present"]
}

test "a verdict on several states lists them, and says the rest once" {
  tab = open_six_species()
  for (cells, changes, verdict) in [
    ("1 0 1 0 ? ?", "2", "“0” or “1” may have arisen more than once"),
    (
      "present absent present absent ? ?",
      "2",
      "May have been lost more than once, or arisen more than once",
    ),
    ("a b c a b c", "4", "“a”, “b” or “c” may have arisen more than once"),
  ] {
    paste_table(tab, table_with(cells.words().list().map(word => Text(word))))
    tab.click("Trace")
    expect total(tab) == changes and headline(tab) == verdict
    tab.click("Summary")
    expect tab.texts(css(".summary td small")) == [verdict]
  }
}

test "with cells of several states, nothing says that a state has to appear twice" {
  set_time_limit(120s)

  tab = open_six_species()
  paste_table(tab, table_with(["1/2", "1/3", "0", "0", "0", "0"]))
  expect headline(tab) == "Fits the tree" and tab.texts(css(".score")) == ["1 change"]
  expect colors(tab, "Ancestor of A + B: 1") == [1] and tab.count(css(".stepper")) == 0

  cases: List<(List<Text>, Text, Text)> = [
    (
      ["0", "1/2", "0", "1/3", "0", "0"],
      "“1” may have arisen more than once",
      "4 equally short histories",
    ),
    (
      ["1/2", "0", "1/2", "0/2", "0/2", "1"],
      "Another tree needs fewer changes",
      "where it changed",
    ),
  ]
  for (cells, verdict, heading) in cases {
    paste_table(tab, table_with(cells))
    tab.click("Trace")
    expect headline(tab) == verdict
      and tab.texts(css(".score")) == ["2 changes; an ideal tree needs 1"]
    expect tab.texts(css(".panel h3"))[0].lower_ascii() == heading
    expect not tab.has_text(css(".verdict p"), "appear")
    tab.click("Summary")
    expect tab.texts(css(".summary td small")) == [verdict]
    expect tab.texts(css(".lead")) == [
      "Of 2 changes, 1 is extra, compared with each trait's ideal tree. That's a consistency index of 0.50.",
    ]
  }

  paste_table(tab, table_with(["1", "0", "1", "0", "?", "?"]))
  tab.click("Trace")
  expect tab.has_text(css(".verdict p"), "Some state has to appear more than once")
}

fn expect_verdict(tab: BrowserTab, verdict: Str) {
  tab.click("Trace")
  expect headline(tab) == verdict
  tab.click("Summary")
  expect tab.texts(css(".summary td small")) == [verdict]
}

test "beside another state that arose twice, absent and present are named" {
  set_time_limit(120s)

  tab = open_tab("/")
  paste_tree(tab, """
    #NEXUS
    BEGIN DATA; DIMENSIONS NCHAR=1;
    CHARSTATELABELS 1 Eyes / present reduced absent;
    MATRIX A 1 B 0 C 2 D 0 E 1 F 0 G 2 H 0 I 0;
    END;
    BEGIN TREES; TREE t = (((A,B),(C,D)),((E,F),(G,H)),I); END;
    """)
  expect total(tab) == "4"
  expect_verdict(tab, "“reduced” arose twice and “absent” arose twice")
  for (cells, verdict) in [
    (
      "reduced absent present absent reduced absent present absent absent",
      "“reduced” arose twice and “present” arose twice",
    ),
    ("absent present present present absent present present present present", "Was lost twice"),
  ] {
    paste_table(tab, table_with(cells.words().list().map(word => Text(word))))
    expect_verdict(tab, verdict)
  }
}

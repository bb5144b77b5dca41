import test_tabs { css, open_tab }
import ./helpers {
  column, counts, drawn_tree, headline, marked, paste_table, paste_tree, rows, section, total,
}

with test_tabs

test "the first screen counts each trait of the example" {
  tab = open_tab("/")
  expect counts(tab) == "2 4 2 2 1 1 3 2 2 4 3" and total(tab) == "26"
  expect rows(tab)[..3] == ["Frog", "Platypus", "Kangaroo"]
  expect column(tab, 1) == "000001000000000111" and column(tab, 10) == "01111111100222?333"
  expect tab.texts(css(".count:not(.repeats)")) == ["1", "1"]
}

test "the example in README.md runs as it's shown there" {
  set_time_limit(120s)

  tab = open_tab("/")
  tab.set_reduced_motion(true)
  paste_tree(tab, "(Frog,((Mouse,Bat),(Eagle,(Lizard,Crocodile))));")
  paste_table(tab, """
    Species,Wings,Milk,Gizzard
    Frog,absent,absent,absent
    Mouse,absent,present,absent
    Bat,present,present,absent
    Eagle,present,absent,present
    Lizard,absent,absent,absent
    Crocodile,absent,absent,present
    """)
  expect counts(tab) == "2 1 2" and total(tab) == "5"
  expect headline(tab) == "Arose twice" and marked(tab, "certain") == ["Bat", "Eagle"]
  tab.click("Summary")
  expect tab.texts(css(".summary td .link")) == ["Wings", "Gizzard", "Milk"]
  expect tab.texts(css(".summary td small"))
    == ["Arose twice", "May have arisen more than once", "Fits the tree"]
  tab.click(section("Conflicts"))
  expect tab.texts(css(".choice")) == ["Wings against Milk", "Wings against Gizzard"]
  tab.click(section("Swaps"))
  expect tab.texts(css(".pair")) == ["Eagle ⇄ Lizard"]
  expect tab.texts(css(".saving")) == ["5 → 4 changes"]
  tab.click("Swap Eagle with Lizard")
  expect drawn_tree(tab) == "(Frog,((Mouse,Bat),(Lizard,(Eagle,Crocodile))))"
  expect counts(tab) == "2 1 1"
}

test "the help opens and closes" {
  tab = open_tab("/")
  tab.click("How it works")
  expect tab.has_text(css("dialog"), "The slices aren't probabilities.")
  tab.press("escape")
  expect tab.count(css("dialog")) == 0
}

test "the page fits a phone, and keeps its place when that's turned" {
  tab = open_tab("/")
  tab.resize(390, 800)
  tab.click("Trace Flippers")
  tab.click("Summary")
  expect not tab.overflows_horizontally(css("html"))
  tab.resize(1000, 390)
  expect tab.texts(css(".summary [aria-pressed=true]")) == ["Flippers"]
}

test "random use never breaks the page" {
  set_time_limit(180s)

  tab = open_tab("/")
  tab.set_reduced_motion(true)
  tab.run_random_steps(150)
}

import test_tabs { BrowserTab, css, open_tab, role, wait }
import ../helpers {
  column, counts, drawn_tree, open_example, paste_table, paste_tree, rows, section, total,
}

with test_tabs

fn open_puzzle() -> BrowserTab {
  tab = open_tab("/")
  open_example(tab, "Scrambled primates (made-up DNA)")
  tab.click(section("Swaps"))
  tab
}

test "a suggestion gives its saving, and the traits that gain or lose by it" {
  tab = open_tab("/")
  tab.click(section("Swaps"))
  expect tab.texts(css(".pair"))[0] == "Cow ⇄ Dolphin"
  expect tab.texts(css(".saving"))[0] == "26 → 25 changes"
  expect tab.texts(css(".effects"))[0] == "Hooves (−1), Covering (+1), Grazes (−1)"
}

test "every swap that helps is listed" {
  tab = open_puzzle()
  expect tab.texts(css(".pair"))
    == ["Macaque ⇄ Marmoset", "Orangutan ⇄ Gibbon", "Chimpanzee ⇄ Gorilla"]
  expect tab.texts(css(".lead:has(+ ul)"))
    == ["3 of the 14 swaps of neighboring branches would lower the total."]
  expect tab.texts(section("Swaps")) == ["Swaps 3"]
}

test "a suggestion is shaded while it's pointed at, and made just once by a double click" {
  tab = open_puzzle()
  tab.hover("Swap Orangutan with Gibbon")
  expect tab.texts(css("[data-shade] .species")) == ["Orangutan", "Gibbon"]
    and tab.count(css(".shade")) == 2
  tab.hover(css("h1"))
  expect tab.count(css("[data-shade], .shade")) == 0
  tab.double_click("Swap Orangutan with Gibbon")
  expect total(tab) == "18" and counts(tab) == "2 1 1 1 2 2 1 4 1 3"
  expect rows(tab)[4..6] == ["Gibbon", "Orangutan"]
  expect column(tab, 3) == "GGGGGAAAA"
  tab.click("Undo")
  expect total(tab) == "20" and tab.count(css(".pair")) == 3
}

test "making the best swap again and again unscrambles the tree" {
  tab = open_puzzle()
  before = rows(tab)
  tab.click("Keep making the best swap")
  wait(7s)
  expect total(tab) == "12" and rows(tab).sorted() == before.sorted()
  expect rows(tab)[2..7] == ["Gibbon", "Orangutan", "Gorilla", "Chimpanzee", "Human"]
  expect tab.has_text(role(:tabpanel), "No swap of neighboring branches lowers the total.")
  expect not tab.is_visible("Stop swapping")
}

test "the swapping stops when the person steps in" {
  set_time_limit(120s)

  // These times are just after the first swap, and just before the second.
  (time, step) = (each(1s, 1800ms), each("Stop swapping", "Undo", "Summary"))
  tab = open_puzzle()
  tab.set_reduced_motion(true)
  tab.click("Keep making the best swap")
  wait(time)
  tab.click(step)
  wait(5s)
  expect total(tab) == if step == "Undo" { "20" } else { "18" }
}

test "swapped rows slide to their places, even if the swap is undone on the way" {
  tab = open_puzzle()
  top_of = css(".grid tbody .species", text: "Gibbon")
  (start, row) = (tab.bounding_box(top_of).y, 30.0)
  tab.click("Swap Orangutan with Gibbon")
  wait(250ms)
  expect start - row < tab.bounding_box(top_of).y < start
  tab.click("Undo")
  wait(1s)
  expect tab.bounding_box(top_of).y == start
}

test "a suggestion names and shades the branches that move, and the outgroup stays" {
  set_time_limit(120s)

  tab = open_tab("/")
  paste_tree(tab, "(Lamprey,(Shark,(Frog,Lizard,Mouse)));")
  paste_table(tab, "Species,X\nLamprey,1\nShark,0\nFrog,0\nLizard,1\nMouse,1")
  tab.click(section("Swaps"))
  expect tab.texts(css(".pair")) == ["Shark ⇄ Lizard and Mouse"]
  expect tab.texts(css(".saving")) == ["2 → 1 change"]
  button = "Swap Shark with Lizard and Mouse"
  tab.hover(button)
  for (side, species) in [(0, "Shark"), (1, "Lizard Mouse")] {
    expect tab.texts(css("[data-shade='{side}'] .species")).join(" ") == species
    expect tab.count(css(".shade[data-side='{side}']")) == side + 1
  }

  tab.click(each(button, "Keep making the best swap"))
  wait(3s)
  expect drawn_tree(tab) == "(Lamprey,(Lizard,Mouse,(Shark,Frog)))" and total(tab) == "1"
  tab.click("Undo")
  wait(1s)
  expect drawn_tree(tab) == "(Lamprey,(Shark,(Frog,Lizard,Mouse)))" and total(tab) == "2"
}

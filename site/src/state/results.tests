import random
import test_tabs { BrowserTab, css, open_tab, wait }
import ../helpers { cell, column, counts, drawn_tree, paste_table, paste_tree, rows, section }
import ../rules/helpers as samples { trait_of, tree_of }
import ../rules/search { Search }
import ../wording

with test_tabs

const trait_names: List<Text> = ["One", "Two", "Three"]

const trees: List<Text> = ["(A,(B,(C,D,E),F))", "((F,A),((B,E),(C,D)))", "(A,B,(D,(C,(E,F))))"]

type Step = paint | best_swap | undo | redo | new_tree | reload | paint_in_other_tab

// A column of the grid, read from the page. The species are A to F, in any order.
fn trait_on(tab: BrowserTab, number: Int) -> Trait {
  (names, cells) = (rows(tab), column(tab, number))
  by_name = names.sorted().map(name => names.find(name) else panic("it's one of them"))
  trait_of(by_name.map(row => Text(cells[row..=row])).join(""), state_count: 3)
}

// The proofs say that the rules' answers are right. This checks that the page shows them for the
// very tree and grid that it has drawn, and not for an earlier one.
fn expect_fresh_answers(tab: BrowserTab) {
  tree = tree_of(drawn_tree(tab))
  shown = [1, 2, 3].map(number => trait_on(tab, number))
  var search = Search(tree, shown)
  expect counts(tab) == search.counts.map(count => "{count}").join(" ")

  tab.click("Summary")
  names = tab.texts(css(".summary td .link"))
  for row, verdict in tab.texts(css(".summary td small")) {
    listed = shown[trait_names.find(names[row]) else panic("it's one of the three")]
    named = Trait("", ["0", "1", "2"])
    expect verdict == wording.headline(named, origins.verdict_on(tree, listed))
  }

  tab.click(section("Conflicts"))
  expect tab.texts(css(".choice")) == find_all(tree.species(), shown)
    .map(pair => "{trait_names[pair.first]} against {trait_names[pair.second]}")

  while not search.is_done() { search.try_next() }
  tab.click(section("Swaps"))
  expect tab.texts(css(".pair")) == search.ranked().map(found => {
    (uppers, lowers) = found.swap.sides(tree)
    "{wording.side_name(tree, uppers)} ⇄ {wording.side_name(tree, lowers)}"
  })
}

test "after any run of edits, the answers are for the tree and the grid that are drawn" {
  set_time_limit(240s)

  (tab, other) = (open_tab("/"), open_tab("/"))
  tab.set_reduced_motion(true)
  paste_tree(tab, trees[0])
  paste_table(tab, "Species,One,Two,Three\nA,1,0,2\nB,0,1,2\nC,0,0,1\nD,1,1,0\nE,1,2,?\nF,2,0,1")
  expect_fresh_answers(tab)

  // Each kind of step is taken twice.
  var rng = random.new(each(1, 2))
  var steps: List<Step> = Step.all[..] + Step.all
  rng.shuffle(edit steps)
  for step in steps {
    wait(1s)
    any_cell = cell(1 + rng.below(6), 1 + rng.below(3))
    match step {
      :paint => tab.click(any_cell)
      :best_swap => if tab.count(css(".suggestion")) > 0 {
        tab.click(css(".suggestion:first-of-type > button"))
      }
      :undo => {
        tab.click(any_cell)
        tab.click("Undo")
      }
      :redo => {
        tab.click(any_cell)
        tab.click("Undo")
        tab.click("Redo")
      }
      :new_tree => paste_tree(tab, trees[rng.below(trees.size)])
      :reload => tab.reload()
      :paint_in_other_tab => other.click(any_cell)
    }

    wait(1s)
    expect_fresh_answers(tab)
  }
}

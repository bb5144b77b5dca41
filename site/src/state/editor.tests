import test_tabs { BrowserTab, css, open_tab }
import ../helpers { column, drawn_tree, open_example, paste_table, paste_tree, total }

with test_tabs

// What the Examples menu has after its three examples.
fn offers(tab: BrowserTab) -> List<Text> {
  tab.click("Examples")
  items = tab.texts(css("[role=menuitem]"))
  tab.press("escape")
  items[3..]
}

fn title(tab: BrowserTab) -> Text { tab.value("Title of the study") }

fn make_ferns(tab: BrowserTab) {
  paste_tree(tab, "((A,B),(C,D));")
  paste_table(tab, "Species,Spores\nA,1\nB,0\nC,1\nD,0")
  tab.type("Title of the study", "Ferns")
}

fn shows_ferns(tab: BrowserTab) -> Bool {
  title(tab) == "Ferns"
    and drawn_tree(tab) == "((A,B),(C,D))"
    and column(tab, 1) == "1010"
    and total(tab) == "2"
}

test "a study that a new tree replaced can be brought back after examples and a reload" {
  set_time_limit(120s)

  tab = open_tab("/")
  tab.set_reduced_motion(true)
  expect offers(tab).is_empty()
  make_ferns(tab)
  paste_tree(tab, "((P,Q),(R,S));")
  open_example(tab, "Plants that eat animals")
  open_example(tab, "Scrambled primates (made-up DNA)")
  tab.reload()
  expect offers(tab) == ["Bring back “Ferns”"]
  open_example(tab, "Bring back “Ferns”")
  expect shows_ferns(tab)
  tab.click("Undo")
  expect title(tab) == "Scrambled primates (made-up DNA)" and total(tab) == "20"
  expect offers(tab) == ["Bring back “Ferns”"]
}

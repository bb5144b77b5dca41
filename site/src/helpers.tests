// Ways to read the page back, for its tests.
import test_tabs { BrowserTab, css }

pub fn counts(tab: BrowserTab) -> Text { tab.texts(css(".count")).join(" ") }

pub fn total(tab: BrowserTab) -> Text { tab.texts(css(".total strong")).join("") }

pub fn rows(tab: BrowserTab) -> List<Text> { tab.texts(css("tbody .species")) }

// A column of the grid from top to bottom, as in "0110?". The first column is 1.
pub fn column(tab: BrowserTab, number: Int) -> Text {
  tab.texts(css(".grid td:nth-of-type({number})")).join("")
}

// The branches whose change is "certain" or "possible".
pub fn marked(tab: BrowserTab, change: Str) -> List<Text> {
  selector = ".branch[data-change={change}]:has(.change)"
  List
    .filled_by(
      tab.count(css(selector)),
      index => tab.attribute(css(":nth-child({index + 1} of {selector})"), "data-branch") else "",
    )
    .sorted()
}

// The states whose colors are in the pie that has this label.
pub fn colors(tab: BrowserTab, label: Str) -> List<Int> {
  List
    .filled_by(8, state => state)
    .filter(state => tab.count(css(".node[aria-label='{label}'] [data-state='{state}']")) > 0)
}

// Both numbers count from 1.
pub fn cell(row: Int, column: Int) -> Text { css("#cell-{row - 1}-{column - 1}") }

// Presses on one cell and moves to another, without letting go.
pub fn hold_and_move(tab: BrowserTab, from: Str, to: Str) {
  tab.hover(from)
  tab.pointer_down()
  tab.hover(to)
}

pub fn open_swaps(tab: BrowserTab) { tab.click(css("[role=tab]:nth-child(4)")) }

pub fn open_example(tab: BrowserTab, title: Str) {
  tab.click("Examples")
  tab.click(title)
}

pub fn paste_tree(tab: BrowserTab, newick: Str) {
  tab.click("Paste a tree")
  tab.paste("Newick", newick)
  tab.click("Use this tree")
}

pub fn paste_table(tab: BrowserTab, text: Str) {
  tab.click("Paste a table")
  tab.paste("Table", text)
  tab.click("Use this table")
}

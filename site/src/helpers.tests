// Ways to use the page and to read it back, for its tests.
import test_tabs { BrowserTab, css, open_tab }
import ./layout { row_height }
import ./rules/helpers as samples { ladder, six_species }

pub fn counts(tab: BrowserTab) -> Text { tab.texts(css(".count")).join(" ") }

pub fn total(tab: BrowserTab) -> Text { tab.texts(css(".total strong")).join("") }

pub fn title(tab: BrowserTab) -> Text { tab.value("Title of the study") }

pub fn headline(tab: BrowserTab) -> Text { tab.texts(css(".verdict strong")).join("") }

pub fn rows(tab: BrowserTab) -> List<Text> { tab.texts(css("tbody .species")) }

// A column of the grid from top to bottom, as in "0110?". The first column is 1.
pub fn column(tab: BrowserTab, number: Int) -> Text {
  tab.texts(css(".grid td:nth-of-type({number})")).join("")
}

// The same, with a space between the cells, as in "0 12 ?".
pub fn cells_in(tab: BrowserTab, number: Int) -> Text {
  tab.texts(css(".grid td:nth-of-type({number})"))
    .map(text => text.words().list().join(""))
    .join(" ")
}

// The branches whose change is "certain" or "possible".
pub fn marked(tab: BrowserTab, change: Str) -> List<Text> {
  selector = ".branch[data-change={change}]:has(.change)"
  List
    .filled_by(
      tab.count(css(selector)),
      index => tab.attribute(css(":nth-child({index + 1} of {selector})"), "data-branch") else "",
    )
    .sorted()
}

// The states whose colors are in the pie that has this label.
pub fn colors(tab: BrowserTab, label: Str) -> List<Int> {
  List
    .filled_by(8, state => state)
    .filter(state => tab.count(css(".node[aria-label='{label}'] [data-state='{state}']")) > 0)
}

data Spot { x: Text, y: F64 }
data Line { from: Spot, to: Spot }

// `end` is 1 for where a line starts, and 2 for where it stops.
fn spot_of(tab: BrowserTab, line: Str, end: Int) -> Spot {
  Spot {
    x: tab.attribute(css(line), "x{end}") else panic("a line has an x"),
    y: tab.attribute(css(line), "y{end}")?.to_float() else panic("a line has a y"),
  }
}

// Reads the tree as a person does, by following the lines from the root to the names in the grid.
pub fn drawn_tree(tab: BrowserTab) -> Text {
  lines = List.filled_by(tab.count(css(".branch")), index => {
    branch = ":nth-child({index + 1} of .branch)"
    Line {
      from: spot_of(tab, "{branch} > line:first-of-type", 1),
      to: spot_of(tab, "{branch} > line:last-of-type", 2),
    }
  })

  followed(lines, rows(tab), spot_of(tab, ".drawing > line:first-of-type", 2))
}

fn followed(lines: [Line], names: [Text], spot: Spot) -> Text {
  ends = lines.filter(line => line.from == spot).map(line => line.to)
  if ends.is_empty() {
    return names[(spot.y / F64(row_height)).to_int_clamped(0, names.size)]
  }

  "({ends.map(end => followed(lines, names, end)).join(",")})"
}

// Both numbers count from 1.
pub fn cell(row: Int, column: Int) -> Text { css("#cell-{row - 1}-{column - 1}") }

// Presses on one cell and moves to another, without letting go.
pub fn hold_and_move(tab: BrowserTab, from: Str, to: Str) {
  tab.hover(from)
  tab.pointer_down()
  tab.hover(to)
}

// Clicks wherever the pointer was left, whatever has come to be there.
pub fn click_in_place(tab: BrowserTab) {
  tab.pointer_down()
  tab.pointer_up()
}

// One of the panel's tabs, whose text may end with a count.
pub fn section(name: Str) -> Text { css("[role=tab]", showing: name) }

pub fn open_example(tab: BrowserTab, item: Str) {
  tab.click("Examples")
  tab.click(item)
}

pub fn paste_tree(tab: BrowserTab, newick: Str) {
  tab.click("Paste a tree")
  tab.paste("Newick", newick)
  tab.click("Use this tree")
}

pub fn paste_table(tab: BrowserTab, text: Str) {
  tab.click("Paste a table")
  tab.paste("Table", text)
  tab.click("Use this table")
}

pub fn open_six_species() -> BrowserTab {
  tab = open_tab("/")
  paste_tree(tab, six_species)
  tab
}

pub fn export(tab: BrowserTab, item: Str) {
  tab.click("Export")
  tab.click(item)
}

pub fn latest_download(tab: BrowserTab) -> Text {
  tab.downloads().last()?.text() else panic("something was downloaded")
}

pub fn paste_export(tab: BrowserTab) {
  export(tab, "Download the grid as CSV")
  paste_table(tab, latest_download(tab))
}

// A ladder of 500 species, which is the largest and deepest tree that the page takes. In every
// trait the first 250 species have a 1, except that the 250th and the 251st are the wrong way
// round.
pub fn open_deepest_tree() -> BrowserTab {
  var table_text = "Species,a,b,c,d"
  for number in 1..=500 {
    table_text.add(
      "\ns{number}{(if number < 250 or number == 251 { ",1" } else { ",0" }).repeat(4)}"
    )
  }

  tab = open_tab("/")
  paste_tree(tab, ladder(500))
  tab.click(section("Swaps"))
  paste_table(tab, table_text)
  tab
}

// The Wings column of the first example, before any edit.
pub const example_wings = "000001000000000111"

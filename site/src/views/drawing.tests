import test_tabs { BrowserTab, css, open_tab }
import ../helpers { paste_tree, rows }

with test_tabs

data Spot { x: Text, y: F64 }
data Line { from: Spot, to: Spot }

// `end` is 1 for where a line starts, and 2 for where it stops.
fn spot_of(tab: BrowserTab, line: Str, end: Int) -> Spot {
  Spot {
    x: tab.attribute(css(line), "x{end}") else panic("a line has an x"),
    y: tab.attribute(css(line), "y{end}")?.to_float() else panic("a line has a y"),
  }
}

// Reads the tree as a person does, by following the lines from the root to the names in the grid.
fn drawn_tree(tab: BrowserTab) -> Text {
  lines = List.filled_by(tab.count(css(".branch")), index => {
    branch = ":nth-child({index + 1} of .branch)"
    Line {
      from: spot_of(tab, "{branch} > line:first-of-type", 1),
      to: spot_of(tab, "{branch} > line:last-of-type", 2),
    }
  })

  followed(lines, rows(tab), spot_of(tab, ".drawing > line:first-of-type", 2))
}

fn followed(lines: [Line], names: [Text], spot: Spot) -> Text {
  ends = lines.filter(line => line.from == spot).map(line => line.to)
  if ends.is_empty() {
    return names[(spot.y / F64(row_height)).to_int_clamped(0, names.size)]
  }

  "({ends.map(end => followed(lines, names, end)).join(",")})"
}

test "the lines lead from the root to the names just as the pasted brackets do" {
  tab = open_tab("/")
  tab.set_reduced_motion(true)
  for newick in ["(A,B)", "(((A,B),C),D)", "(A,(B,C,(D,E),F),((G,H),I))"] {
    paste_tree(tab, newick)
    expect drawn_tree(tab) == newick
  }
}

test "the lines follow a swap, and its undoing" {
  tab = open_tab("/")
  tab.set_reduced_motion(true)
  paste_tree(tab, "(A,(B,C,(D,E),F),((G,H),I))")
  tab.click("Ancestor of D + E: absent or present")
  tab.click("Swap with…")
  tab.click("A: unknown")
  expect drawn_tree(tab) == "((D,E),(B,C,A,F),((G,H),I))"
  tab.click("Undo")
  expect drawn_tree(tab) == "(A,(B,C,(D,E),F),((G,H),I))"
}

import test_tabs { css, open_tab }
import ./helpers { colors, column, counts, marked, rows, total }

with test_tabs

test "the first screen counts each trait of the example" {
  tab = open_tab("/")
  expect counts(tab) == "2 4 2 2 1 1 3 2 2 4 3" and total(tab) == "26"
  expect rows(tab)[..3] == ["Frog", "Platypus", "Kangaroo"]
  expect column(tab, 1) == "000001000000000111" and column(tab, 10) == "01111111100222?333"
  expect tab.texts(css(".count:not(.repeats)")) == ["1", "1"]
}

test "wings are drawn as arising twice" {
  tab = open_tab("/")
  expect marked(tab, "certain") == ["Bat", "Ostrich + Penguin + Eagle"]
  expect marked(tab, "possible").is_empty()
  expect colors(tab, "Ancestor of Penguin + Eagle: present") == [1]
  expect colors(tab, "The root: absent") == [0]
}

test "a branch runs from its parent to its own node, and changes color at its diamond" {
  tab = open_tab("/")
  lines = [1, 2, 3].map(number => css("[data-branch='Bat'] line:nth-of-type({number})"))
  expect lines.map(line => tab.attribute(line, "data-state") else "") == ["0", "0", "1"]
  parent = css("svg:has(> .node[aria-label='Ancestor of Bat + 5 more: absent'])")
  tip = css("svg:has(> .node[aria-label='Bat: present'])")
  for axis in ["x", "y"] {
    expect tab.attribute(lines[0], "{axis}1") == tab.attribute(parent, axis)
    expect tab.attribute(lines[2], "{axis}2") == tab.attribute(tip, axis)
  }
}

test "an unknown cell has a hollow tip, and no change on its branch" {
  tab = open_tab("/")
  tab.click("Trace Warm blood")
  expect tab.count(css(".node .unknown")) == 1
  expect tab.count(css(".node[aria-label='Tyrannosaurus: unknown'] .unknown")) == 1
  expect marked(tab, "possible") == ["Ostrich + Penguin + Eagle", "Tyrannosaurus + 3 more"]
}

test "an ambiguous ancestor has a slice for each state, and stripes on its branches" {
  tab = open_tab("/")
  tab.click("Trace Hooves")
  expect colors(tab, "Ancestor of Hippo + Dolphin: absent or present") == [0, 1]
  expect tab.count(css(".node.ambiguous")) == 2
  expect marked(tab, "possible") == ["Cow", "Cow + Hippo + Dolphin", "Dolphin", "Hippo"]
  expect marked(tab, "certain").is_empty()
  expect tab.count(css("[data-branch='Dolphin'] .stripe")) == 2
  expect tab.count(css("[data-branch='Seal'] .stripe")) == 0
}

test "each tip is level with its row" {
  tab = open_tab("/")
  for (label, name) in [("Frog: absent", "Frog"), ("Eagle: present", "Eagle")] {
    (tip, row) = (
      tab.bounding_box(css(".node[aria-label='{label}']")),
      tab.bounding_box(css(".species", text: name)),
    )
    expect (tip.y + tip.height / 2.0 - row.y - row.height / 2.0).abs() < 1.0
  }
}

test "the help opens and closes" {
  tab = open_tab("/")
  tab.click("How it works")
  expect tab.has_text(css("dialog"), "The slices aren't probabilities.")
  tab.press("escape")
  expect tab.count(css("dialog")) == 0
}

test "the page fits a phone, and keeps its place when that's turned" {
  tab = open_tab("/")
  tab.resize(390, 800)
  tab.click("Trace Flippers")
  tab.click("Summary")
  expect not tab.overflows_horizontally(css("html"))
  tab.resize(1000, 390)
  expect tab.texts(css(".summary [aria-pressed=true]")) == ["Flippers"]
}

test "random use never breaks the page" {
  set_time_limit(180s)

  tab = open_tab("/")
  tab.set_reduced_motion(true)
  tab.run_random_steps(150)
}

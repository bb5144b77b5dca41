import test_tabs { BrowserTab, css }
import ../helpers { column, open_six_species, total }

with test_tabs

// Pastes a table whose columns each have a name and then cells for A to F, as in "X 0 0 1 1 ? 1".
// Returns the warnings that its preview had.
fn warnings_for(tab: BrowserTab, columns: [Text]) -> List<Text> {
  words =
    (["Species A B C D E F"] + columns).map(text => text.words().list().map(word => Text(word)))
  tab.click("Paste a table")
  tab.paste("Table", List.filled_by(7, row => words.map(cells => cells[row]).join(",")).join("\n"))
  shown = tab.texts(css(".preview .warning"))
  tab.click("Use this table")
  shown
}

test "spellings that were joined by their case are warned of, and the table can be used" {
  tab = open_six_species()
  expect warnings_for(tab, ["Genotype AA AA Aa Aa aa aa"]) == [
    "Spellings that differ only in case were joined into one state in “Genotype” (AA, Aa, aa). Rename them if they're different states.",
  ]
  expect column(tab, 1) == "000000" and total(tab) == "0"
}

test "N, R or Y as a state beside a base is warned of, and the table can be used" {
  set_time_limit(120s)

  tab = open_six_species()
  warning: Text = "N, R and Y are counted as states in “Site”. Write “?” for an uncertain base."
  for (cells, is_warned, changes) in [
    ("A N A R A N", true, "3"),
    ("u u u u y y", true, "1"),
    ("G G G G R R", true, "1"),
    ("C C N N K K", true, "2"),
    ("A A G G N N", false, "1"),
    ("A N U U A N", false, "1"),
    ("Y Y Y Y N N", false, "1"),
  ] {
    expect warnings_for(tab, ["Site {cells}"]) == List.filled(Int(is_warned), warning)
    expect total(tab) == changes
  }
}

test "each warning names the first three such traits, and counts the rest" {
  tab = open_six_species()
  sites = List.filled_by(5, number => "S{number + 1} A N A R A N")
  genes = List.filled_by(4, number => "G{number + 1} B b B X x X")
  expect warnings_for(tab, ["Tall 0 0 1 1 0 0"] + sites + genes) == [
    "Spellings that differ only in case were joined into one state in “G1” (B, b; X, x), “G2” (B, b; X, x), “G3” (B, b; X, x) and 1 more. Rename them if they're different states.",
    "N, R and Y are counted as states in “S1”, “S2”, “S3” and 2 more. Write “?” for an uncertain base.",
  ]
  expect warnings_for(tab, sites[..3])
    == ["N, R and Y are counted as states in “S1”, “S2” and “S3”. Write “?” for an uncertain base."]
}

test "the preview counts the cells of several states, and names the first three traits" {
  tab = open_six_species()
  tab.click("Paste a table")
  tab.paste("Table", "s,P,Q,R,S,T\nA,0/1,0/0,0/1/2,0/1,0/1\nB,0/1,1/?,0,0,0\nMoth,0/1,0/1")
  expect tab.texts(css(".preview p"))[1]
    == "5 cells have several states, in “P”, “R”, “S” and 1 more."
}

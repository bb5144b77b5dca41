import test_tabs { css, open_tab, wait }
import ../helpers { rows }

with test_tabs

test "a tree can come from a file, if that's text" {
  tab = open_tab("/")
  tab.add_file("photo.png", "image/png", [0xff, 0xfe, 0x80])
  tab.add_file("trees.nwk", "text/plain", "(Oak,(Fir,Pine));".bytes)
  tab.click("Paste a tree")
  tab.drop_files(css(".paste-box"), ["photo.png"])
  wait(100ms)
  expect tab.is_visible("That file is too large, or isn't plain text.")
  tab.drop_files(css(".paste-box"), ["trees.nwk"])
  wait(100ms)
  tab.click("Use this tree")
  expect rows(tab) == ["Oak", "Fir", "Pine"]
}

test "a file of more than 5,000,000 bytes is refused" {
  set_time_limit(120s)

  tab = open_tab("/")
  tab.add_file("large.csv", "text/plain", "a".repeat(5_000_001).bytes)
  tab.click("Paste a table")
  tab.drop_files(css(".paste-box"), ["large.csv"])
  wait(100ms)
  expect tab.is_visible("That file is too large, or isn't plain text.") and tab.value("Table") == ""
}

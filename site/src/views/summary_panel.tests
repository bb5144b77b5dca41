import test_tabs { css, open_tab, role }
import ../helpers { marked }

with test_tabs

test "the summary puts the traits with the most extra changes first" {
  tab = open_tab("/")
  tab.click("Summary")
  expect tab.texts(css(".lead")) == [
    "Of 26 changes, 13 are extra, because a state appears more than once. That's a consistency index of 0.50.",
  ]
  expect tab.texts(css(".summary td .link"))[..3] == ["Flippers", "Two-legged", "Grazes"]
  expect tab.texts(css(".summary td small"))[..3]
    == ["Arose 4 times", "Arose 3 times", "Arose at least twice"]
  expect tab.texts(css(".summary td:nth-child(2)")).join(" ") == "4 3 3 2 2 2 2 2 4 1 1"
  expect tab.texts(css(".summary td:nth-child(3)")).join(" ") == "3 2 2 1 1 1 1 1 1 0 0"
  tab.click(role(:button, "Sonar"))
  expect marked(tab, "certain") == ["Bat", "Dolphin"]
}

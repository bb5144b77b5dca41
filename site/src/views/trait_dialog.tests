import test_tabs { css, open_tab, role }
import ../helpers {
  cell, column, counts, open_example, paste_export, paste_table, paste_tree, total,
}

with test_tabs

test "a new trait starts unknown, and is traced" {
  tab = open_tab("/")
  tab.click("Add a trait")
  tab.type("Name", "  Habitat ")
  tab.type("State 0", "land")
  tab.type("State 1", "sea")
  tab.click("Add a state")
  expect tab.is_focused("State 2")
  tab.type("State 2", "air")
  tab.click("Save")
  expect column(tab, 12) == "?".repeat(18) and total(tab) == "26"
  expect tab.texts(css(".panel h2")) == ["Habitat"]
  tab.click(role(:button, "air"))
  tab.click(cell(6, 12))
  expect column(tab, 12) == "?????2????????????"
}

test "a form that's half filled says what it lacks" {
  tab = open_tab("/")
  tab.click("Add a trait")
  tab.click("Save")
  expect tab.texts(css("dialog [role=alert]")) == ["Give the trait a name."]
  for (field, text, problem) in [
    ("Name", "wings", "Another trait has that name."),
    ("State 1", " ", "Another trait has that name."),
    ("Name", "Tail", "Give each state a name."),
    ("State 1", "Absent", "Two states are called “Absent”."),
    ("State 1", "?", "“?” stands for an unknown cell, which every trait can have already."),
    ("State 1", "NaN", "“NaN” stands for an unknown cell, which every trait can have already."),
  ] {
    tab.type(field, text)
    expect tab.texts(css("dialog [role=alert]")) == [problem]
  }

  tab.click("Cancel")
  expect tab.is_disabled("Undo")
}

test "removing a state makes its cells unknown, and the others keep their meaning" {
  tab = open_tab("/")
  tab.click("Trace Covering")
  tab.click("Edit Covering")
  tab.click("Remove state 1")
  expect tab.is_visible("8 cells will become unknown.")
  tab.type("State 2", "plumage")
  tab.click("Save")
  expect column(tab, 10) == "0????????00111?222"
  expect tab.attribute(cell(18, 10), "aria-label") == "Eagle, Covering: plumage"
}

test "the last trait can be deleted, and brought back" {
  tab = open_tab("/")
  paste_tree(tab, "(Oak,(Fir,Pine))")
  tab.click("Edit Trait 1")
  tab.click("Delete trait")
  expect counts(tab) == "" and total(tab) == "0"
  expect tab.is_visible("There are no traits yet. Add one, and then paint its column.")
  tab.press_in(css("#grid"), "down")
  tab.click("Undo")
  expect counts(tab) == "0"
}

test "an edit keeps the cells that another tab painted while the form was open" {
  (first, second) = (open_tab("/"), open_tab("/"))
  first.click("Edit Wings")
  first.type("Name", "Flight")
  second.click(cell(1, 1))
  first.click("Save")
  expect column(first, 1) == "100001000000000111" and first.is_visible("Trace Flight")
}

test "a trait that another tab has renamed isn't saved as a second, empty one" {
  (first, second) = (open_tab("/"), open_tab("/"))
  first.click("Edit Wings")
  second.click("Edit Wings")
  second.type("Name", "Flight")
  second.click("Save")
  if first.is_visible("Save") { first.click("Save") }
  expect counts(first) == "2 4 2 2 1 1 3 2 2 4 3"
}

type Meddling = paint | rename | rename_state | delete | new_tree | example

test "whatever another tab does meanwhile, editing a trait adds none, and it says if that's gone" {
  set_time_limit(240s)

  (first, second) = (open_tab("/"), open_tab("/"))
  first.click("Edit Wings")
  meddling = Meddling.all[each(0..Meddling.all.size)]
  if meddling is :rename | :rename_state | :delete { second.click("Edit Wings") }
  match meddling {
    :paint => second.click(cell(1, 1))
    :rename | :rename_state => {
      second.type(if meddling == :rename { "Name" } else { "State 1" }, "Flight")
      second.click("Save")
    }
    :delete => second.click("Delete trait")
    :new_tree => paste_tree(second, "(Oak,(Fir,Pine))")
    :example => open_example(second, "Plants that eat animals")
  }

  before = second.texts(css(".grid .name"))
  is_gone = not before.has("Wings")
  expect first.is_visible("Another tab has renamed or deleted “Wings”.") == is_gone
  first.click(if is_gone { "Close" } else { "Save" })
  expect first.texts(css(".grid .name")) == before and first.count(css("dialog")) == 0
}

test "a trait can't be added once another tab has filled the grid" {
  set_time_limit(120s)

  (first, second) = (open_tab("/"), open_tab("/"))
  first.click("Add a trait")
  first.type("Name", "One more")
  paste_table(second, "Species{List.filled_by(200, number => ",t{number}").join("")}\nBat")
  first.click("Save")
  expect first.count(css(".count")) == 200
  expect first.texts(css("dialog [role=alert]")) == ["This page takes up to 200 traits."]
}

test "a state can be given a name that's spelled like a list" {
  set_time_limit(120s)

  tab = open_tab("/")
  tab.click("Edit Wings")
  tab.type("State 1", "red/brown")
  tab.click("Save")
  expect tab.attribute(cell(6, 1), "aria-label") == "Bat, Wings: red/brown" and total(tab) == "26"
  paste_export(tab)
  expect tab.attribute(cell(6, 1), "aria-label") == "Bat, Wings: red/brown" and total(tab) == "26"
  tab.click("Add to cell")
  tab.press_in(css("#grid"), "1")
  expect tab.attribute(cell(1, 1), "aria-label") == "Frog, Wings: absent or “red/brown”"
}

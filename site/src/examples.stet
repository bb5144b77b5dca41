// The studies that come with the page. They're simplified for teaching.
import ./rules/newick
import ./rules/studies { Study }
import ./rules/state_sets { State }
import ./rules/traits { Trait }
import ./rules/trees { Tree }

pub table Example | title: Str {
  animals         | "Wings and flippers"
  plants          | "Plants that eat animals"
  puzzle          | "Scrambled primates (made-up DNA)"
}

pub fn Example.study(self) -> Study {
  (tree, columns) = match self {
    :animals => animals()
    :plants => plants()
    :puzzle => puzzle()
  }

  Study { title: @title, tree, columns }
}

pub fn is_unedited(study: Study) -> Bool { Example.all.any(example => example.study() == study) }

fn animals() -> (Tree, List<Trait>) {
  tree = tree_of("""
    (Frog,
      ((Platypus, (Kangaroo, ((Human, Mouse), (Bat, ((Dog, Seal), (Cow, (Hippo, Dolphin))))))),
       (Iguana, (Sea_turtle, (Crocodile, (Tyrannosaurus, (Ostrich, (Penguin, Eagle))))))));
    """)
  birds = "Ostrich, Penguin, Eagle"
  live_bearers = "Kangaroo, Human, Mouse, Bat, Dog, Seal, Cow, Hippo, Dolphin"
  fossil = "Tyrannosaurus"
  (
    tree,
    [
      feature(tree, "Wings", "Bat, {birds}"),
      feature(tree, "Flippers", "Seal, Dolphin, Sea turtle, Penguin"),
      feature(tree, "Hooves", "Cow, Hippo"),
      feature(tree, "Warm blood", "Platypus, {live_bearers}, {birds}", unknown: fossil),
      feature(tree, "Milk", "Platypus, {live_bearers}", unknown: fossil),
      feature(tree, "Live birth", live_bearers, unknown: fossil),
      feature(tree, "Two-legged", "Kangaroo, Human, Tyrannosaurus, {birds}"),
      feature(tree, "Horny beak", "Sea turtle, {birds}"),
      feature(tree, "Sonar", "Bat, Dolphin", unknown: fossil),
      sorted(
        tree,
        "Covering",
        ["bare", "hair", "scales", "feathers"],
        [
          "Platypus, Kangaroo, Human, Mouse, Bat, Dog, Seal, Cow",
          "Iguana, Sea turtle, Crocodile",
          birds,
        ],
        unknown: fossil,
      ),
      feature(tree, "Grazes", "Kangaroo, Cow, Hippo"),
    ],
  )
}

fn plants() -> (Tree, List<Trait>) {
  tree = tree_of("""
    ((Rice, (Pineapple, Brocchinia)),
      ((Rose, (Wood_sorrel, Albany_pitcher)),
       ((Spinach, (Nepenthes, (Sundew, (Venus_flytrap, Waterwheel)))),
        ((Trumpet_pitcher, (Roridula, Kiwifruit)),
         (Tomato, (Snapdragon, (Butterwort, Bladderwort)))))));
    """)
  pitchers = "Brocchinia, Albany pitcher, Nepenthes, Trumpet pitcher"
  sticky = "Sundew, Roridula, Butterwort"
  snapping = "Venus flytrap, Waterwheel"
  (
    tree,
    [
      sorted(
        tree,
        "Trap",
        ["none", "pitcher", "sticky", "snap", "suction"],
        [pitchers, sticky, snapping, "Bladderwort"],
      ),
      feature(tree, "Eats animals", "{pitchers}, {sticky}, {snapping}, Bladderwort"),
      feature(tree, "Trap moves", "Sundew, {snapping}, Butterwort, Bladderwort"),
      feature(tree, "Rootless", "Waterwheel, Bladderwort"),
      feature(tree, "Lipped flower", "Snapdragon, Butterwort, Bladderwort"),
      feature(tree, "One seed leaf", "Rice, Pineapple, Brocchinia"),
    ],
  )
}

// These sites are made up. They fit the accepted tree, which a few swaps will reach.
fn puzzle() -> (Tree, List<Trait>) {
  tree = tree_of(
    "(Lemur, (Macaque, (Marmoset, (Baboon, (Orangutan, (Gibbon, (Chimpanzee, (Gorilla, Human))))))));"
  )
  species = [
    "Lemur", "Marmoset", "Macaque", "Baboon", "Gibbon", "Orangutan", "Gorilla", "Chimpanzee",
    "Human",
  ]
  sites = [
    "AAAAAAAGG", "CCCCCCTTT", "GGGGGAAAA", "TTTTCCCCC", "AACCAAAAA", "GGTTTTTTT", "CCCCCC?AA",
    "TTGGTTTCC", "A?AAACCCC", "CCAAGGGGG",
  ]
  var columns = List<Trait>()
  for number, bases in sites {
    var column = Trait("Site {number + 1}", ["A", "C", "G", "T"])
    for row, name in species { column.paint(name, "ACGT".find(bases[row])) }
    columns.push(column)
  }

  (tree, columns)
}

fn tree_of(text: Str) -> Tree {
  newick.parse(text) catch e { panic("an example can't be read: {e}") }
}

fn feature(tree: Tree, name: Str, present: Str, unknown: Str = "") -> Trait {
  sorted(tree, name, ["absent", "present"], [present], unknown: unknown)
}

// `groups` lists the species that have each state after the first. The rest have the first.
fn sorted(tree: Tree, name: Str, states: [Text], groups: [Text], unknown: Str = "") -> Trait {
  var column = Trait(name, states)
  for species in tree.species() {
    if species != unknown { column.paint(species, 0) }
  }

  for position, group in groups {
    for species in group.split_text(", ") { column.paint(species, State(position + 1)) }
  }

  column
}

test "every cell of an example belongs to a species in its tree" {
  for example in Example.all {
    study = example.study()
    expect study.columns.all(
      column => column.cells.all((name, _) => study.tree.species().has(name))
    )
  }
}

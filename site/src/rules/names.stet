// The names of species, traits and states, as people type them.
import unicode

// Trims a name, and leaves one space between its words.
pub fn tidy(name: Str) -> Text { unicode.trim(name).words().list().join(" ") }

// Names with the same key count as one, whatever their case, and whether their words are joined by
// spaces of any kind or by Newick's underscores.
pub fn key_of(name: Str) -> Text {
  unicode.name_key(unicode.words(name.replace("_", " ")).join(" "))
}

// Returns the first name that repeats an earlier one.
pub fn first_repeat(names: [Text]) -> Text? {
  var seen = Set<Text>()
  for name in names {
    if seen.has(key_of(name)) { return name }
    seen.add(key_of(name))
  }

  none
}

expect tidy("  Sea \t turtle\n") == "Sea turtle"
expect first_repeat(["Sea turtle", "Bat", "sea_Turtle"]) == "sea_Turtle"
expect first_repeat(["Bat", "Cat"]) is none

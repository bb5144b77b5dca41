import ./drafts { Draft }
import ./helpers { study_of }
import ./spreadsheet { read }
import ./table_samples { pick, reading_of, refusal, traits_in, with_turtle }
import ./traits { Trait }

test "a state is the same with an underscore or a no-break space between its words" {
  expect traits_in(
    ",x\nA,dark red\nB,dark_red\nC,dark\u{a0}red\nSea turtle,blue",
    newick: with_turtle,
  ) == ["x (dark red, blue): dark red dark red dark red blue: 1"]
}

test "a species is found with a no-break space between its words" {
  expect read(",x\nA,0\nSea\u{a0}turtle,1", study_of(with_turtle)).strangers.is_empty()
}

type Meaning = dark_red | pale_red | sea_turtle

const joints: List<Text> = [" ", "  ", "_", " _", "\u{a0}", "\u{2009}", "\u{202f}", "\u{3000}"]

// One of the ways to write a name of two words.
data Spelling { meaning: Meaning, joint: u8, is_upper: Bool }

fn Spelling.text(self) -> Text {
  text = @meaning.name.replace("_", pick(joints, @joint))
  if @is_upper { text.upper_ascii() } else { text }
}

test "two spellings are one name just when they have the same words, wherever they're given" (
  one: Spelling,
  other: Spelling,
) {
  is_same = one.meaning == other.meaning
  column = reading_of([one.text(), other.text()]).columns[0]
  expect (column.state_of("A") == column.state_of("B")) == is_same
  expect (Draft.of(Trait("X", [one.text(), other.text()])).problem([]) is not none) == is_same
  expect (refusal("s,{one.text()},{other.text()}\nA,0,1") is not none) == is_same

  named = study_of("(A,'{one.text()}')")
  expect read("s,X\nA,0\n{other.text()},1", named).strangers.is_empty() == is_same
}

fn case_groups(cells: [Text]) -> List<List<Text>> {
  reading_of(cells).case_clashes.flat_map(clash => clash.groups)
}

test "only known cells of the tree's species clash, and only if they differ just in case" {
  expect case_groups(["yes", "No", "Yes", "no", "yes", "maybe"]) == [["yes", "Yes"], ["No", "no"]]
  expect case_groups(["a/b", "B"]) == [["b", "B"]] and case_groups(["a/?", "A"]).is_empty()
  expect case_groups(["Été", "été"]) == [["Été", "été"]]
  expect case_groups(["dark red", "dark_red", "é", "e\u{301}"]).is_empty()
  expect case_groups(["A", "N", "n", "NaN", "nan"]).is_empty()
  expect case_groups(["+", "-", "–"]).is_empty()
  expect case_groups(["a", "a", "a", "a", "a", "a", "A"]).is_empty()
}

test "two spellings with the same joint clash just when they're one state and their case differs" (
  one: Spelling,
  meaning: Meaning,
  is_upper: Bool,
) {
  other = Spelling { meaning, joint: one.joint, is_upper }
  expect case_groups([one.text(), other.text()]).size
    == Int(one.meaning == meaning and one.is_upper != is_upper)
}

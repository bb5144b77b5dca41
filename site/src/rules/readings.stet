// What comes of reading a grid, whether from a table or from NEXUS.
import ./state_sets { max_states }
import ./studies { Study }
import ./traits { Trait }

// Why a text can't be used, in words for the person who gave it.
pub data Refusal { message: Text }

pub fn too_many_states(heading: Str, count: Size) -> Refusal {
  Refusal { message: "“{heading}” has {count} states, and a trait can have up to {max_states}." }
}

// Each of `groups` has spellings in this column that differ only in case, and so are one state.
pub data CaseClash { column: Text, groups: List<List<Text>> }

// `strangers` are the table's species that aren't in the tree, and `missing` are the tree's that
// aren't in the table. `notes` say what else the source had that isn't used.
pub data Reading {
  columns: List<Trait>,
  strangers: List<Text>,
  missing: List<Text>,
  case_clashes: List<CaseClash> = [],
  notes: List<Text> = [],
}

// `listed` has the species of the source's rows, as it spells them.
pub fn Reading.new(take columns: List<Trait>, listed: [Text], study: Study) -> Reading {
  in_tree = study.matches(listed)
  found = in_tree.values()
  Reading {
    columns,
    strangers: listed.filter(name => not in_tree.has(name)),
    missing: study.tree.species().filter(name => not found.has(name)),
  }
}

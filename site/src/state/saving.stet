// Keeps the open study in this browser, and the latest one that was replaced.
import json { Json }
import storage
import widgets/toasts
import ../examples
import ../rules/newick
import ../rules/old_saves { PackedGridV2, TraitV1 }
import ../rules/packing { PackedGrid, pack }
import ../rules/studies { Study }
import ./editor

// The tree is kept as Newick, so that whatever is read back has been through the parser's checks.
data Saved { title: Text, newick: Text, grid: PackedGrid }

Saved is Json {
  is_saved = true
  version = 3
  fn upgrade(take old: SavedV2) -> Saved {
    Saved { title: old.title, newick: old.newick, grid: PackedGrid.upgraded(old.grid) }
  }
}

data SavedV2 { title: Text, newick: Text, grid: PackedGridV2 }

SavedV2 is Json {
  version = 2
  fn upgrade(take old: SavedV1) -> SavedV2 {
    SavedV2 { title: old.title, newick: old.newick, grid: PackedGridV2.of(old.columns) }
  }
}

data SavedV1 { title: Text = "", newick: Text = "", columns: List<TraitV1> = [] }
SavedV1 is Json

const blank = Saved { title: "", newick: "", grid: pack([]) }

live slot = storage.slot(
  "traits-on-a-tree",
  blank,
  from_text: readable,
  on.outside_change: editor.follow_other_tab(),
)

live kept_slot = storage.slot("traits-on-a-tree-kept", blank, from_text: readable)

pub live kept_title: Text? = @kept_slot.found?.title

// The slot keeps a copy of any text that it can't read, so it has to hear of every such failure.
fn readable(text: Str) -> Saved? {
  saved = json.decode_saved<Saved>(text) catch _ { return none }
  if saved.study() is none { none } else { saved }
}

fn Saved.of(study: Study) -> Saved {
  Saved { title: study.title, newick: newick.write(study.tree), grid: pack(study.columns) }
}

fn Saved.study(self) -> Study? {
  tree = newick.parse_saved(@newick) catch _ { return none }
  Study { title: @title, tree, columns: @grid.unpacked() }
}

task report_unreadable {
  run while @slot.is_unreadable

  toasts.show(
    "The study that's saved in this browser can't be read, so it isn't the one shown.",
    kind: :error,
    duration: 0s,
  )
}

pub fn load() -> Study? { @slot.found?.study() }

pub fn save(study: Study) { @slot.set(Saved.of(study)) }

pub fn load_kept() -> Study? { @kept_slot.found?.study() }

// A study that has no work in it mustn't push out one that has.
pub fn keep(study: Study) {
  if study.has_known_cell() and not examples.is_unedited(study) { @kept_slot.set(Saved.of(study)) }
}

pub fn is_kept(study: Study) -> Bool { @kept_slot.found == Saved.of(study) }

// Keeps the open study in this browser.
import json { Json }
import storage
import widgets/toasts
import ../rules/newick
import ../rules/packing { PackedGrid, pack }
import ../rules/studies { Study }
import ../rules/traits { Trait }
import ./editor

// The tree is kept as Newick, so that whatever is read back has been through the parser's checks.
data Saved { title: Text, newick: Text, grid: PackedGrid }

Saved is Json {
  is_saved = true
  version = 2
  fn upgrade(take old: SavedV1) -> Saved {
    Saved { title: old.title, newick: old.newick, grid: pack(old.columns) }
  }
}

data SavedV1 { title: Text = "", newick: Text = "", columns: List<Trait> = [] }
SavedV1 is Json

live slot = storage.slot(
  "traits-on-a-tree",
  Saved { title: "", newick: "", grid: pack([]) },
  from_text: readable,
  on.outside_change: editor.follow_other_tab(),
)

// The slot keeps a copy of any text that it can't read, so it has to hear of every such failure.
fn readable(text: Str) -> Saved? {
  saved = json.decode_saved<Saved>(text) catch _ { return none }
  if saved.study() is none { none } else { saved }
}

fn Saved.study(self) -> Study? {
  tree = newick.parse_saved(@newick) catch _ { return none }
  Study { title: @title, tree, columns: @grid.unpacked() }
}

task report_unreadable {
  run while @slot.is_unreadable

  toasts.show(
    "The study that's saved in this browser can't be read, so it isn't the one shown.",
    kind: :error,
    duration: 0s,
  )
}

pub fn load() -> Study? { @slot.found?.study() }

pub fn save(study: Study) {
  @slot.set(Saved {
    title: study.title,
    newick: newick.write(study.tree),
    grid: pack(study.columns),
  })
}

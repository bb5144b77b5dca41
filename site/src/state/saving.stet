// Keeps the open study in this browser.
import json { Json }
import storage
import ../rules/newick
import ../rules/studies { Study }
import ../rules/traits { Trait }
import ./editor

// The tree is kept as Newick, so that whatever is read back has been through the parser's checks.
data Saved { title: Text = "", newick: Text = "", columns: List<Trait> = [] }
Saved is Json

live slot = storage.slot("traits-on-a-tree", Saved {}, on.outside_change: editor.follow_other_tab())

pub fn load() -> Study? {
  saved = try @slot.found
  tree = newick.parse(saved.newick) catch _ { return none }
  Study { title: saved.title, tree, columns: saved.columns }
}

pub fn save(study: Study) {
  @slot.set(Saved { title: study.title, newick: newick.write(study.tree), columns: study.columns })
}

# Reviews

## 2027-01-09, at c2c1e25

Two bugs were found. Neither makes a count wrong or loses a study.

### What was tried

All of it was on the built page, in Chromium.

- 150 generated studies of 2 to 8 species, with wide forks, unknown cells and cells of several
  states, given as tables and as NEXUS. Counts, ancestors, the number of histories, the list of
  changes and the best swap's total matched a model that tries every history.
- 60 more of 6 species, whose conflicts, swaps and verdicts matched trying all 945 trees.
- About 60 odd tables, Newick trees and NEXUS files, and exports with quotes and formulas in names.
- Undo, "Bring back", reloads, two tabs, a save that was cut short, full storage, and 1,500 random
  clicks.
- 500 species by 200 traits, on three shapes of tree. An edit or a download took under a second.

### Bugs

**1. A verdict can say that a state was lost when it never was.** Give this to "Paste a tree":

    #NEXUS
    BEGIN DATA; DIMENSIONS NCHAR=1;
    CHARSTATELABELS 1 Eyes / present reduced absent;
    MATRIX A 1 B 0 C 2 D 0 E 1 F 0 G 2 H 0 I 0;
    END;
    BEGIN TREES; TREE t = (((A,B),(C,D)),((E,F),(G,H)),I); END;

- The right answer is that "reduced" arose twice, in A and E, and "absent" arose twice, in C and G.
  All four changes are from "present", as "Where it changed" shows.
- Trace and Summary both say: **“reduced” arose twice and was lost twice**. But no branch changes
  from "reduced".
- On the same tree, paste a table whose cells from A to I are reduced, absent, present, absent,
  reduced, absent, present, absent, absent. Now "reduced" and "present" each arose twice, and the
  page says: **“reduced” arose twice and arose twice**.

**2. A sound table can be refused for the punctuation in its names, even the page's own export.**
Use the tree `(((A,B),(C,D)),(E,F));`.

- Name a trait `Skin; color`, with the states `red; dull` and `blue; bright`, and paint every cell.
  Download the grid as CSV, and give that to "Paste a table", as text or as a file. README.md says
  that an export is pasted back with the same cells. It's refused: "The table can't be read: there's
  text after a cell's closing quote, on line 1".
- Paste these cells from a spreadsheet, with a tab for each →. They should give two traits, and do
  if the last heading is just `Skin`. The page says "No species in the first column is in the tree.
  Paste the tree first."

      Species→Tail, length→Skin, color, dorsal
      A→long, thin→red
      B→long, thin→red
      C→short, thick→red
      D→short, thick→blue
      E→short, thick→blue
      F→short, thick→blue

### For the owner to decide

These follow README.md or aren't covered by it, but could hurt a user. Each was seen. Cells are for
A to F, on the tree in bug 2.

**Work that's lost after a reload**

- One click in an example makes it the study that's kept. Open an example over your own study, click
  a cell, and open another example. "Bring back" now has the first example, and not your study.
- A pasted table replaces the whole grid, and a tree with just one species in common drops all the
  others' cells. Only Undo has them. The same goes for a study that an example replaces when it has
  named traits but no painted cell.

**Counts that aren't what the table meant.** The preview lists the states, but doesn't warn.

- A real state is taken as unknown. `NA NA SA SA EU EU`, for continents, counts 1 and not 2.
  `N C N C C C`, for nocturnal and crepuscular, counts 0 and not 2.
- A cell that's meant as unknown or uncertain is taken as a state, and so forces a change. That's so
  for `missing`, `inapplicable`, `n.d.`, `NULL`, `.`, `--`, `??`, `(?)`, `0?`, `01` and `0-1`, and for
  the bases `W`, `S`, `K` and `X`. `0 missing 0 inapplicable 0 0` counts 2 and not 0.
- In NEXUS, `RESPECTCASE SYMBOLS="n y" MISSING=N` makes every `n` unknown, so `y n y n n n` counts 0
  and not 2. The ticket refuses two symbols that differ only in case. Should it refuse a symbol that
  differs only in case from MISSING or GAP?

**Others**

- At 500 species by 200 traits, finding the swaps takes about 40 seconds with forks of two, and 7
  minutes with 50 forks of 10. Both are estimated from its first 15 seconds. It starts again after
  each edit, and at each step of "Keep making the best swap".
- A NEXUS tree that numbers the species of its TAXA block, with no TRANSLATE, as in `((1,3),(2,4))`,
  is read as species named 1 to 4.
- A CSV file whose lines end in a lone CR, as older Mac spreadsheets write, is refused.
- A conflict that rests on a cell of several states isn't listed, as with `0 0 1 1/2 0 0` against
  `0 1 0 1 0 0`. The page does say that such cells aren't compared.

## 2027-01-09, at 1392a52

Two more bugs were found. Both paint cells that the user didn't mean to, with no warning, and the
study is saved that way. The code hasn't changed since the review above, so its two still stand.

### What was tried

All of it was on the built page, in Chromium, and mostly where the review above didn't look.

- The pointer: clicks with a slight slip, double clicks, a drag while the wheel turns, and touch, in
  windows from 390 to 1920 wide.
- Zoom from 75% to 175%, and a large font. With 60 and 500 species, rows stayed level with their tips.
- 160 steps on 20 generated studies of 15 to 38 species: edits in the trait form, swaps by hand and
  from the list, pasted trees and reloads. Every cell and count matched a separate model.
- 210 edits at 500 by 200, which stayed under 80 MB of heap. Long lists of swaps and conflicts.
- A frozen tab, Back after another tab's edit, blocked storage, and the keys for Undo and Cancel.
- Files of up to 4 MB and in five encodings, and about 40 more odd tables, trees and NEXUS files.

### Bugs

**1. One click can paint several species.** Make the window's inside 860 by 900, and use the first
example. Click "Flippers", and scroll to the bottom of the page. Click Eagle's cell for Milk, with
the mouse slipping one pixel sideways while its button is down.

- Only Eagle's cell should change, since the pointer never moved up or down.
- The grid jumps 109 pixels at the press, and **Crocodile, Tyrannosaurus, Ostrich, Penguin and Eagle
  all get "present"**. With no slip, only Eagle does.
- It happens within the traced trait too. From the same start, such a click on Penguin's Flippers
  also makes Ostrich's and Tyrannosaurus's unknown.
- It happens in a wide window too. At 1366 by 650, open "Plants that eat animals", and scroll the
  board to its end. Click Roridula's cell for Rootless, 6 pixels above its middle, with the same
  slip. Trumpet pitcher becomes rootless as well, and the total goes from 21 to 23.

**2. A double click on a dialog's button paints the cell behind it.** At 1366 by 768, in the first
example, click "Edit" beside Wings, change nothing, and double-click "Save". Or open "Paste a
table", and double-click "Cancel".

- The study should stay as it was, with a total of 26.
- "Save" **changes Iguana's Covering from scales to feathers**, and "Cancel" does that to Sea
  turtle's. Either way the total is 27.
- "Use this table" and the help's "Close" do the same when a cell lies behind them. It was seen at
  five window sizes, with 80 to 250 ms between the clicks.

### For the owner to decide

Each was seen. Cells are for A to F, on `(((A,B),(C,D)),(E,F));` unless another tree is given.

**Work that can't be got back**

- Undo stops after 200 steps, though README.md says "Every edit can be undone". Each typed cell is a
  step.
- Undo doesn't restore the study that "Bring back" had. With one study kept and another open, open
  an example and undo that. The open study is now also the kept one, and the menu has lost the first.

**Answers that aren't what the data meant**

- A dash for "absent" is unknown unless the column has a bare `+`. So `x - x - - -` counts 0 and not
  2, and so it does with `++` or `(+)` for `x`. The preview says only "x, not x".
- `w/ spots` and `w/o spots` are read as lists that share the state "w", so a column of them needs
  no change. Fractions such as `2/5` and `3/5` are split too. The preview does count such cells.
- A tree marked as unrooted is rooted as it's written, with no note. If only E and F have a feature,
  `[&U] (A,B,(C,(D,(E,F))));` shows a gain, and the same tree as `[&U] (E,F,(D,(C,(A,B))));` a loss.
- On the unresolved `(A,B,C,D,E,F);` a feature of A and B "Arose twice", though they may be sisters.
  README.md gives this rule, but the page doesn't.
- A trait that a NEXUS file excludes by EXSET is counted. The preview's note mentions only order and
  weights.

**Sound input that's refused**

- Tab-separated cells are refused for a double quote in any of them, as in `under 5"`, or in
  `"Aus" bus` for a species that isn't even in the tree. Chromium copies a web page's table that way.
- A CSV file in UTF-16, or in Windows-1252 with an accent, gets "That file is too large, or isn't
  plain text". If another file was opened before it, that one's preview stays.
- "Paste a tree" refuses a whole NEXUS file whose matrix is of proteins or has over 200 traits, and
  doesn't offer its tree alone.

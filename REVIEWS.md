# Reviews

## 2027-01-09, at c2c1e25

Two bugs were found. Neither makes a count wrong or loses a study.

### What was tried

All of it was on the built page, in Chromium.

- 150 generated studies of 2 to 8 species, with wide forks, unknown cells and cells of several
  states, given as tables and as NEXUS. Counts, ancestors, the number of histories, the list of
  changes and the best swap's total matched a model that tries every history.
- 60 more of 6 species, whose conflicts, swaps and verdicts matched trying all 945 trees.
- About 60 odd tables, Newick trees and NEXUS files, and exports with quotes and formulas in names.
- Undo, "Bring back", reloads, two tabs, a save that was cut short, full storage, and 1,500 random
  clicks.
- 500 species by 200 traits, on three shapes of tree. An edit or a download took under a second.

### Bugs

**1. A verdict can say that a state was lost when it never was.** Give this to "Paste a tree":

    #NEXUS
    BEGIN DATA; DIMENSIONS NCHAR=1;
    CHARSTATELABELS 1 Eyes / present reduced absent;
    MATRIX A 1 B 0 C 2 D 0 E 1 F 0 G 2 H 0 I 0;
    END;
    BEGIN TREES; TREE t = (((A,B),(C,D)),((E,F),(G,H)),I); END;

- The right answer is that "reduced" arose twice, in A and E, and "absent" arose twice, in C and G.
  All four changes are from "present", as "Where it changed" shows.
- Trace and Summary both say: **“reduced” arose twice and was lost twice**. But no branch changes
  from "reduced".
- On the same tree, paste a table whose cells from A to I are reduced, absent, present, absent,
  reduced, absent, present, absent, absent. Now "reduced" and "present" each arose twice, and the
  page says: **“reduced” arose twice and arose twice**.

**2. A sound table can be refused for the punctuation in its names, even the page's own export.**
Use the tree `(((A,B),(C,D)),(E,F));`.

- Name a trait `Skin; color`, with the states `red; dull` and `blue; bright`, and paint every cell.
  Download the grid as CSV, and give that to "Paste a table", as text or as a file. README.md says
  that an export is pasted back with the same cells. It's refused: "The table can't be read: there's
  text after a cell's closing quote, on line 1".
- Paste these cells from a spreadsheet, with a tab for each →. They should give two traits, and do
  if the last heading is just `Skin`. The page says "No species in the first column is in the tree.
  Paste the tree first."

      Species→Tail, length→Skin, color, dorsal
      A→long, thin→red
      B→long, thin→red
      C→short, thick→red
      D→short, thick→blue
      E→short, thick→blue
      F→short, thick→blue

### For the owner to decide

These follow README.md or aren't covered by it, but could hurt a user. Each was seen. Cells are for
A to F, on the tree in bug 2.

**Work that's lost after a reload**

- One click in an example makes it the study that's kept. Open an example over your own study, click
  a cell, and open another example. "Bring back" now has the first example, and not your study.
- A pasted table replaces the whole grid, and a tree with just one species in common drops all the
  others' cells. Only Undo has them. The same goes for a study that an example replaces when it has
  named traits but no painted cell.

**Counts that aren't what the table meant.** The preview lists the states, but doesn't warn.

- A real state is taken as unknown. `NA NA SA SA EU EU`, for continents, counts 1 and not 2.
  `N C N C C C`, for nocturnal and crepuscular, counts 0 and not 2.
- A cell that's meant as unknown or uncertain is taken as a state, and so forces a change. That's so
  for `missing`, `inapplicable`, `n.d.`, `NULL`, `.`, `--`, `??`, `(?)`, `0?`, `01` and `0-1`, and for
  the bases `W`, `S`, `K` and `X`. `0 missing 0 inapplicable 0 0` counts 2 and not 0.
- In NEXUS, `RESPECTCASE SYMBOLS="n y" MISSING=N` makes every `n` unknown, so `y n y n n n` counts 0
  and not 2. The ticket refuses two symbols that differ only in case. Should it refuse a symbol that
  differs only in case from MISSING or GAP?

**Others**

- At 500 species by 200 traits, finding the swaps takes about 40 seconds with forks of two, and 7
  minutes with 50 forks of 10. Both are estimated from its first 15 seconds. It starts again after
  each edit, and at each step of "Keep making the best swap".
- A NEXUS tree that numbers the species of its TAXA block, with no TRANSLATE, as in `((1,3),(2,4))`,
  is read as species named 1 to 4.
- A CSV file whose lines end in a lone CR, as older Mac spreadsheets write, is refused.
- A conflict that rests on a cell of several states isn't listed, as with `0 0 1 1/2 0 0` against
  `0 1 0 1 0 0`. The page does say that such cells aren't compared.

# Traits on a Tree

This is a web page for a biologist who has a family tree of species, and wants to know how their
traits evolved on it. It counts the fewest changes that explain each trait, colors the ancestors'
possible states, and shows which features arose twice. It also finds the traits that disagree about
the tree, and the swaps of branches that would need fewer changes. It runs in the browser with no
server, and keeps your study there.

**The calculations are proved.** Each count is the exact minimum for its tree, an unknown cell never
forces a change, an ambiguous ancestor gets all of its possible states, and a suggested swap keeps
every species and lowers the total. **Reading what you paste, and drawing, wording, saving and
exporting the answers, are only tested.** So check a table's preview before you use it.
[What is proved](#what-is-proved) has the details.

## Starting it

The page is written in Stet, whose pages are experimental, and it has been tried only in Chromium.
You need Stet, and Node 22.15 or later. Run this in the project's folder, and then open
http://127.0.0.1:8080.

    stet run --watch

To put the page on a web site, run `stet release`, which writes its files to site/dist.

## A first study

Click "Paste a tree", paste this line, and click "Use this tree". It's in Newick format, where
brackets group the closest relatives.

    (Frog,((Mouse,Bat),(Eagle,(Lizard,Crocodile))));

Then click "Paste a table", paste these lines, and click "Use this table".

    Species,Wings,Milk,Gizzard
    Frog,absent,absent,absent
    Mouse,absent,present,absent
    Bat,present,present,absent
    Eagle,present,absent,present
    Lizard,absent,absent,absent
    Crocodile,absent,absent,present

The page says "5 changes in all", and marks the two gains of wings on the branches to Bat and Eagle.
Its Summary tab gives each trait's count and verdict.

| Trait | Changes | Verdict |
|-|-|-|
| Wings | 2 | Arose twice |
| Gizzard | 2 | May have arisen more than once |
| Milk | 1 | Fits the tree |

The Conflicts tab lists "Wings against Milk" and "Wings against Gizzard", since no tree fits both
traits of either pair. The Swaps tab suggests "Eagle ⇄ Lizard", with "5 → 4 changes". Click "Swap",
and Eagle moves next to Crocodile, so that the gizzard needs only one change.

## Using it

- **Paste a tree** in Newick, or open one of the three examples, which are simplified for teaching.
- **Paint the grid.** Click a cell, drag down a column, or use the arrows and type a state's symbol
  or `?`. To give a cell several states, turn on "Add to cell", the switch by the brushes.
- **Paste a table** from a spreadsheet to replace the whole grid. Either dialog also takes NEXUS.
- **Trace** a trait by clicking its name. A solid diamond is a change that all of its shortest
  histories have, and a hollow one is in only some. You can step through those histories.
- **Summary** has each trait's count and verdict.
- **Conflicts** lists the pairs of traits that no tree fits, with the species that show it.
- **Swaps** lists the swaps of neighboring branches that lower the total, names and shades the
  branches that each would move, and can keep making the best one. To try any other swap, click a
  dot on the tree.
- **Undo** takes back an edit. **Bring back,** in the Examples menu, reopens the latest study that
  was replaced.
- **Export** gives the tree as Newick, and the grid and the list of changes as CSV.

## Choices and limits

### Counts, conflicts and verdicts

A *history* gives a state to every ancestor and species, and a species whose cell is known gets one
of that cell's states. Its changes are the branches whose ends differ, and a *shortest* history has
the fewest. A trait's *floor* is one less than the fewest states that give every known cell one of
its own, so it's 2 for cells of red, white and blue. The trait *fits* a tree if its count is at the
floor, and any changes above that are *extra*.

- States are unordered, so any change counts as one. A cell has one state or several, or is unknown.
  Several mean "one of these", even for a variable species.
- A fork of three or more branches is counted as it's drawn. It isn't split to save changes, so
  `(A,B,C,D)` with 1, 1, 0, 0 needs two changes, and no swap helps. On such a fork a feature can be
  said to have arisen twice though its species may be sisters, and the page doesn't warn of that.
- **Conflicts use only cells of one state.** A cell of several counts as unknown there, so two
  traits that have such cells may be unlisted though no tree fits both.
- A state *arose twice* if it's gained on two branches. The root's own state isn't a gain, so the
  root decides whether a change is called a gain or a loss.
- A verdict on just `present` or `absent`, or both, says "arose" and "was lost". If any other state
  arose twice, each one is named, in the trait's order, as in "“reduced” arose twice and “absent”
  arose twice". There `Present` and `Absent` count as other states.
- If several states arose twice in only some of the shortest histories, the verdict lists them, as
  in "“0” or “1” may have arisen more than once". For just absent and present, in any case, it's
  "May have been lost more than once, or arisen more than once".
- A trait with cells of several states can have extra changes though no state appears twice. Its
  verdict is "Another tree needs fewer changes" if no other is true.

### Swaps

- Two branches are *neighbors* if one inner branch lies between them. At every fork, the branch
  that leads toward the root counts too. Trading it leaves the root where it was, so the other
  branches at the two forks are the ones that move. In `(A,(B,(C,D,E)))`, C is a neighbor of the way
  to A, and B trades places with D and E to give `(A,(D,E,(B,C)))`. A swap of your own always trades
  just two branches.
- A root with two children is only a point on the branch that joins them, so a swap can cross it, as
  from `((A,B),(C,D))` to `((A,C),(B,D))`. A root with three or more is a fork like any other, whose
  own branches can be swapped away. Two suggestions there may differ only in their roots.
- Swaps look just one step away, so they can stop short of the best tree.

### Trees and names

- Names of species, traits and states are compared without regard to case, or to whether an
  underscore or a space of any kind joins their words. So `Aa` and `aa` are one state.
- Species are matched by name. One that's renamed in the Newick is a new species, whose cells are
  unknown. A tree with no species in common starts a new grid.
- A name in Newick may be in single or double quotes, and inside them that quote is written twice.
  A study that was saved with double quotes in its names keeps them, and exports those names in
  single quotes.
- A tree that's marked as unrooted, as by `[&U]`, is rooted as it's written, with no warning.
- Branch lengths and ancestors' labels are left out, and so aren't exported.

### Painting

- **A click or a drag paints only the cells that you aim at.** The grid doesn't scroll when a press
  makes the panel or the brushes shorter, so some blank room may be left at the end. A press is a
  click until the pointer has moved over 4 pixels up or down, or its wheel has turned. A drag past
  the board's edge stops at the last row in sight.
- If a click closes a dialog or a menu, or moves the grid under the pointer, more clicks in that
  place do nothing for half a second. Quick clicks that are all on the grid all paint.
- While "Add to cell" is on, a state's brush or its symbol adds that state to the cell. Unknown and
  "the next state" still replace the cell, and after several states the next is the trait's first.
- A state's symbol is its position, from 0, unless every state's name is one character, or some name
  is a number other than its position. Then a name of one character is its own symbol, and a longer
  one gets a letter, so that 0, 2 and 10 are shown as 0, 2 and a.

### Files, and splitting a table into cells

- A file has to be in UTF-8, and have at most 5,000,000 bytes. One in UTF-16, or in Windows-1252
  with an accent, is refused. The box and its preview then still show whatever they had before.
- **A table is split at tabs if its line of headings has a tab outside quotes.** That's its first
  line that isn't blank. A cell that isn't wholly in quotes is then taken as it's written, such as
  `under 5"` or `"Aus" bus`. But a cell that starts with a quote runs on to the next lone quote,
  even in another cell or row, if that one ends a cell.
- Any other table is strict CSV, with commas, semicolons or `|`. It's split at the mark that's
  beside its quoted cells, and punctuation inside quotes never decides. With no quoted cell, the
  mark is guessed from the first 20 rows. That can go wrong if the headings and every row have two
  kinds of mark, so put such names in quotes, or use tabs.
- A table whose lines end in a lone CR, as older Mac spreadsheets write them, is refused.

### Reading a table's cells

**These rules go by spelling alone,** whatever the table's author meant. Rows for species that
aren't in the tree are left out, whatever their cells say.

- **A cell is unknown** if it's blank, or is `?`, `NA`, `N/A`, `#N/A`, `N.A.`, `NaN` or `unknown`
  in any case. So is `-` in a column with no `+`, and `N` in a column of DNA or RNA. An en dash, an
  em dash or a minus sign alone is read as `-`.
  - That can hide a real state, such as `NA` for North America, `N` for nocturnal beside just `C`,
    or `-` for absent beside `x` or `++`. The preview lists the states, but doesn't warn of this.
  - The trait editor refuses a state's name that would be unknown by these rules. A saved study that
    has one opens with the same counts, but the editor won't save its trait until that's renamed.
- **A cell has several states** if it's spelled in one of these ways. An unknown part makes the
  whole cell unknown. The preview counts such cells, and names the first three traits with any.
  - Names joined by `/`, `&`, `|` or the word "or" between spaces, in any case. No name may be
    blank, be spelled as a list, or have a comma, a semicolon, a stray "or" as in `and/or`, or a
    bracket or an opening quote without its partner. `N/A` is one part, unless `/` joins it on.
    So `km/h`, `2/5` and `w/o spots` are each two states.
  - Two or more single digits, or capital bases, in `()`, `[]` or `{}`. They're run together, as in
    `{01}`, or all set apart by spaces, commas, semicolons or those joiners. `?` may be among them.
- **The table is refused** if any other cell is spelled as a list of states. The refusal names the
  trait, the cell, and the first species in that column to have one. These are the spellings:
  - `/`, `&`, `|` or the separate word "or", with other text on both sides, as in `red (or brown)`
    or `red, green or blue`.
  - Two or more digits in square brackets, with nothing else but spaces, `,`, `;` or `+`, as in
    `[10 11]`.
  - Numbers joined by `+`, as in `0+1`.
  - Two or more digits with spaces, commas, parentheses, braces, `/` or `&`, and nothing else, as in
    `{10,11}` or `0 1`.
- **Any other cell is one state,** as are `blue-green`, `red-or-brown`, `red, brown`, `[10-20]`,
  `{ag}`, `{AN}` and `0;1`. So other ways to write an unknown or uncertain cell can force a change,
  with no warning. Among them are `missing`, `inapplicable`, `n.d.`, `NULL`, `.`, `--`, `??`, `(?)`,
  `0?`, `01`, `0-1`, and the codes `W`, `S`, `K` and `X` for bases.
- In a table's column, a whole number with a point and only zeros after it is the same state as that
  number, and is named as the column first spells it. So `1`, `1.0` and `1.000` are one state.
  **Other numbers go by their spelling,** so `1.5` and `1.50` are two, as are `1` and `01`. The
  trait editor, NEXUS and saved studies keep `1` and `1.0` apart, and so do the names of species and
  traits.
- A table's preview has two warnings. Each names the first three such traits and counts the rest,
  and the table can still be used.
  - Spellings that differ only in case were joined into one state, as `AA`, `Aa` and `aa` are.
  - A trait's states include a base and also `N`, `R` or `Y`, in any case. Those are counted as
    states, though they may be codes for an uncertain base.

### NEXUS

- "Paste a table" puts a file's matrix on the open tree, and doesn't look at its trees. "Paste a
  tree" takes its tree, and if there's a matrix too, opens both as a new study. If that matrix is
  refused, as one of proteins or of over 200 traits is, the tree isn't offered alone.
- It reads TREES with TRANSLATE, and DATA or CHARACTERS of type STANDARD, DNA or RNA. Of several
  trees or matrices the first is used.
- Comments and other blocks are skipped, so traits are unordered and unweighted, and none is
  excluded, even by EXSET. A tree that numbers the species of its TAXA block, with no TRANSLATE, is
  read as having species named 1, 2 and so on.
- FORMAT may have DATATYPE, SYMBOLS, MISSING, GAP, MATCHCHAR and INTERLEAVE, and also LABELS,
  NOTOKENS and RESPECTCASE, which change nothing. Anything else there is refused, and so is
  ELIMINATE.
- Without SYMBOLS, standard states are the digits. In DNA and RNA, SYMBOLS adds to the four bases.
  A symbol may be in either case, even with RESPECTCASE, so two that differ only in case are
  refused, as is a range such as `0~9`. So is a symbol in SYMBOLS that differs only in case from
  MISSING or GAP. MISSING is `?` unless it's given, and there's no GAP unless it is.
- Missing cells, gaps and the base `N` are unknown, as is a cell that lists one of them. `{01}`,
  `(01)` and the other IUPAC codes are several states.
- Every row has to have NCHAR cells and only declared symbols, even if its species isn't in the
  tree. If the matrix's block gives NTAX, there have to be that many rows. Each row starts a line,
  unless the whole matrix is on one.
- A trait is named as in "3. Leaf shape" or "Character 3". It has its labeled states and any others
  that the tree's species have, in the symbols' order. If that's fewer than two, the first unused
  symbols make up the number.
- A state is named by its symbol if its label is missing, is a word for unknown, or is also the
  label or the name of another state. So two states with one label are both named by their symbols.
  A state that's past the last symbol and needs a name is called by its place, as in "state 4".
- A label for a trait that the matrix doesn't have is refused, since the others may be out of step.

### Exporting the grid

- An export joins a cell's states by "or", since a spreadsheet would take `1/2` for a date. A state
  that no species has isn't exported.
- **An export marks a name that's spelled like a list with backticks,** as in
  `` `absent or reduced` ``, and writes any backtick inside it twice. In a cell of several states it
  also marks a name that couldn't be joined by the rule above. A table reads a marked name as one
  state, without its marks. Backticks round a name that needs none are a part of that name.
- An export puts a state in brackets if it would be read back as unknown. That's `[-]` when no
  species has `+`, `[N]` when all the others have a base, and `[NaN]` from an earlier save. A state
  that a table would join to an earlier one gets brackets too, such as `[1.0]` beside `1`, or
  another kind of dash in such a save.
- An export has a quoted cell whenever it needs one to be split at its commas. So its first heading
  is in quotes if a trait's name has a `|`.

### Exporting the list of changes

"Download the changes as CSV" gives a file such as "My tree changes.csv", for every trait on the
tree that's shown. After its headings, it has one row for each change. So a trait has as many rows
as its count, and the rows add up to the total. Downloading changes nothing, and adds no step to
undo.

| Column | What it has |
|-|-|
| Branch | The branch, named as Trace names it. `C + 3 more` is the group of four that starts at C. |
| Trait | The trait's name. |
| From | The state at the branch's end toward the root. |
| To | The state at its other end. It's one state, even if the species' cell has several. |
| Certainty | Whether the trait's other shortest histories have this change too. |

**A trait may have several equally short histories, and the file lists just one of them.** It's the
one that Trace calls "History 1", whichever is being shown, and it's no likelier than the others.
So read Certainty before you say that a change marks a group:

| Certainty | What it means | Diamond |
|-|-|-|
| in all histories | Every shortest history has this change, between these states. | solid |
| in all histories but the states vary | They all change on this branch, but some have another From or To. | solid |
| in some histories | Some shortest history has no change on this branch. | hollow |

- A hollow diamond has no row if its change is only in the other histories.
- Branches come in the order of their first species, from the top of the drawing, and a group comes
  before the branches inside it. On one branch, traits come in the grid's order.
- A trait that needs no change has no row. If none needs one, the file has just its headings.
- Names are written as they are, in quotes where CSV needs them, and without the grid export's
  backticks or brackets. But one that a spreadsheet could run as a formula, such as `=1+1` or `-ve`,
  gets a `'` before its sign, as it does in the grid's export. A lone `+` or `-` doesn't.

### Undo, and what the browser keeps

- The browser keeps the open study, which its tabs share. A browser that's killed can lose the last
  minute's edits.
- If a save can't be read, the page says so and opens the first example. The next edit moves that
  save to "traits-on-a-tree.unread" in the browser's local storage.
- Undo holds the latest 200 steps, and each cell that's typed is one. Another tab's edit clears it.
- **The browser keeps one more study, for "Bring back".** It's the latest that was replaced by an
  example, by a NEXUS tree with its matrix, by a tree with no species in common or by "Bring back",
  unless that's an unedited example or has no known cell. One click edits an example, which can then
  take the place of your own study.
- **Only Undo holds any other work that's replaced,** so a reload loses it. That goes for a grid
  that a pasted table replaced, the cells of species that a pasted tree dropped, and a study whose
  traits are named but not painted.
- "Bring back" is one step to undo. If it traded two studies, Undo and Redo trade them again, so
  that neither is lost. If it replaced one that isn't kept, the menu still offers the same study.
  Undo doesn't otherwise restore what "Bring back" had: if you open an example and undo that, the
  study that was kept before is still gone.

### Large studies

- The page takes up to 500 species, 200 traits and 8 states to a trait. At that size an edit takes
  most of a second.
- The search for swaps goes on in the background. At that size it takes about 40 seconds with forks
  of two, and up to about ten minutes with 50 forks of 10 species. Each edit starts it again, and so
  does each step of "Keep making the best swap".
- In a window at least 1200 wide, the tree, the species' names and the total stay in view while the
  traits scroll sideways. There's always room for six columns, and the keys scroll the cursor clear
  of the tree and the names. To make that room the tree is drawn narrower, a very long name is cut
  short, and the divider stops 640 from the left. In a deep tree the dots may then cover the
  diamonds on inner branches, which Trace still lists. In a narrower window the tree scrolls with
  the traits.

## What is proved

The rules below are proved for every tree and grid that the page takes, whenever the calculation
returns. The proofs cover the calculations alone. The names in brackets say where to find their
claims, and the words *history*, *floor* and *fits* are explained
[above](#counts-conflicts-and-verdicts).

**The tree**

- **A tree is always well formed,** whether it was pasted or made by a swap. It has one root, each
  ancestor has two or more children, and a species has none (`trees.Tree`).
- Each tip is given its own species' row of the grid (`layout.place`).

**One trait**

- **Each trait's count is the exact minimum,** over all the ways to choose one state in each cell.
  Some history has that many changes, and none has fewer (`parsimony.fewest_changes`).
- **An unknown cell never forces a change.** No shortest history changes on the branch to an
  unknown tip, no change is marked there, and making cells unknown or adding states to known ones
  never raises a count (`unknown_tip_never_changes`, `ancestors.trace`,
  `knowing_less_never_costs_more`).
- **Ambiguous ancestors are ambiguous.** An ancestor is given every state that it has in some
  shortest history, and no other. A branch's change is certain if all of them change there, and
  possible if only some do (`ancestors.trace`).
- **A state is found to have arisen twice just when it's gained twice or more in every shortest
  history.** The least and the most times are exact (`origins.verdict_on`).
- If no state surely arose twice, the trait's verdict is the first of these that's true
  (`origins.verdict_on`):
  - It needs no change, as one state is in every known cell.
  - It fits the tree.
  - Some states arose twice in some shortest histories, and just those are listed.
  - Every shortest history goes back to the root's state.
  - Its count is above the floor for another reason, which takes a cell of several states.
- **The floor is exact, and no tree of the same species needs fewer changes** (`origins.examine`,
  `no_tree_beats_the_floor`). That some tree needs just that many is only tested, on every tree of 5
  species.
- If a trait fits, no state appears twice in any of its shortest histories. If each of its cells has
  one state, it has extra changes just when some state has to appear twice (`origins.examine`).
- Each history that you step to is a shortest one, and is marked just where it changes
  (`histories.nth`, `ancestors.along`).

**The list of changes**

- **Each trait has exactly as many rows as its count,** and they're the changes of one shortest
  history, each listed once (`change_list.rows_for`). That it's "History 1" is only tested.
- **A change is said to be in all histories just when every shortest history has it,** with the same
  From and To. It's said to be in some just when a shortest history has no change on its branch.
- Rows follow the order in which the tree keeps its branches, and on one branch the grid's order.
  That this goes from the top of the drawing, with a group before its branches, is only tested.

**Conflicts**

- **If two traits are listed as a conflict, no tree of the species fits both.** For any other pair,
  some tree fits both once their cells of several states are made unknown (`conflicts.find_all`).
- The species that are given as evidence have the states that they're listed with (`witnesses`).

**Swaps**

- **A suggested swap keeps every species and lowers the total,** and its counts are exact too
  (`search.Search`).
- **It keeps your outgroup.** If the root has two children and one is a single species, that same
  species is one of the root's two children afterward (`search.keeps_outgroup`).
- **Every swap of neighboring branches that lowers the total is listed,** or else its twin is
  (`Search.ranked`). In `((A,B),(C,D))`, swapping A with C is the twin of swapping B with D. That
  twins give the same tree, apart from its root and the order of its branches, is only tested.
  [Swaps](#swaps) says which branches are neighbors.
- Any swap, including one of your own, keeps every species. The branches on its two sides get each
  other's parents, and every other branch keeps its own (`swaps.swapped`, `Swap.sides`).

**The grid**

- Painting gives the state to the cells that you paint, and changes no other. It either adds to
  their states or replaces them (`Study.paint`). That "Add to cell" chooses which is only tested.
- When a trait is edited, each cell keeps just those of its states that are left, and so becomes
  unknown only if none is (`Draft.of`, `Draft.applied_to`). Keeping track of the states while you
  add and remove them in the form is only tested.
- When you paste a tree with no matrix, and any species stays, every trait is kept and those species
  keep their cells (`Study.turnover`, `Study.with_tree`). Matching them by name, and that the page
  acts on the answer, are only tested. The other species' cells are dropped, and a NEXUS tree that
  has a matrix replaces all of the traits.

## What is only tested

Tests check these things, but no proof covers them:

- That the calculations return, and don't panic. They're tried on up to 500 species.
- How many histories there are, and that stepping shows each once. These are compared with trying
  every history of 6 species, and the number with a plainer count on 26 species and up to 8 states.
- That no swap is listed twice, and that what the proofs call neighbors takes in every swap that
  changes just one inner branch. Both are tried on generated trees of 8 species.
- That the trees suggested are the same wherever the root is, and that only a swap at the root's own
  branches regroups them. Every rooting of generated trees of 7 and 8 species is tried, and the
  swaps are compared with a model that has no root.
- Reading NEXUS, and reading and writing Newick, tables and saves. So it's only tested that a saved
  study opens as it was, and that an exported grid is pasted back with the same cells, which is
  tried on generated names. A tree that's read is compared with the generated shape that its text
  was written from.
- Writing the list of changes as CSV, and that downloading it leaves the study and Undo alone.
- Which cells are unknown, and which traits a table's preview warns of.
- Which replaced study is kept, and that it can be brought back.
- Which states a table's cell lists, and which lists are refused. Both are tried on generated cells.
- Where a table is split, and which of its numbers are one state. Both are tried on generated
  tables.
- That a verdict's words are true of each state, which is tried on generated lists of states.
- That a click or a drag paints just the cells that it was aimed at, which is tried in four windows
  that are scrolled to their ends, and that a double click paints nothing behind a dialog or a menu.
- All that the page draws, says and does, including that it shows the proved answers for the open
  study. Page tests read back the counts, colors, marks and lists. They also follow the drawn lines
  to read the tree back, and check after runs of edits that the answers are for that tree and grid.

Two rules are checked at run time. A species can't be in a pasted or a saved tree twice, and a saved
trait's cells have to be among its states.

## The code

`stet test` runs the tests, which need Chromium, and `stet prove` proves the claims. The code is in
site/src, and each file's tests are beside it.

| Where | What it has |
|-|-|
| rules/ | The calculations and their claims, with the lemmas in rules/proofs/. |
| rules/newick.stet, rules/nexus/ | Newick, and the NEXUS reader. Both read quotes by rules/quoting.stet. |
| rules/spreadsheet.stet | The table's reader, for which rules/splitting.stet finds the cells. |
| rules/spellings.stet | Why a cell is unknown, has one state or several, or is refused. |
| rules/readings.stet | What the table's reader and the NEXUS reader both give. |
| rules/grid_csv.stet, changes_csv.stet | The exports of the grid and of the list of changes. |
| state/ | What the page remembers. state/editor.stet has the open study, Undo and "Bring back". |
| state/presses.stet, state/grid_keys.stet | A press on the grid from start to end, and the grid's keys. |
| views/ | What the page draws, with layout.stet's places and wording.stet's words. |
| helpers.tests, rules/helpers.tests, rules/table_samples.tests | What the tests of the page, of the rules and of tables share. |

The page uses Stet's data table, panes, undo, uploads, dialogs, menus, tabs, toasts, tooltips and
shortcuts. These parts were left out:

- **The data table's grid,** for the painted grid. It edits the fields of a record by typing, while
  these columns are made as the page runs, are painted by dragging, and have to line up with the
  tree. Its rules for moving the cursor are used.
- **tree_view** draws an indented outline, and not branches that end at rows.
- **zoomable** pans by dragging, which here paints. The board scrolls instead.
- **code_view's field** doesn't wrap, and Newick is often one very long line.
- **sortable,** since the tree sets the order of the rows.

.grid {
  --column-width: 32px;
  flex: none;
  width: auto;
  margin: 0 64px 0 0;
  border: 0;
  border-collapse: separate;
  border-spacing: 0;
  user-select: none;
}

th, td { box-sizing: border-box; height: var(--row-height); padding: 0; border: 0; line-height: 1; vertical-align: middle }
td { width: var(--column-width); min-width: var(--column-width); text-align: center; cursor: pointer }
td :global(.swatch) { display: grid; width: 26px; height: 24px; margin: auto }
td.selected { background: var(--wash) }
td:not(.selected, :hover) :global(.swatch) { opacity: 0.62 }
tbody tr:hover .species { color: var(--primary-text) }

[data-shade="0"] :is(td, .species) { background: var(--upper-wash) }
[data-shade="1"] :is(td, .species) { background: var(--lower-wash) }

/* While a conflict is open, only the cells that prove it stand out. */
.weighing td:not(:hover) :global(.swatch) { opacity: 0.3 }
.weighing td.evidence :global(.swatch) { outline: 2px solid var(--foreground); opacity: 1 }
tr:has(.evidence) .species { font-weight: 700 }

/* The cursor shows where the focus is, so the grid needs no ring of its own. */
.grid:focus-visible { outline: none }
td:hover :global(.swatch), .grid:focus .at-cursor .selected :global(.swatch) { outline: 2px solid var(--foreground) }

.species {
  position: sticky;
  left: 0;
  z-index: 1;
  max-width: var(--names-width);
  padding: 0 14px 0 6px;
  overflow: hidden;
  background: var(--paper);
  color: var(--foreground);
  font-size: 0.9rem;
  font-weight: 450;
  text-align: left;
  text-overflow: ellipsis;
  white-space: nowrap;
}

/* The headings' backdrop runs past the last column, since their names lean over it. */
thead { position: sticky; top: 0; z-index: 2; background: var(--paper); box-shadow: 64px 0 var(--paper) }
thead th { height: var(--heading-height); background: none; vertical-align: bottom }
thead .species { padding-bottom: 10px; background: var(--paper); color: var(--muted-foreground); font-size: 0.78rem; text-align: right }

thead button { position: relative; display: grid; place-items: center; width: var(--column-width); height: 32px; min-height: 0; padding: 0; border-radius: 8px 8px 0 0; overflow: visible }
thead .selected button { background: var(--wash) }

.name {
  position: absolute;
  bottom: 24px;
  left: 16px;
  max-width: 116px;
  padding: 4px 6px;
  overflow: hidden;
  border-radius: 6px;
  color: var(--foreground);
  font-size: 0.84rem;
  font-weight: 450;
  text-overflow: ellipsis;
  white-space: nowrap;
  rotate: -55deg;
  transform-origin: 0 50%;
}

button:hover .name, .in-conflict .name { background: var(--wash) }
.selected button .name { background: var(--primary); color: var(--primary-foreground); font-weight: 600 }

.count { min-width: 22px; padding: 4px 2px; border-radius: 11px; color: var(--foreground); font-size: 0.82rem; font-weight: 600; text-align: center }
.count.repeats { background: var(--repeat-wash); color: var(--repeat-ink) }

/* The tree stays in view at this width, and the names stay beside it. */
@media (width >= 1200px) {
  .species { left: var(--pinned-width) }
  td { scroll-margin-left: var(--covered-width) }

  /* This makes room for the names of rows that aren't drawn, or the columns would shift later. */
  thead .species::before { display: block; height: 0; overflow: hidden; font-size: 0.9rem; font-weight: 450; white-space: pre; visibility: hidden; content: attr(data-names) }
}

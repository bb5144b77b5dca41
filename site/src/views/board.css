.easel { display: flex; flex-direction: column; height: 100%; min-width: 0 }

.board {
  --heading-height: 132px;
  --names-width: 14rem;
  position: relative;
  display: flex;
  flex: 1;
  align-items: flex-start;
  min-height: 0;
  padding-bottom: 16px;
  overflow: auto;
  scroll-padding: var(--heading-height) 0 0 var(--names-width);
}

/* However tall the board gets, it can stay scrolled to the top of this. */
.scroll-room { position: absolute; width: 1px; height: 100% }

.tree-side { flex: 1 0 var(--tree-width); max-width: max(var(--tree-width), 640px); margin: 0 6px 0 20px }

.key {
  position: sticky;
  top: 0;
  z-index: 1;
  display: flex;
  flex-direction: column;
  justify-content: center;
  gap: 4px;
  height: var(--heading-height);
  overflow: hidden;
  background: var(--paper);
  contain: inline-size;
}

.title { width: 100%; min-height: 0; padding: 2px 0; border: 0; border-radius: 0; background: none; box-shadow: none; font-size: 1.15rem; font-weight: 600; text-overflow: ellipsis }
.title:hover, .title:focus { outline: none; box-shadow: 0 2px var(--primary-text) }
.total { margin: 0; color: var(--muted-foreground) }
.total strong { margin-right: 2px; color: var(--foreground); font: 600 2rem/1.1 var(--font-heading) }

.key ul { display: flex; flex-wrap: wrap; gap: 0 14px; margin: 0; padding: 0; color: var(--muted-foreground); font-size: 0.78rem }
.key li { display: flex; align-items: center; gap: 6px; margin: 0 }

.pie { width: 11px; height: 11px; border: 1px solid var(--foreground); border-radius: 50%; background: linear-gradient(90deg, #ee8a1f 50%, #a3adb3 50%) }

/* The tree stays put, and the traits scroll under it. */
@media (width >= 1200px) {
  .easel { container-type: inline-size }

  .board {
    --names-width: min(14rem, 28cqw);
    /* This is six columns, the margin after the last one, and a scroll bar. */
    --traits-room: 276px;
    --pinned-width: min(var(--tree-width) + 26px, 100cqw - var(--names-width) - var(--traits-room));
    --covered-width: calc(var(--pinned-width) + var(--names-width));
    /* The tree would be in this padding, and the browser would scroll the traits to show a dot. */
    scroll-padding-left: 0;
  }

  /* The cells have a scroll margin instead, but Tab ignores that when it goes to a trait's name. */
  .board:has(:global(th :focus-visible)) { scroll-padding-left: var(--covered-width) }

  .tree-side {
    position: sticky;
    left: 0;
    z-index: 3;
    flex-basis: var(--pinned-width);
    box-sizing: border-box;
    min-width: 0;
    max-width: calc(max(var(--tree-width), 640px) + 26px);
    margin: 0;
    padding: 0 6px 0 20px;
    overflow-x: clip;
    background: var(--paper);
  }

  /* The key's backdrop covers the tree's padding too. */
  .key { box-shadow: -20px 0 var(--paper), 6px 0 var(--paper) }
}

/* The panel follows below, so some of it has to be in sight. */
@media (width < 900px) {
  .easel { height: auto; max-height: 88dvh }
  .board { flex: 0 1 auto }
  .tree-side { flex-basis: calc(var(--tree-width) * 0.66); margin-left: 12px; --mark-scale: 0.75 }
  .title { font-size: 0.9rem }
  .total strong { font-size: 1.5rem }
}

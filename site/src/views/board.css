.easel { display: flex; flex-direction: column; height: 100%; min-width: 0 }

.board {
  --heading-height: 132px;
  display: flex;
  flex: 1;
  align-items: flex-start;
  min-height: 0;
  padding-bottom: 16px;
  overflow: auto;
  scroll-padding: var(--heading-height) 0 0 14rem;
}

.tree-side { flex: 1 0 var(--tree-width); max-width: max(var(--tree-width), 640px); margin: 0 6px 0 20px }

.key {
  position: sticky;
  top: 0;
  z-index: 1;
  display: flex;
  flex-direction: column;
  justify-content: center;
  gap: 4px;
  height: var(--heading-height);
  overflow: hidden;
  background: var(--paper);
  contain: inline-size;
}

.title { width: 100%; min-height: 0; padding: 2px 0; border: 0; border-radius: 0; background: none; box-shadow: none; font-size: 1.15rem; font-weight: 600; text-overflow: ellipsis }
.title:hover, .title:focus { outline: none; box-shadow: 0 2px var(--primary-text) }
.total { margin: 0; color: var(--muted-foreground) }
.total strong { margin-right: 2px; color: var(--foreground); font: 600 2rem/1.1 var(--font-heading) }

.key ul { display: flex; flex-wrap: wrap; gap: 0 14px; margin: 0; padding: 0; color: var(--muted-foreground); font-size: 0.78rem }
.key li { display: flex; align-items: center; gap: 6px; margin: 0 }

.pie { width: 11px; height: 11px; border: 1px solid var(--foreground); border-radius: 50%; background: linear-gradient(90deg, #ee8a1f 50%, #a3adb3 50%) }

/* The panel follows below, so some of it has to be in sight. */
@media (width < 900px) {
  .easel { height: auto; max-height: 88dvh }
  .board { flex: 0 1 auto }
  .tree-side { flex-basis: calc(var(--tree-width) * 0.66); margin-left: 12px; --mark-scale: 0.75 }
  .title { font-size: 0.9rem }
  .total strong { font-size: 1.5rem }
}

@import "stet/look";

@palette { color: #1f6f5c; gray: warm }

:root {
  --radius: 8px;
  --font-heading: "Iowan Old Style", "Palatino Linotype", Palatino, Charter, Georgia, serif;
  --paper: light-dark(#fffdf8, #191a18);
  --margin-paper: light-dark(#f6f2e8, #212320);
  --wash: light-dark(#e3efe8, #263b34);
  --upper-wash: light-dark(#dcebfb, #1f3550);
  --lower-wash: light-dark(#f3e1f7, #432a4c);
  --repeat-wash: light-dark(#fde3c8, #55341a);
  --repeat-ink: light-dark(#8a3c00, #ffc999);
}

/* The states' colors follow Okabe and Ito's, which color-blind readers can tell apart. */
[data-state="0"] { --state: light-dark(#a3adb3, #69747c); --tile: light-dark(#e6e8e6, #33383a); --on-tile: light-dark(#59636a, #aab3b8) }
[data-state="1"] { --state: #ee8a1f; --tile: var(--state); --on-tile: #2b1500 }
[data-state="2"] { --state: #12a583; --tile: var(--state); --on-tile: #00231a }
[data-state="3"] { --state: light-dark(#1667b8, #2f74c9); --tile: var(--state); --on-tile: #fff }
[data-state="4"] { --state: #d983b5; --tile: var(--state); --on-tile: #350a23 }
[data-state="5"] { --state: #e3cf2a; --tile: var(--state); --on-tile: #2e2900 }
[data-state="6"] { --state: #6cc3f0; --tile: var(--state); --on-tile: #032638 }
[data-state="7"] { --state: #a8321b; --tile: var(--state); --on-tile: #fff }

.swatch {
  display: inline-grid;
  flex: none;
  place-items: center;
  box-sizing: border-box;
  width: 20px;
  height: 20px;
  border-radius: 5px;
  background: var(--tile);
  color: var(--on-tile);
  font-size: 11px;
  font-weight: 600;
  line-height: 1;
  print-color-adjust: exact;
}

.swatch[data-state="unknown"] {
  border: 1.5px dashed var(--muted-foreground);
  background: none;
  color: var(--muted-foreground);
}

.swatch.several { grid-auto-flow: column; grid-auto-columns: minmax(0, 1fr); place-items: stretch; overflow: hidden; background: none }
.swatch.several > * { display: grid; place-content: center; background: var(--tile); color: var(--on-tile) }
.swatch.stacked { grid-template-rows: 1fr 1fr; font-size: 9px }
.swatch.stacked > :last-child:nth-child(odd) { grid-row: span 2 }

.named-swatch { display: inline-flex; align-items: center; gap: 6px }

.app { display: flex; flex-direction: column; height: 100dvh; background: var(--paper) }
.app > main { flex: 1; min-height: 0 }

.top-bar {
  display: flex;
  flex-wrap: wrap;
  align-items: center;
  gap: 6px;
  padding: 8px 20px;
  border-bottom: 1px solid var(--border);
  background: var(--margin-paper);
}

.top-bar h1 { display: flex; align-items: center; gap: 8px; margin: 0 20px 0 0; font-size: 1.3rem; white-space: nowrap }
.top-bar .inputs { display: flex; gap: 6px; margin-right: auto }
.top-bar .bring-back { max-width: 24rem; height: auto; white-space: normal; overflow-wrap: anywhere }
.top-bar h1 svg { color: var(--primary-text); rotate: 90deg }

/* The marks for a change, as on the tree. */
.diamond { display: inline-block; box-sizing: border-box; width: 9px; height: 9px; margin: 2px; border: 1.5px solid var(--foreground); background: var(--foreground); rotate: 45deg }
.diamond.hollow { background: var(--paper) }

.panel { display: flex; flex-direction: column; height: 100%; background: var(--paper) }
.panel [role="tablist"] { flex: none; padding: 4px 20px 0 }
.panel .panel-body { display: flex; flex-direction: column; gap: 18px; margin: 0; padding: 20px; overflow: auto }
.panel-body > * { flex: none; margin: 0 }
.panel-body h3 { margin: 0 0 6px; color: var(--muted-foreground); font: 600 0.75rem/1.4 var(--font-sans); letter-spacing: 0.05em; text-transform: uppercase }
.panel-body .lead { color: var(--muted-foreground); font-size: 0.9rem }

/* The panel is narrower than a data table expects. */
.panel table { width: 100% !important; min-width: 0 !important; table-layout: auto }
.panel :is(th, td, col) { width: auto !important; min-width: 0 }
.panel tr { --row-background: transparent }
.panel thead th { background: none }

.summary small { display: block; color: var(--muted-foreground) }
.summary tr:has([aria-pressed="true"]) { --row-background: var(--wash) }

/* A list of results, each of which can be shown on the board. */
.choices { padding: 0; list-style: none }
.choices li { margin: 0 -10px; border-radius: var(--radius) }
.choices li:hover, .choices li.open { background: var(--margin-paper) }
.choices .choice { display: block; width: 100%; padding: 10px; background: none; text-align: left; white-space: normal }
.choices .evidence { padding: 0 10px 10px; font-size: 0.85rem }
.choices .evidence p { margin: 0 0 8px }

dialog.paste-dialog { width: min(42rem, 100vw - 24px); max-width: none }
dialog h2 { font: 600 1.4rem/1.2 var(--font-heading) }
.paste-box { display: grid; gap: 8px }
.paste-box textarea { height: 11rem; font: 0.85rem/1.5 var(--font-mono, monospace); field-sizing: fixed; tab-size: 14 }
.preview { min-height: 5rem }
.preview p { margin: 0 }
.preview p + p { margin-top: 8px }
.preview ul { max-height: 7rem; margin: 8px 0 0; padding: 0; overflow: auto; font-size: 0.88rem; list-style: none }
.preview li { margin: 0 }
.preview code { padding: 0; background: none; white-space: pre-wrap; overflow-wrap: anywhere }
.preview mark { background: var(--destructive); color: var(--paper) }

dialog.help-dialog { width: min(36rem, 100vw - 24px); max-width: none }
.help-dialog h2 { outline: none }

@media (width < 900px) {
  .app { height: auto; min-height: calc(100dvh + var(--page-top)) }
  .panel { border-top: 1px solid var(--border) }
  .top-bar { gap: 6px 0; padding: 8px 12px }
  .top-bar h1 { margin-right: auto; font-size: 1.1rem }
  .top-bar > button { min-width: 34px; width: auto; padding-inline: 8px }
  .top-bar .inputs { order: 1; width: 100%; overflow-x: auto }
  .top-bar .inputs button { flex: 1 0 auto; padding-inline: 8px }
}
